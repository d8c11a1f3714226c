import ./helpers { examine }
import ./limits { first_limits }
import ./model
import ./notation
import ./route { follow }
import ./samples { Seed, roundabout, sample_street, street_of }

test "a color is impossible by the remainders, and never because a search failed" {
  apart = street_of("Er__-E___-E_y_")
  expect examine(apart, :red) == :impossible
  expect examine(apart, :blue) == :ran_out(9)
}

test "a street that matches already needs no moves" {
  expect examine(street_of("Eyyy-E___"), :yellow) == :shortest([])
}

test "the scout finds a route that's beyond the survey" {
  street = street_of("Wr_r__-Wryr_b-W_brr_-Eyb_yb")
  :reachable(route, fewest) = examine(street, :blue, limits: Limits {
    ..first_limits,
    survey_size: 100,
  }) else panic("no route was found")

  expect follow(street, route).is_all(:blue)
  expect fewest == 4
}

test "when both searches give up, the color is undecided" {
  street = street_of("Wr_r__-Wryr_b-W_brr_-Eyb_yb")
  limits = Limits { ..first_limits, survey_size: 100, scout_depth: 5 }
  expect examine(street, :blue, limits: limits) == :undecided(4)
}

test "a scout with nowhere to go leaves the color undecided, and not run out" {
  limits = Limits { ..first_limits, survey_size: 2 }
  expect examine(street_of("Er__-E___-E_y_"), :blue, limits: limits) == :undecided(1)
}

test "a search that's cut short never contradicts a whole one" (seed: Seed, color: Color) {
  street = sample_street(seed, max_lanes: 2, max_length: 4)
  whole = examine(street, color)
  limits = Limits { survey_size: 3, scout_depth: 4, scout_width: 1 }
  match examine(street, color, limits: limits) {
    :impossible => expect whole == :impossible
    :ran_out(seen) => expect whole == :ran_out(seen)
    :shortest(route) => expect whole.route()?.size == route.size
    :reachable(route, fewest) =>
      expect whole is :shortest(best) and fewest <= best.size <= route.size
    :undecided(fewest) =>
      expect whole is :ran_out(_) or (whole is :shortest(best) and fewest <= best.size)
  }
}

test "two findings join into the shorter route and the larger figure, in either order" {
  cases: List<(Finding, Finding, Finding)> = [
    (:undecided(2), :undecided(3), :undecided(3)),
    (:reachable([0, 1, 1], 1), :undecided(2), :reachable([0, 1, 1], 2)),
    (:reachable([0, 1, 1], 1), :undecided(3), :shortest([0, 1, 1])),
    (:reachable([0, 0, 0, 0], 2), :reachable([0, 1, 1], 1), :reachable([0, 1, 1], 2)),
    (:reachable([0, 1, 1], 1), :shortest([1, 0]), :shortest([1, 0])),
    (:undecided(2), :ran_out(9), :ran_out(9)),
  ]
  for (one, other, both) in cases {
    expect one.joined(other) == both and other.joined(one) == both
  }
}

test "every finding agrees with a plain model" (seed: Seed) {
  set_time_limit(2m)
  street = sample_street(seed, max_lanes: 3, max_length: 3)
  code = notation.write(street)
  moves_to = model.arrangements(code)
  for color in Color.all {
    finding = examine(street, color)
    if model.is_ruled_out(code, color.name[0]) {
      expect finding == :impossible
    } else if model.fewest_moves(moves_to, color.name[0]) is some(fewest) {
      expect finding is :shortest(route) and route.size == fewest
    } else {
      expect finding == :ran_out(moves_to.size)
    }
  }
}

// The rest run at the page's own limits, on streets that were picked for being close to them.

test "the survey settles a street with nearly 40,000 arrangements" {
  set_time_limit(2m)
  code = "Wb_yy-E__yb-Wbb_b"
  moves_to = model.arrangements(code)
  expect moves_to.size == 38_792 and model.fewest_moves(moves_to, 'b') is none
  expect examine(street_of(code), :blue) == :ran_out(38_792)
}

test "a long route can still be known to be the shortest" {
  set_time_limit(2m)
  code = "E_r____r_-Eyry___bb"
  expect model.fewest_moves(model.arrangements(code, within: 18), 'r') == 18
  expect examine(street_of(code), :red) is :shortest(route)
    and route.size == 18
    and model.wins(code, route, 'r')
}

test "the least that a route takes is as far as 40,000 arrangements reach" {
  set_time_limit(2m)
  code = "Wyrby__b-E_bby_yb-Wrybrr_r"
  moves_to = model.arrangements(code, within: 10)
  expect moves_to.count((_, moves) => moves < 10) < 40_000 <= moves_to.size
  expect model.fewest_moves(moves_to, 'b') is none
  expect examine(street_of(code), :blue) == :undecided(10)
}

// The next two depend on which streets the scout finds promising. A better scout needs new streets.
test "the scout finds a route of 80 moves" {
  set_time_limit(2m)
  (code, color): (Text, Color) = each(
    (roundabout, Color.blue),
    ("Eb_brb___-E__y_bry_-E_ry__rrb-Wryr__yy_-E__yb___b", Color.yellow),
  )

  expect examine(street_of(code), color) is :reachable(route, _)
    and route.size == 80
    and model.wins(code, route, color.name[0])
}

test "a route of 81 moves is out of reach, and the color is then undecided" {
  set_time_limit(2m)
  street = street_of("Ebybbb-Wyb__r-Wyryb_-E___b_")
  expect examine(street, :red) == :undecided(9)
  expect examine(street, :red, limits: Limits { ..first_limits, scout_depth: 81 }).route()?.size
    == 81
}
