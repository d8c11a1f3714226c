// The sentences in which the page describes a street.
import ./rules/color { Color }
import ./rules/game { Game }
import ./rules/grade
import ./rules/guidance { Guidance }
import ./rules/inquiry { Finding }
import ./rules/par { Par }
import ./rules/remainders { remainder }
import ./rules/route { has_no_route, has_no_route_under, has_no_win_under }
import ./rules/street { Heading, Lane, Street }

pub fn moves(count: Int) -> Text {
  claim result == decimal_with_commas(count) + if count == 1 { " move" } else { " moves" }

  count.with_noun("move", "moves")
}

spec fn says_impossible(words: [u8]) -> Bool {
  words.contains("impossible") or words.contains("Impossible")
}

pub fn way(heading: Heading) -> Str {
  if heading is :east { "right" } else { "left" }
}

pub fn spot(umbrella: Color?) -> Text { umbrella?.name else "gap" }

pub fn lane(lane: Lane) -> Text {
  spots = lane.spots.map(it => spot(it)).join(", ")
  "Walks {way(lane.heading)}: {spots}"
}

pub fn street(shown: Street) -> Text { shown.lanes.map(it => lane(it)).join(". ") }

// What the play screen's ledger says of a color, without any search.
pub fn standing(street: Street, color: Color) -> Text {
  claim (result == "Impossible") == remainders.rule_out(street, color)
  claim (result == "Matched") == street.is_all(color)
  claim result == "Impossible" or result == "Matched" or result == "Not ruled out"
  claim if result == "Impossible" { has_no_route(street, color) }

  if remainders.rule_out(street, color) {
    proof remainders.a_ruled_out_color_has_no_route(street, color)
    return "Impossible"
  }

  if street.is_all(color) { "Matched" } else { "Not ruled out" }
}

pub fn hint(advice: Guidance) -> Text {
  claim says_impossible(result) == (advice is :all_impossible)
  claim result.starts_with("Undecided") == (advice is :undecided(false) | :undo(_, false))
  claim result.contains("The shortest route is undecided")
    == (advice is :follow(_, route, false) and not route.is_empty())
  claim result.starts_with("Dead end.")
    == (advice is :undo(_, true) | :unwinnable | :undecided(true))
  claim result.contains("can't be won") == (advice is :unwinnable)
  claim if advice is :undecided(true) { result.contains("undecided") }
  claim if advice is :undo(count, _) { result.ends_with(" Undo {moves(count)}.") }
  claim if advice is :follow(color, route, _) and route.first() is some(lane) {
    result.starts_with("Advance lane " + signed_decimal(lane + 1) + ".")
      and result.ends_with(" all {color.name} in {moves(route.size)}.")
  }

  // Nobody is sent the long way round without being told that there may be a shorter one.
  claim every game: Game {
    if advice.is_true_of(game) and advice is :follow(_, route, _) {
      has_no_win_under(game.street, route.size)
        or result.contains("The shortest route is undecided")
    }
  }

  match advice {
    :follow(color, route, is_shortest) => {
      first = route.first() else return "The street is all {color.name} already."
      if is_shortest {
        "Advance lane {first + 1}. That leads to all {color.name} in {moves(route.size)}."
      } else {
        "Advance lane {first + 1}. The shortest route is undecided, but this one leads to all {color.name} in {moves(route.size)}."
      }
    }
    :all_impossible => "The remainders prove that every color is impossible here."
    :undo(count, true) => "Dead end. Undo {moves(count)}."
    :undo(count, false) =>
      "Undecided. The search gave up here, but there's a route further back. Undo {moves(count)}."
    :unwinnable => "Dead end. This street can't be won, even from its start."
    :undecided(true) => "Dead end. It's undecided whether an earlier position can be won."
    :undecided(false) =>
      "Undecided. The search gave up before it found a route, but there may be one."
    :looking(_) => "Looking for a way…"
  }
}

pub fn verdict(finding: Finding) -> Text {
  claim (result == "Impossible") == (finding is :impossible)
  claim (result == "Undecided") == (finding is :undecided(_))
  claim (result == "No route found") == (finding is :ran_out(_))
  claim if finding.route() is some(route) { result == moves(route.size) }

  match finding {
    :impossible => "Impossible"
    :shortest(route) | :reachable(route, _) => moves(route.size)
    :ran_out(_) => "No route found"
    :undecided(_) => "Undecided"
  }
}

// The grounds for a verdict.
pub fn reason(finding: Finding, street: Street, color: Color) -> Text {
  claim result.ends_with("No route is shorter.")
    == (finding is :shortest(route) and not route.is_empty())
  claim if finding is :reachable(_, _) { result.contains("The shortest route is undecided") }
  claim if finding is :undecided(_) { result.contains("the search gave up") }

  // The lanes are the route's, in its order, and are numbered from 1 as their signs are.
  claim if finding.route() is some(route) and not route.is_empty() {
    result.starts_with("Advance " + route.map(it => signed_decimal(it + 1)).join(", ") + ". ")
  }

  // Each figure is the one that was found.
  claim match finding {
    :reachable(_, fewest) | :undecided(fewest) => result.ends_with(" at least {moves(fewest)}.")
    :ran_out(seen) => if any it: Color { street.count(it) > 0 } {
      result.ends_with(" ({seen.with_commas()} in all).")
    }
    :impossible => {
      (one, other) = color.others()
      result.starts_with("{one.title}'s remainder is {street.count(one) % 3} and ")
        and result.contains(" and {other.name}'s is {street.count(other) % 3},")
    }
    :shortest(_) => true
  }

  // Nobody is told to stop looking for a shorter route while there is one.
  claim if finding.is_true_of(street, color) and result.ends_with("No route is shorter.") {
    finding.route() is some(route) and has_no_route_under(street, color, route.size)
  }

  match finding {
    :impossible => {
      (one, other) = color.others()
      "{one.title}'s remainder is {remainder(street, one)} and {other.name}'s is {remainder(street, other)}, so they can never both run out."
    }
    :shortest(route) if route.is_empty() => "The street is all {color.name} already."
    :shortest(route) => "{lanes(route)} No route is shorter."
    :reachable(route, fewest) =>
      "{lanes(route)} The shortest route is undecided, but takes at least {moves(fewest)}."
    :ran_out(_) if Color.all.all(it => street.count(it) == 0) => "There are no umbrellas yet."
    :ran_out(seen) => "The remainders allow it, but the search tried every arrangement that follows from this one ({seen.with_commas()} in all)."
    :undecided(fewest) => "The remainders allow it, but the search gave up. If there's a route, it takes at least {moves(fewest)}."
  }
}

// What the briefing says of a street's par. `answer` is none while the search is going on.
pub fn par(answer: Par?, best: Int?, is_winnable: Bool) -> Text {
  spec exact = answer?.moves_given(best)
  claim result.starts_with("Working out par…") == (answer is none)
  claim result.starts_with("There's no par")
    == (answer is some(:matched | :ruled_out | :ran_out(_)))
  claim result.contains("may have no answer")
    == (answer is none | some(:undecided(_)) and exact is none and not is_winnable)

  claim if exact is some(count) {
    result.starts_with("This one is a {grade.of_par(count).title},")
      and result.ends_with(" {moves(count)}.")
  }

  claim match answer {
    some(:matched) => result.contains("matches already")
    some(:ruled_out) => result.contains("the remainders rule out every color")
    some(:ran_out(seen)) => result.ends_with(" ({seen.with_commas()} in all).")
    some(:undecided(fewest)) => if exact is none {
      result.starts_with("Par is undecided") and result.ends_with(" at least {moves(fewest)}.")
    }
    some(:known(_, _)) | none => true
  }

  match answer {
    none if is_winnable => "Working out par…"
    none => "Working out par… This one may have no answer."
    some(:known(_, route)) => exact_par(route.size)
    some(:matched) => "There's no par, since the street matches already."
    some(:ruled_out) => "There's no par, since the remainders rule out every color."
    some(:ran_out(seen)) => "There's no par, since the search found no route, and tried every arrangement ({seen.with_commas()} in all)."
    some(:undecided(fewest)) if best == fewest => exact_par(fewest)
    some(:undecided(fewest)) if is_winnable => "Par is undecided, but is at least {moves(fewest)}."
    some(:undecided(fewest)) => "Par is undecided, and this one may have no answer. If there's a route, it takes at least {moves(fewest)}."
  }
}

fn exact_par(count: Int) -> Text {
  "This one is a {grade.of_par(count).title}, with a par of {moves(count)}."
}

fn lanes(route: [Int]) -> Text {
  numbers = route.map(index => "{index + 1}").join(", ")
  "Advance {numbers}."
}
