import ./limits { deep_limit }
import ./model
import ./notation
import ./puzzles
import ./samples { Seed, sample_street, street_of }

fn par_of(street: Street, limit: Int = deep_limit) -> Par {
  var search = ParSearch(street, limit)
  loop {
    if search.work() is some(par) { return par }
  }
}

test "a street has no par if it matches, if every color is ruled out, or if nothing wins" {
  expect par_of(street_of("Err_-W_r_")) == :matched
  expect par_of(street_of("Erry-W___")) == :ruled_out
  expect par_of(street_of("E_yrr-E__r_")) == :ran_out(152)
  expect par_of(street_of("E___-W___")) == :ran_out(1)
}

test "the search agrees with each puzzle's par" {
  set_time_limit(2m)
  puzzle = puzzles.all[each(0..puzzles.all.size)]
  expect par_of(puzzle.street).moves() == puzzle.par
}

test "every par agrees with a plain model, and so does a search that's cut short" (seed: Seed) {
  set_time_limit(2m)
  street = sample_street(seed, max_lanes: 3, max_length: 3)
  code = notation.write(street)
  moves_to = model.arrangements(code)
  whole = par_of(street)
  match model.par(moves_to) {
    some(0) => expect whole == :matched
    some(moves) => expect whole is :known(color, route)
      and route.size == moves
      and model.wins(code, route, color.name[0])
    none if "ryb".bytes.all(color => model.is_ruled_out(code, color)) => expect whole == :ruled_out
    none => expect whole == :ran_out(moves_to.size)
  }

  match par_of(street, limit: 5) {
    :undecided(fewest) => expect fewest <= (whole.moves() else fewest)
    else => expect par_of(street, limit: 5) == whole
  }
}
