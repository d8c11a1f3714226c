import ./color { Color }
import ./remainders
import ./survey { Survey }

// The length of the shortest route to this color, if that's no more than `limit`.
fn fewest_moves(street: Street, color: Color, limit: Int) -> Int? {
  if remainders.rule_out(street, color) { return none }
  var survey = Survey(street, :one(color))
  while survey.depth < limit {
    match survey.step() {
      :found(route) => return route.size
      :exhausted => return none
      :unfinished => {}
    }
  }

  none
}

test "each puzzle's par is the fewest moves to any color" {
  set_time_limit(2m)
  puzzle = all[each(0..all.size)]
  expect Color.all.filter_map(it => fewest_moves(puzzle.street, it, puzzle.par)).min() == puzzle.par
}

test "the puzzles that offer a choice of colors have one quickest" {
  set_time_limit(2m)
  expect Color.all.map(it => fewest_moves(all[5].street, it, 8)) == [4, 7, 5]
  expect Color.all.map(it => fewest_moves(all[9].street, it, 8)) == [8, 7, 6]
}
