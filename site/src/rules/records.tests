import ./samples { played, street_of }

// The upper lane takes three steps to reach the yellow umbrella, and the lower one step.
const start = street_of("Er___-E___y")

test "only a shorter win replaces a best" {
  var records = Records()
  wins: List<(List<Int>, Int)> = [([0, 0, 0], 3), ([1], 1), ([0, 0, 0], 1)]
  for (moves, best) in wins {
    records.record(played(start, moves))
    expect records.best(start) == best
  }
}

test "nothing is earned without a win, with a move of Watch's, or on a street that starts matched" {
  var records = Records()
  records.record(played(start, [0, 0]))
  records.record(played(start, [0, 0, 0], watched: 1))
  records.record(Game(street_of("Err_-W_r_")))
  expect records == Records()
}
