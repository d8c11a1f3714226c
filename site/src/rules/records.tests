import ./samples { played, street_of }

// The upper lane takes three steps to reach the yellow umbrella, and the lower one step.
const start = street_of("Er___-E___y")

test "only a shorter win replaces a best" {
  var records = Records()
  wins: List<(List<Int>, Int)> = [([0, 0, 0], 3), ([1], 1), ([0, 0, 0], 1)]
  for (moves, best) in wins {
    records.record(played(start, moves))
    expect records.best(start) == best
  }
}

test "a par is noted once, and only beside a best" {
  var records = Records()
  par = Par.known(:blue, [1])
  records.note_par(start, 1)
  expect records == Records() and records.par_to_note(start, par) is none

  records.record(played(start, [1]))
  expect records.par_to_note(start, par) == 1
  records.note_par(start, 1)
  expect records.par_to_note(start, par) is none and records.streets_won()[0].is_at_par
}

test "nothing is earned without a win, with a move of Watch's, or on a street that starts matched" {
  var records = Records()
  records.record(played(start, [0, 0]))
  records.record(played(start, [0, 0, 0], watched: 1))
  records.record(Game(street_of("Err_-W_r_")))
  expect records == Records()
}
