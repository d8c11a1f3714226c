import ../rules/samples { street_of }

test "the sun comes out only after the move that makes the street match" {
  started = Clock.monotonic()
  before = street_of("Er__-E__y")
  missed = Scene { street: before.advanced(0), stride: Stride { before, lane: 0, started } }
  expect missed.sunshine(:running(started + 1m, 0.0)) == 0.0

  won = Scene { street: before.advanced(1), stride: Stride { before, lane: 1, started } }
  expect won.sunshine(:running(started + 800ms, 0.0)) == 0.0
  expect won.sunshine(:running(started + 3s, 0.0)) == 1.0
  expect won.sunshine(:still) == 1.0
  expect won.figures(:still) == choreography.standing(won.street)
}
