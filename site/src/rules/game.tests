import ./samples { Seed, sample_street, street_of }

test "a game takes no more moves once it's won" {
  var game = Game(street_of("Er__-E_y_"))
  expect not game.advance(2) and not game.advance(-1)
  expect game.advance(0) and game.is_won()
  expect not game.advance(0)
  expect game.moves == [0]
}

// A test checks the claims at each call, which is slow for a long game.
type FewLanes = List<u8> where it.size <= 10

test "undoing every move goes back through the same streets" (seed: Seed, lanes: FewLanes) {
  var game = Game(sample_street(seed)), earlier = List<Street>()
  for lane in lanes {
    before = copy game.street
    if game.advance(lane % 5) { earlier.push(before) }
  }

  for street in reverse earlier { expect game.undo() is not none and game.street == street }
  expect game.undo() is none
}

test "a game is replayed whole, or not at all" {
  start = street_of("Er___-E__y_")
  expect Game.replayed(start, [0, 0], 0)?.street == street_of("E__b_-E__b_")
  expect Game.replayed(start, [0, 2], 0) is none and Game.replayed(start, [0, 0, 0], 0) is none
  expect [-1, 0, 2, 3].map(it => Game.replayed(start, [0, 0], it)?.watched) == [none, 0, 2, none]
}

test "Watch's moves count until Undo has taken them all back" {
  var game = Game(street_of("Er___-E___y"))
  for _ in 0..2 { expect game.advance(0, is_watched: true) }
  expect game.undo() == 0 and game.advance(0) and game.watched == 1
  expect game.undo() == 0 and game.undo() == 0 and game.advance(0) and game.watched == 0
}
