import random
import ./advice { Report }
import ./helpers { brink_of, examine }
import ./limits { deep_limit }
import ./model
import ./samples { played, street_of }

fn search_from(edit book: HintBook, street: Street) {
  reports = Color.all.map(color => Report { color, finding: examine(street, color) })
  book.remember(street, advice.advise(reports))
}

// Makes each search that the guide asks for, as the page does, and returns how many there were.
fn search(edit book: HintBook, game: Game) -> Int {
  var searches = 0
  while guide(book, game) is :looking(next) {
    match next {
      :street_in_play => search_from(edit book, game.street)
      :earlier(street) => search_from(edit book, street)
      :sweep => book.learn_brink(game, brink_of(game, deep_limit))
    }

    searches += 1
  }

  searches
}

// Pretends that both searches have given up on a street.
fn give_up(edit book: HintBook, street: Street) {
  book.remember(street, :undecided)
  book.learn_par(street, :undecided(1))
}

test "the way back agrees with the model, whatever was asked before" {
  set_time_limit(2m)
  code = each("Eyyr_-E__b_", "Ebb__-W__y_-E___r", "E_yrr-E__r_", "Wyyb-W_r_-W___")
  var dice = random.new(u32(each(0..6))), game = played(street_of(code), []), book = HintBook()
  for _ in 0..4 {
    for _ in 0..dice.below(4) { _ = game.undo() }
    for _ in 0..dice.below(7) { _ = game.advance(dice.below(game.start.lanes.size)) }
    _ = search(edit book, game)
    found = guide(book, game)
    match model.fewest_undos(code, game.moves) {
      none => expect found == :unwinnable
      some(0) => expect found is :follow(_, _, true)
      some(moves) => expect found == :undo(moves, true)
    }
  }
}

test "wherever the first search gives up, one sweep gives the model's way back" {
  set_time_limit(2m)
  code = each("Eyyr_-E__b_", "Ebb__-W__y_-E___r", "E_yrr-E__r_", "Wyyb-W_r_-W___")
  var dice = random.new(u32(each(0..6))), game = played(street_of(code), []), book = HintBook()
  for _ in 0..dice.below(12) { _ = game.advance(dice.below(game.start.lanes.size)) }
  if game.is_won() { _ = game.undo() }
  for street in game.streets() { book.remember(street, :undecided) }
  expect search(edit book, game) == 1
  match model.fewest_undos(code, game.moves) {
    none => expect guide(book, game) == :unwinnable
    some(0) => expect guide(book, game) is :follow(_, _, true)
    some(moves) => expect guide(book, game) == :undo(moves, true)
  }
}

test "where a sweep gives up, no earlier street needs one, even once it's in play" {
  var game = played(street_of("Eyyr_-E__b_"), [0, 0, 0]), book = HintBook()
  for street in game.streets()[1..] { book.remember(street, :undecided) }
  book.learn_brink(game, :undecided(2))
  expect search(edit book, game) == 1
  for moves in reverse 1..=3 {
    expect guide(book, game) == :undo(moves, moves == 3)
    _ = game.undo()
  }
}

test "a long dead end takes few searches, and a short one no more than it needs" {
  set_time_limit(2m)
  var dice = random.new(1), book = HintBook()
  long = played(street_of("Wbb_r-Wybbb"), [0] + List.filled_by(99, _ => dice.below(2)))
  expect Set.of(long.streets()).size > 30
  expect search(edit book, long) <= 14 and guide(book, long) == :undo(100, true)

  short = played(street_of("Eyyr_-E__b_"), [1, 1])
  expect search(edit book, short) == 2 and guide(book, short) == :undo(1, true)
}

test "a street where the search gave up is passed over, but isn't called a dead end" {
  var game = played(street_of("Eyyr_-E__b_"), [0, 0]), book = HintBook()
  give_up(edit book, game.streets()[1])
  _ = search(edit book, game)
  expect guide(book, game) == :undo(2, true)
  _ = game.undo()
  expect guide(book, game) == :undo(1, false)
}

test "the way back stops at an undecided street once an earlier route runs through it" {
  game = played(street_of("Eyyr_-E__b_"), [1, 1])
  var book = HintBook()
  give_up(edit book, game.streets()[1])
  _ = search(edit book, game)
  expect guide(book, game) == :undo(1, true)
}

test "a street isn't called unwinnable if the search gave up on its start" {
  var game = played(street_of("Eyyr_-E__b_"), [0]), book = HintBook()
  give_up(edit book, game.start)
  _ = search(edit book, game)
  expect guide(book, game) == :undecided(true)
  _ = game.undo()
  expect guide(book, game) == :undecided(false)
}
