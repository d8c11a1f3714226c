import random
import ./advice { Report }
import ./inquiry { Inquiry }
import ./model
import ./samples { sample_street, street_of }

fn game_of(code: Str, moves: [Int]) -> Game {
  Game.replayed(street_of(code), moves, 0) else panic("{code} doesn't allow those moves")
}

fn report_on(street: Street, color: Color) -> Report {
  var inquiry = Inquiry(street, color)
  loop {
    if inquiry.work() is some(finding) { return Report { color, finding } }
  }
}

// Searches each street that the guide asks for, as the page does, and returns how many there were.
fn search(edit book: HintBook, game: Game) -> Int {
  var searches = 0
  while guide(book, game) is :looking(street, _) {
    book.remember(street, advice.advise(Color.all.map(color => report_on(street, color))))
    searches += 1
  }

  searches
}

test "the way back agrees with the model, whatever was asked before" {
  set_time_limit(2m)
  code = each("Eyyr_-E__b_", "Ebb__-W__y_-E___r", "E_yrr-E__r_", "Wyyb-W_r_-W___")
  var dice = random.new(u32(each(0..6))), game = game_of(code, []), book = HintBook()
  for _ in 0..4 {
    for _ in 0..dice.below(4) { _ = game.undo() }
    for _ in 0..dice.below(7) { _ = game.advance(dice.below(game.start.lanes.size)) }
    _ = search(edit book, game)
    found = guide(book, game)
    match model.fewest_undos(code, game.moves) {
      none => expect found == :unwinnable
      some(0) => expect found is :follow(_, _, true)
      some(moves) => expect found == :undo(moves, true)
    }
  }
}

test "a long dead end takes few searches, and a short one no more than it needs" {
  set_time_limit(2m)
  var dice = random.new(1), book = HintBook()
  long = game_of("Wbb_r-Wybbb", [0] + List.filled_by(99, _ => dice.below(2)))
  expect Set.of(long.streets()).size > 30
  expect search(edit book, long) <= 14 and guide(book, long) == :undo(100, true)

  short = game_of("Eyyr_-E__b_", [1, 1])
  expect search(edit book, short) == 2 and guide(book, short) == :undo(1, true)
}

test "a street where the search gave up is passed over, but isn't called a dead end" {
  var game = game_of("Eyyr_-E__b_", [0, 0]), book = HintBook()
  book.remember(game.streets()[1], :undecided)
  _ = search(edit book, game)
  expect guide(book, game) == :undo(2, true)
  _ = game.undo()
  expect guide(book, game) == :undo(1, false)
}

test "the way back stops at an undecided street once an earlier route runs through it" {
  game = game_of("Eyyr_-E__b_", [1, 1])
  var book = HintBook()
  book.remember(game.streets()[1], :undecided)
  _ = search(edit book, game)
  expect guide(book, game) == :undo(1, true)
}

test "a street isn't called unwinnable if the search gave up on its start" {
  var game = game_of("Eyyr_-E__b_", [0]), book = HintBook()
  book.remember(game.start, :undecided)
  _ = search(edit book, game)
  expect guide(book, game) == :undecided(true)
  _ = game.undo()
  expect guide(book, game) == :undecided(false)
}
