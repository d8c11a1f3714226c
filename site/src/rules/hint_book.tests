import ./samples { street_of }

// The upper lane takes three steps to reach the yellow umbrella, and the lower one step.
const start = street_of("Er___-E___y")

test "each street along a route falls back on the rest of it, once its own search has failed" {
  var book = HintBook()
  book.remember(start, :follow(:blue, [0, 0, 0], false))
  expect book.status(start) == :ready(:follow(:blue, [0, 0, 0], false))
  streets = ["E_r__-E___y", "E__r_-E___y", "E_r__-Ey___"].map(code => street_of(code))
  for street in streets {
    expect book.status(street) is :needs_search
    book.remember(street, :undecided)
  }

  expect book.status(streets[0]) == :ready(:follow(:blue, [0, 0], false))
  expect book.status(streets[1]) == :ready(:follow(:blue, [0], false))
  expect book.status(streets[2]) == :needs_sweep
}

test "a shorter route replaces a longer one" {
  var book = HintBook()
  book.remember(start, :follow(:blue, [0, 0, 0], false))
  book.remember(start, :follow(:blue, [1], false))
  expect book.status(start) == :ready(:follow(:blue, [1], false))
}

test "a later route that crosses an earlier one doesn't make it longer" {
  var book = HintBook()
  book.remember(start, :follow(:blue, [1], false))
  book.remember(street_of("Er___-E__y_"), :follow(:blue, [1, 0, 0, 0], false))
  expect book.status(start) == :ready(:follow(:blue, [1], false))
}

test "a route replaces an undecided hint, and not the other way round" {
  var book = HintBook()
  book.remember(start, :undecided)
  book.learn_par(start, :undecided(1))
  expect book.status(start) == :ready(:undecided)
  book.remember(start, :follow(:blue, [1], false))
  book.remember(start, :undecided)
  expect book.status(start) == :ready(:follow(:blue, [1], false))
}

test "the rest of a shortest route is the shortest, and stays so when another route crosses it" {
  var book = HintBook()
  book.remember(start, :follow(:blue, [1], false))
  book.remember(street_of("Er___-E__y_"), :follow(:blue, [1, 1], true))
  expect book.status(start) == :ready(:follow(:blue, [1], true))
  book.remember(start, :follow(:blue, [1], false))
  expect book.status(start) == :ready(:follow(:blue, [1], true))
}
