import ./model { plain_move }
import ./notation
import ./samples { Seed, sample_street, street_of }

fn after(code: Str, lane: Int) -> Text { notation.write(street_of(code).advanced(lane)) }

test "a lane steps the way that it heads, and whoever leaves one end comes in at the other" {
  expect after("Ery_b-E____", 0) == "Ebry_-E____"
  expect after("Wry_b-E____", 0) == "Wy_br-E____"
}

test "two different colors both turn the third, on either side and around the loop" {
  expect after("Er__-E_y_", 0) == "E_b_-E_b_"
  expect after("Er__-W_b_", 1) == "Ey__-Wy__"
  expect after("E__y-Eb__", 0) == "Er__-Er__"
}

test "like colors and gaps change nothing" { expect after("Er_y-E_rb", 0) == "Eyr_-E_rb" }

test "an umbrella between two other colors pairs with the upper one alone" {
  expect after("E_y_-Er__-E_b_", 1) == "E_b_-E_b_-E_b_"
  expect after("E_y_-Er__-E_y_", 1) == "E_b_-E_b_-E_y_"
}

test "an umbrella below its own color pairs with the lower one" {
  expect after("E_r_-Er__-E_b_", 1) == "E_r_-E_y_-E_y_"
}

test "lanes that stand still don't brush each other, and the outer lanes aren't neighbors" {
  expect after("Er__-E___-E_y_-E_b_", 0) == "E_r_-E___-E_y_-E_b_"
  expect after("Er__-E___-E_y_", 0) == "E_r_-E___-E_y_"
}

test "a street matches only if it has umbrellas, all of one color" {
  expect street_of("Eb__-E_bb").matching_color() == :blue
  expect street_of("Eb__-E_by").matching_color() is none
  expect street_of("E___-E___").matching_color() is none
}

test "every move agrees with a plain model" (seed: Seed) {
  street = sample_street(seed)
  for lane in 0..street.lanes.size {
    expect notation.write(street.advanced(lane)) == plain_move(notation.write(street), lane)
  }
}
