import ./samples { Seed, sample_street }

test "a street reads back as it was written" (seed: Seed) {
  street = sample_street(seed)
  expect parse(write(street)) == street
}

test "a code gives the lanes from the top, and their spots from the left" {
  street = parse("Er_y-W_b_") else panic("it wasn't read")
  expect street.lanes[0] == Lane { heading: :east, spots: [:red, none, :yellow] }
  expect street.lanes[1] == Lane { heading: :west, spots: [none, :blue, none] }
}

test "a code that isn't a street is refused" {
  expect parse("") is none
  expect parse("Eryb") is none
  expect parse("Eryb-") is none
  expect parse("Ery-Ery") is none
  expect parse("Eryb-Erybb") is none
  expect parse("Eryb-Nryb") is none
  expect parse("Eryb-Eryé") is none
  expect parse("Erybrybryb-Erybrybryb") is none
  expect parse("Eryb-Eryb-Eryb-Eryb-Eryb-Eryb") is none
}
