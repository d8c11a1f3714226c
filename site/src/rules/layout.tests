import ./samples { Seed, sample_street, street_of }

test "resizing keeps what fits, and new lanes alternate" {
  start = street_of("Eryb_-Eb__r")
  expect resized(start, 4, 3) == street_of("Eryb-Eb__-W___-E___")
  expect resized(start, 2, 5) == street_of("Eryb__-Eb__r_")
  expect resized(start, 1, 4) is none and resized(start, 6, 4) is none
  expect resized(start, 2, 2) is none and resized(start, 2, 9) is none
}

test "a shuffle keeps the lanes, and is never hopeless by its remainders" (shape: Seed, seed: u32) {
  start = sample_street(shape)
  next = shuffled(start, seed)
  expect emptied(next) == emptied(start) and next.matching_color() is none
  expect Set.of(Color.all.map(color => next.count(color) % 3)).size < 3
}
