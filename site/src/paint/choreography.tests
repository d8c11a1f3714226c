import ../rules/samples { Seed, sample_street, street_of }

// What someone would see of the figures that aren't under an arcade.
fn seen(figures: [Figure], length: Int) -> List<(F64, F64, Text)> {
  var spots = List<(F64, F64, Text)>()
  for figure in figures {
    color = if figure.turning == 1.0 { figure.next_color else figure.color } else { figure.color }
    if 0.0 < figure.x < F64(length) { spots.push((figure.y, figure.x, color.name)) }
  }

  spots.sorted_by(it => (it.0.to_int_clamped(), it.1.to_int_clamped()))
}

test "a move's animation starts at the street before it, and ends at the one after" (seed: Seed) {
  street = sample_street(seed)
  length = street.length
  for lane in 0..street.lanes.size {
    expect seen(moving(street, lane, 0.0), length) == seen(standing(street), length)
    expect seen(moving(street, lane, 1.0), length) == seen(standing(street.advanced(lane)), length)
  }
}

test "halfway round the loop, a walker shows at both ends" {
  expect moving(street_of("E__r-E___"), 0, walk_share / 2.0).map(it => it.x) == [0.0, 3.0]
}
