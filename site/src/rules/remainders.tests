import ./samples { street_of }

fn allowed(code: Str) -> List<Color> { Color.all.filter(it => not rule_out(street_of(code), it)) }

test "the remainders allow one color, unless the umbrellas come in threes" {
  expect allowed("Er__-E_y_") == [:blue]
  expect allowed("Errrr-Ey_bb") == [:blue]
  expect allowed("Errr_-Ey___") == [:yellow]
}

test "when the umbrellas come in threes, the remainders allow every color or none" {
  expect allowed("Ery_-E__b") == [:red, :yellow, :blue]
  expect allowed("Err_-E__b") == []
}
