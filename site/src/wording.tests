import ./rules/samples { street_of }

const sample = street_of("Er__-E_y_")

test "a route's lanes are given in order, and its length isn't mistaken for the least" {
  finding = Finding.reachable([4, 0, 0, 2], 1)
  expect verdict(finding) == "4 moves"
  expect reason(finding, sample, :blue)
    == "Advance 5, 1, 1, 3. The shortest route is undecided, but takes at least 1 move."
}

test "a large count of arrangements has commas" {
  expect reason(:ran_out(39_999), sample, :blue).ends_with("from this one (39,999 in all).")
}

test "the grounds never call a color impossible, or say more than was found" {
  findings: List<Finding> = [
    :impossible,
    :shortest([]),
    :shortest([0]),
    :reachable([0, 1], 1),
    :ran_out(9),
    :undecided(4),
  ]
  finding = findings[each(0..findings.size)]
  grounds = reason(finding, sample, :blue).lower_ascii()
  expect not grounds.contains("impossible")
  expect finding is :impossible or not grounds.contains("never")
  expect finding is :shortest(_) or not grounds.contains("shorter")
  expect finding is :ran_out(_) or not grounds.contains("every arrangement")
}
