import ./samples { Seed, sample_street, street_of }

fn outcome(code: Str, goal: Goal) -> Step {
  var survey = Survey(street_of(code), goal)
  loop {
    step = survey.step()
    if step is not :unfinished { return step }
  }
}

test "the survey takes the short way round" {
  // The upper lane would need three steps to reach the yellow umbrella.
  expect outcome("Er___-E___y", :one(:blue)) == :found([1])
  expect outcome("Er___-E_y__", :one(:blue)) == :found([0])
}

test "the survey runs out when the umbrellas can never meet" {
  expect outcome("Er__-E___-E_y_", :one(:blue)) == :exhausted
}

test "a survey for any color stops at the nearest, and one for a color goes on past the others" {
  code = "Wyy___-E_brr_-E_b___"
  expect outcome(code, :any_color) is :found(nearest) and nearest.size == 4
  expect outcome(code, :one(:yellow)) is :found(further) and further.size == 7
}

// Tries every route of up to `moves` moves, and remembers nothing.
fn can_reach(street: Street, color: Color, moves: Int) -> Bool {
  if street.is_all(color) { return true }
  for lane in 0..street.lanes.size {
    if moves > 0 and can_reach(street.advanced(lane), color, moves - 1) { return true }
  }

  false
}

test "the survey finds a route wherever trying every route does" (seed: Seed, color: Color) {
  street = sample_street(seed, max_lanes: 2, max_length: 4)
  if street.is_all(color) or not can_reach(street, color, 5) { return }
  var survey = Survey(street, :one(color))
  var step = Step.unfinished
  while step is :unfinished and survey.depth < 5 { step = survey.step() }
  expect step is :found(_)
}
