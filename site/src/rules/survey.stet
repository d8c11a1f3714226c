// The exact search. It tries every route of one move, then every route of two, and so on, so the
// first that it finds is a shortest one.
import ./arrangements { has_arrangements_in_all, has_arrangements_within, leads_to }
import ./color { Color }
import ./route { AnyRoute, Trail, end_of, has_no_route, has_no_route_under, solves }
import ./street { Street }

// This many steps of a survey take about as long as one of a scout, which is about a frame.
pub const survey_steps_at_once = 250

pub type Goal = one(Color) | any_color

pub spec fn Goal.allows(self, color: Color) -> Bool { self is :any_color or self == :one(color) }

pub fn Goal.is_met_by(self, street: Street) -> Bool {
  claim result == any color: Color { @allows(color) and street.is_all(color) }

  match self {
    :one(color) => street.is_all(color)
    :any_color => street.matching_color() is not none
  }
}

// Whether no route of fewer moves meets the goal.
pub spec fn Goal.takes_at_least(self, start: Street, moves: Int) -> Bool {
  every color: Color {
    if @allows(color) { has_no_route_under(start, color, moves) }
  }
}

pub type Step = found(route: List<Int>) | exhausted | unfinished

pub type Survey {
  pub readonly start: Street,
  pub readonly goal: Goal,
  // Every route of up to this many moves has been tried.
  pub readonly depth: Int,
  // How many moves it takes to come to each street that has been seen.
  depths: Map<Street, Int>,
  // The streets whose moves are still to try, at this depth and at the next.
  layer: List<Trail>,
  next_layer: List<Trail>,
}
  claim @depth >= 0 and @depths.get(@start) == 0
  claim every street, moves in @depths { moves <= @depth + 1 and not @goal.is_met_by(street) }
  claim every street, moves in @depths { leads_to(@start, street, moves) }
  claim every trail in @layer { trail.is_from(@start) and trail.route.size == @depth }
  claim every trail in @next_layer { trail.is_from(@start) and trail.route.size == @depth + 1 }
  // Each street that has been seen is waiting its turn, or else all its moves have been tried.
  claim every street, moves in @depths {
    (moves == @depth and (any trail in @layer { trail.street == street }))
      or (moves == @depth + 1 and (any trail in @next_layer { trail.street == street }))
      or (every lane in 0..street.lanes.size {
        is_within(@depths, street.advanced(lane), moves + 1)
      })
  }

spec fn is_within(depths: Map<Street, Int>, street: Street, limit: Int) -> Bool {
  depths.get(street) is some(moves) and moves <= limit
}

pub fn Survey.new(start: Street, goal: Goal) -> Survey {
  require not goal.is_met_by(start)
  claim result.start == start and result.goal == goal

  var depths = Map<Street, Int>()
  depths[start] = 0
  Survey { start, goal, depth: 0, depths, layer: [Trail { street: start }], next_layer: [] }
}

pub fn Survey.seen_count(self) -> Int {
  claim has_arrangements_within(@start, result, @depth + 1)

  @depths.size
}

// No more steps than this are left before the survey has seen `size` streets. A street counts three
// until it's seen, two while it's in the next layer, and one in this layer.
pub spec fn Survey.steps_left(self, size: Int) -> Int {
  3 * (size - @depths.size) + 2 * @next_layer.size + @layer.size
}

// Tries every move from one more street.
pub fn Survey.step(edit self) -> Step {
  claim @start == old @start and @goal == old @goal
  claim match result {
    :found(route) => (any color: Color { @goal.allows(color) and solves(@start, route, color) })
      and @goal.takes_at_least(@start, route.size)
    :exhausted => (every color: Color { not @goal.allows(color) or has_no_route(@start, color) })
      and has_arrangements_in_all(@start, @seen_count())
    :unfinished => every size: Int { @steps_left(size) < (old self).steps_left(size) }
  }

  prove @goal.takes_at_least(@start, @depth + 1) by { nothing_is_nearer(self) }

  // The street stays in its layer until the end, so that an early return loses nothing.
  trail = copy (@layer.last() else return @go_deeper())
  for lane in 0..trail.street.lanes.size {
    // What has been seen stays seen, and each move that has been tried leads to some of it.
    invariant every street, moves in old @depths { @depths.get(street) == moves }
    invariant every tried in 0..lane {
      is_within(@depths, trail.street.advanced(tried), @depth + 1)
    }

    next = trail.extended(lane)
    if @depths.has(next.street) { continue }
    if @goal.is_met_by(next.street) { return :found(next.route) }
    @depths[next.street] = @depth + 1
    @next_layer.push(next)
  }

  _ = @layer.pop()
  :unfinished
}

fn Survey.go_deeper(edit self) -> Step {
  require @layer.is_empty()

  if @next_layer.is_empty() {
    prove every route: List<Int> { @depths.has(end_of(@start, route)) } by { has_seen(self, route) }
    prove every route: AnyRoute { @depths.has(end_of(@start, route.lanes)) } by {
      has_seen(self, route.lanes)
    }

    return :exhausted
  }

  @layer = replace(edit @next_layer, [])
  @depth += 1
  :unfinished
}

// The survey has seen the end of every route up to its depth, and of every route at all once no
// street is waiting.
proof fn has_seen(survey: Survey, route: [Int]) {
  claim if route.size <= survey.depth
      or (survey.layer.is_empty() and survey.next_layer.is_empty()) {
    is_within(survey.depths, end_of(survey.start, route), route.size)
  }

  if route.size > 0 { has_seen(survey, route[..route.size - 1]) }
}

pub proof fn nothing_is_nearer(survey: Survey) {
  claim survey.goal.takes_at_least(survey.start, survey.depth + 1)

  prove every route: List<Int> {
    route.size > survey.depth or not survey.goal.is_met_by(end_of(survey.start, route))
  } by {
    has_seen(survey, route)
  }
}
