// A route is a list of moves, each of which is the index of a lane.
import ./color { Color }
import ./street { Street }

// Where a route leads. A lane that the street doesn't have moves nothing.
pub spec fn end_of(start: Street, route: [Int]) -> Street {
  claim result.lanes.size == start.lanes.size

  last = route.last() else return start
  before = end_of(start, route[..route.size - 1])
  if 0 <= last < before.lanes.size { before.advanced(last) } else { before }
}

pub proof fn routes_join(start: Street, first: [Int], second: [Int]) {
  claim end_of(start, first + second) == end_of(end_of(start, first), second)

  if second.size > 0 { routes_join(start, first, second[..second.size - 1]) }
}

pub fn follow(start: Street, route: [Int]) -> Street {
  require every lane in route { start.has_lane(lane) }
  claim result == end_of(start, route)

  var street = copy start
  for lane in route { street = street.advanced(lane) }

  street
}

// A street, and the route by which a search came to it.
pub data Trail { street: Street, route: List<Int> = [] }

pub spec fn Trail.is_from(self, start: Street) -> Bool {
  @street == end_of(start, @route) and (every lane in @route { start.has_lane(lane) })
}

pub fn Trail.extended(self, lane: Int) -> Trail {
  require @street.has_lane(lane)
  claim every start: Street {
    if @is_from(start) { result.is_from(start) }
  }

  Trail { street: @street.advanced(lane), route: @route + [lane] }
}

// Whether this route can be played, and makes the street all this color.
pub spec fn solves(start: Street, route: [Int], color: Color) -> Bool {
  end_of(start, route).is_all(color) and (every lane in route { start.has_lane(lane) })
}

pub spec fn has_no_route_under(start: Street, color: Color, moves: Int) -> Bool {
  every route: List<Int> {
    route.size >= moves or not end_of(start, route).is_all(color)
  }
}

pub spec fn has_no_win_under(start: Street, moves: Int) -> Bool {
  every color: Color { has_no_route_under(start, color, moves) }
}

// Unlike a List, this has no greatest size, so there's always room for one more move.
pub spec data AnyRoute { lanes: [Int] }

// The second half implies the first, which is the form that most proofs need.
pub spec fn has_no_route(start: Street, color: Color) -> Bool {
  (every route: List<Int> { not end_of(start, route).is_all(color) })
    and (every route: AnyRoute { not end_of(start, route.lanes).is_all(color) })
}

pub spec fn is_lost(street: Street) -> Bool {
  every color: Color { has_no_route(street, color) }
}

pub spec fn leads_to(start: Street, street: Street, moves: Int) -> Bool {
  opaque

  any route: List<Int> { route.size == moves and end_of(start, route) == street }
}

// In these two, a map's keys are the arrangements that are counted, so none is counted twice.
pub spec fn has_arrangements_within(start: Street, count: Int, limit: Int) -> Bool {
  any seen: Map<Street, Int> {
    seen.size >= count
      and (every street, moves in seen { moves <= limit and leads_to(start, street, moves) })
  }
}

pub spec fn has_arrangements_in_all(start: Street, count: Int) -> Bool {
  any seen: Map<Street, Int> {
    seen.size == count
      and (every street, moves in seen { leads_to(start, street, moves) })
      and (every route: List<Int> { seen.has(end_of(start, route)) })
  }
}

// Whether README.md's 40,000 arrangements are all as near as any win, so that a search may give up.
pub spec fn is_far_from_a_win(start: Street) -> Bool {
  any moves: Int {
    has_no_win_under(start, moves) and has_arrangements_within(start, 40_000, moves)
  }
}

pub spec fn follows_from(start: Street, street: Street) -> Bool {
  opaque

  any route: AnyRoute { end_of(start, route.lanes) == street }
}

// Whether so many different arrangements follow from a street, at any distance.
pub spec fn leads_to_at_least(start: Street, count: Int) -> Bool {
  any seen: List<Street> {
    seen.size >= count
      and seen.all_distinct(it => it)
      and (every street in seen { follows_from(start, street) })
  }
}

// Whether README.md's 250,000 arrangements follow, so that a hint may leave the street undecided.
pub spec fn is_vast(start: Street) -> Bool { leads_to_at_least(start, 250_000) }

// All that follows from the end of a route follows from its start.
pub proof fn what_follows_later_follows(start: Street, route: [Int]) {
  spec later = end_of(start, route)
  claim every street: Street {
    not follows_from(later, street) or follows_from(start, street)
  }

  prove every rest: AnyRoute { follows_from(start, end_of(later, rest.lanes)) } by {
    routes_join(start, route, rest.lanes)
  }
}

pub proof fn a_move_follows(start: Street, street: Street, lane: Int) {
  require follows_from(start, street), street.has_lane(lane)
  claim follows_from(start, street.advanced(lane))

  prove every route: AnyRoute {
    if end_of(start, route.lanes) == street { follows_from(start, street.advanced(lane)) }
  } by {
    prove end_of(start, AnyRoute { lanes: route.lanes + [lane] }.lanes) == street.advanced(lane)
  }
}

pub proof fn near_arrangements_follow(start: Street, count: Int, limit: Int) {
  require has_arrangements_within(start, count, limit)
  claim leads_to_at_least(start, count)

  prove every seen: Map<Street, Int> {
    if every street, moves in seen { leads_to(start, street, moves) } {
      leads_to_at_least(start, seen.size)
    }
  } by {
    prove seen.keys().all_distinct(it => it)
  }
}
