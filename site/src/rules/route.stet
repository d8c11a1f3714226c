// A route is a list of moves, each of which is the index of a lane.
import ./color { Color }
import ./street { Street }

// Where a route leads. A lane that the street doesn't have moves nothing.
pub spec fn end_of(start: Street, route: [Int]) -> Street {
  claim result.lanes.size == start.lanes.size

  last = route.last() else return start
  before = end_of(start, route[..route.size - 1])
  if 0 <= last < before.lanes.size { before.advanced(last) } else { before }
}

pub fn follow(start: Street, route: [Int]) -> Street {
  require every lane in route { start.has_lane(lane) }
  claim result == end_of(start, route)

  var street = copy start
  for lane in route { street = street.advanced(lane) }

  street
}

// A street, and the route by which a search came to it.
pub data Trail { street: Street, route: List<Int> = [] }

pub spec fn Trail.is_from(self, start: Street) -> Bool {
  @street == end_of(start, @route) and (every lane in @route { start.has_lane(lane) })
}

pub fn Trail.extended(self, lane: Int) -> Trail {
  require @street.has_lane(lane)
  claim every start: Street {
    if @is_from(start) { result.is_from(start) }
  }

  Trail { street: @street.advanced(lane), route: @route + [lane] }
}

// Whether this route can be played, and makes the street all this color.
pub spec fn solves(start: Street, route: [Int], color: Color) -> Bool {
  end_of(start, route).is_all(color) and (every lane in route { start.has_lane(lane) })
}

pub spec fn has_no_route_under(start: Street, color: Color, moves: Int) -> Bool {
  every route: List<Int> {
    route.size >= moves or not end_of(start, route).is_all(color)
  }
}

pub spec fn has_no_win_under(start: Street, moves: Int) -> Bool {
  every color: Color { has_no_route_under(start, color, moves) }
}

// Unlike a List, this has no greatest size, so there's always room for one more move.
pub spec data AnyRoute { lanes: [Int] }

// The second half implies the first, which is the form that most proofs need.
pub spec fn has_no_route(start: Street, color: Color) -> Bool {
  (every route: List<Int> { not end_of(start, route).is_all(color) })
    and (every route: AnyRoute { not end_of(start, route.lanes).is_all(color) })
}

pub spec fn is_lost(street: Street) -> Bool {
  every color: Color { has_no_route(street, color) }
}
