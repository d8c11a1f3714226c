// A route is a list of moves, each of which is the index of a lane.
import ./street { Street }

// Where a route leads. A lane that the street doesn't have moves nothing.
pub spec fn end_of(start: Street, route: [Int]) -> Street {
  claim result.lanes.size == start.lanes.size

  last = route.last() else return start
  before = end_of(start, route[..route.size - 1])
  if before.has_lane(last) { before.advanced(last) } else { before }
}

pub fn follow(start: Street, route: [Int]) -> Street {
  require every lane in route { start.has_lane(lane) }
  claim result == end_of(start, route)

  var street = copy start
  for done, lane in route {
    invariant street == end_of(start, route[..done])

    street = street.advanced(lane)
  }

  street
}
