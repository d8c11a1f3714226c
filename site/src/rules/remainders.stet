// The one argument by which the page calls a color impossible.
//
// A pair changes the three counts by -1, -1 and +2, which are all the same when divided by three.
// So two counts that leave different remainders always will, and can never both be zero.
import ./color { Color }
import ./route { AnyRoute, end_of, has_no_route }
import ./street { Street }

pub fn remainder(street: Street, color: Color) -> Int {
  claim 0 <= result < 3 and (street.count(color) - result) % 3 == 0

  street.count(color) % 3
}

// Whether the remainders prove that the street can never be all this color.
pub fn rule_out(street: Street, color: Color) -> Bool {
  claim result == any one: Color {
    any other: Color {
      one != color and other != color and (street.count(one) - street.count(other)) % 3 != 0
    }
  }

  (first, second) = color.others()
  remainder(street, first) != remainder(street, second)
}

proof fn a_move_keeps_the_ruling(street: Street, lane: Int, color: Color) {
  require street.has_lane(lane)
  claim rule_out(street.advanced(lane), color) == rule_out(street, color)
}

pub proof fn a_route_keeps_the_ruling(start: Street, route: [Int], color: Color) {
  claim rule_out(end_of(start, route), color) == rule_out(start, color)

  last = route.last() else return
  earlier = route[..route.size - 1]
  a_route_keeps_the_ruling(start, earlier, color)
  if 0 <= last < start.lanes.size { a_move_keeps_the_ruling(end_of(start, earlier), last, color) }
}

// Nobody is told to give up on a color that some route, however long, would have reached.
pub proof fn a_ruled_out_color_has_no_route(start: Street, color: Color) {
  require rule_out(start, color)
  claim has_no_route(start, color)

  prove every route: List<Int> { not end_of(start, route).is_all(color) } by {
    a_route_keeps_the_ruling(start, route, color)
  }

  // The same goes for a route that's too long for a List.
  prove every route: AnyRoute { not end_of(start, route.lanes).is_all(color) }
}
