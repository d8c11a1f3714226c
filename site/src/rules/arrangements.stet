// How many arrangements a street leads to, by which claims say when a search may give up.
import ./game { Game }
import ./route { AnyRoute, end_of }
import ./route_lemmas { routes_join }
import ./street { Street }

pub spec fn leads_to(start: Street, street: Street, moves: Int) -> Bool {
  opaque

  any route: List<Int> { route.size == moves and end_of(start, route) == street }
}

// In these two, a map's keys are the arrangements that are counted, so none is counted twice.
pub spec fn has_arrangements_within(start: Street, count: Int, limit: Int) -> Bool {
  any seen: Map<Street, Int> {
    seen.size >= count
      and (every street, moves in seen { moves <= limit and leads_to(start, street, moves) })
  }
}

pub spec fn has_arrangements_in_all(start: Street, count: Int) -> Bool {
  any seen: Map<Street, Int> {
    seen.size == count
      and (every street, moves in seen { leads_to(start, street, moves) })
      and (every route: List<Int> { seen.has(end_of(start, route)) })
  }
}

pub spec fn follows_from(start: Street, street: Street) -> Bool {
  opaque

  any route: AnyRoute { end_of(start, route.lanes) == street }
}

// Whether so many different arrangements follow from a street, at any distance.
pub spec fn leads_to_at_least(start: Street, count: Int) -> Bool {
  any seen: List<Street> {
    seen.size >= count
      and seen.all_distinct(it => it)
      and (every street in seen { follows_from(start, street) })
  }
}

// All that follows from the end of a route follows from its start.
pub proof fn what_follows_later_follows(start: Street, route: [Int]) {
  spec later = end_of(start, route)
  claim every street: Street {
    not follows_from(later, street) or follows_from(start, street)
  }

  prove every rest: AnyRoute { follows_from(start, end_of(later, rest.lanes)) } by {
    routes_join(start, route, rest.lanes)
  }
}

pub proof fn a_move_follows(start: Street, street: Street, lane: Int) {
  require follows_from(start, street), street.has_lane(lane)
  claim follows_from(start, street.advanced(lane))

  prove every route: AnyRoute {
    if end_of(start, route.lanes) == street { follows_from(start, street.advanced(lane)) }
  } by {
    prove end_of(start, AnyRoute { lanes: route.lanes + [lane] }.lanes) == street.advanced(lane)
  }
}

pub proof fn near_arrangements_follow(start: Street, count: Int, limit: Int) {
  require has_arrangements_within(start, count, limit)
  claim leads_to_at_least(start, count)

  prove every seen: Map<Street, Int> {
    if every street, moves in seen { leads_to(start, street, moves) } {
      leads_to_at_least(start, seen.size)
    }
  } by {
    prove seen.keys().all_distinct(it => it)
  }
}

pub proof fn an_earlier_street_leads_to_as_many(game: Game, earlier: Int, done: Int, count: Int) {
  require 0 <= earlier <= done <= game.moves.size, leads_to_at_least(game.street_after(done), count)
  claim leads_to_at_least(game.street_after(earlier), count)

  (before, after) = (game.moves[..earlier], game.moves[earlier..done])
  routes_join(game.start, before, after)
  what_follows_later_follows(game.street_after(earlier), after)
}
