// What stays true along a route, or along a game's moves. Only proofs use these.
import ./game { Game }
import ./route { AnyRoute, end_of, has_no_win_under, is_lost }
import ./street { Street }

pub proof fn routes_join(start: Street, first: [Int], second: [Int]) {
  claim end_of(start, first + second) == end_of(end_of(start, first), second)

  if second.size > 0 { routes_join(start, first, second[..second.size - 1]) }
}

pub proof fn first_move_leaves_the_rest(start: Street, route: [Int]) {
  require route.size > 0, start.has_lane(route[0])
  claim end_of(start, route) == end_of(start.advanced(route[0]), route[1..])

  if route.size > 1 { first_move_leaves_the_rest(start, route[..route.size - 1]) }
}

// So the rest of a shortest route is a shortest route too.
pub proof fn a_move_gains_one_at_most(start: Street, lane: Int, moves: Int) {
  require start.has_lane(lane), has_no_win_under(start, moves), moves <= Size.max_items()
  claim has_no_win_under(start.advanced(lane), moves - 1)

  prove every rest: List<Int> {
    end_of(start.advanced(lane), rest) == end_of(start, [lane] + rest)
  } by {
    first_move_leaves_the_rest(start, [lane] + rest)
  }
}

proof fn no_route_leaves_a_dead_end(street: Street, route: [Int]) {
  require is_lost(street)
  claim is_lost(end_of(street, route))

  later = end_of(street, route)
  prove every rest: AnyRoute { end_of(later, rest.lanes).matching_color() is none } by {
    routes_join(street, route, rest.lanes)

    // A win from there would make a longer one from here.
    prove end_of(street, AnyRoute { lanes: route + rest.lanes }.lanes).matching_color() is none
  }
}

pub proof fn a_dead_end_lasts(game: Game, dead: Int, done: Int) {
  require 0 <= dead <= done <= game.moves.size, is_lost(game.street_after(dead))
  claim is_lost(game.street_after(done))

  (before, after) = (game.moves[..dead], game.moves[dead..done])
  routes_join(game.start, before, after)
  no_route_leaves_a_dead_end(game.street_after(dead), after)
}
