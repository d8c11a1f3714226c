// The hints that have been worked out, each kept with its street.
//
// Every street along a route gets the rest of that route. Otherwise a later search could choose
// another, and someone who followed every hint might be led in circles. But unless that route is
// the shortest, the street is still searched, since a far shorter one may have come within reach.
import ./advice { Advice }
import ./arrangements { an_earlier_street_leads_to_as_many, near_arrangements_follow }
import ./color { Color }
import ./game { Game }
import ./inquiry { Finding }
import ./par { Par }
import ./promised { is_far_from_a_win, is_vast }
import ./remainders
import ./route { has_no_win_under, is_lost, solves }
import ./route_lemmas { a_move_gains_one_at_most, first_move_leaves_the_rest }
import ./street { Street }
import ./sweep { Brink }

pub type HintBook {
  hints: Map<Street, Advice> = Map(),
  searched_in_vain: Set<Street> = Set(),
  vast: Set<Street> = Set(),
}
  // A hint is true of the street that it's kept with.
  claim every street, hint in @hints { hint.is_true_of(street) }
  // Taking a hint leads to one with fewer moves. So hints never go in circles, and the player who
  // takes them all wins in no more moves than the first one promised.
  claim every street, hint in @hints {
    if hint is :follow(_, route, _) and route.first() is some(lane) {
      street.has_lane(lane) and wins_within(@hints.get(street.advanced(lane)), route.size - 1)
    }
  }
  // These are the streets from which a search has already failed to settle the shortest route.
  claim every street in @searched_in_vain { is_far_from_a_win(street) }
  claim every street, hint in @hints { hint is not :undecided or @searched_in_vain.has(street) }
  // And these lead to too many arrangements for a sweep to settle them.
  claim every street in @vast { is_vast(street) }

pub spec fn wins_within(hint: Advice?, moves: Int) -> Bool {
  hint is some(:follow(_, route, _)) and route.size <= moves
}

// Whether each street that had a route still has one, which is no longer.
spec fn keeps_promises(before: Map<Street, Advice>, after: Map<Street, Advice>) -> Bool {
  every street, hint in before {
    if hint is :follow(_, route, _) { wins_within(after.get(street), route.size) }
  }
}

pub fn HintBook.new() -> HintBook { HintBook {} }

// It's none if the street still has to be searched, or swept.
pub fn HintBook.get(self, street: Street) -> Advice? {
  claim if result is some(hint) { hint.is_true_of(street) and hint == @hints.get(street) }

  // Whatever was asked before, nobody is sent past a win that's within the exact search's reach.
  claim if result is some(:follow(_, route, _)) {
    has_no_win_under(street, route.size) or is_far_from_a_win(street)
  }

  claim if result is some(:follow(_, _, false) | :undecided) { is_far_from_a_win(street) }
  claim if result is some(:undecided) { is_vast(street) }

  hint = try @hints.get(street)
  if @needs_sweep(street) { return none }
  if hint.is_final() or @searched_in_vain.has(street) { hint } else { none }
}

// Whether the search gave up on the street without a route, though a sweep might settle it.
pub fn HintBook.needs_sweep(self, street: Street) -> Bool {
  @hints.get(street) is some(:undecided) and not @vast.has(street)
}

// Whether a route from the street is known, even if a hint would still look for a shorter one.
pub fn HintBook.has_route(self, street: Street) -> Bool {
  claim if result { not is_lost(street) }
  claim if @get(street) is some(:follow(_, _, _)) { result }

  @hints.get(street) is some(:follow(_, _, _))
}

// Takes the answer of a search from this street.
pub fn HintBook.remember(edit self, start: Street, answer: Advice) {
  proved require answer.is_true_of(start)
  proved require answer.is_final() or is_far_from_a_win(start)
  claim match answer {
    :follow(_, route, _) => wins_within(@get(start), route.size)
    else => {
      kept = old @hints.get(start) else answer
      if kept is :undecided and not @vast.has(start) {
        @needs_sweep(start)
      } else {
        @get(start) == kept
      }
    }
  }

  claim keeps_promises(old @hints, @hints)

  if not answer.is_final() { @searched_in_vain.add(start) }
  if answer is :follow(color, route, is_shortest) {
    @remember_route(start, color, route, is_shortest)
  } else if not @hints.has(start) {
    @hints[start] = answer
  }
}

// Takes what was found for one color alone, which gives a hint a route to fall back on.
pub fn HintBook.learn(edit self, start: Street, color: Color, finding: Finding) {
  proved require finding.is_true_of(start, color)
  claim if finding.route() is some(route) { wins_within(@hints.get(start), route.size) }
  claim keeps_promises(old @hints, @hints)

  if finding.route() is some(route) { @remember_route(start, color, route, false) }
}

// Takes the route behind a par, which needs no search of its own to be called the shortest. Or
// takes the news that there's no route, or that it's undecided, either of which saves a sweep.
pub fn HintBook.learn_par(edit self, start: Street, par: Par) {
  proved require par.is_true_of(start) and par.surveyed_enough(start, promised.deep_size)
  claim if par.moves() is some(moves) {
    @get(start) is some(:follow(_, route, true)) and route.size == moves
  }

  claim if par is :ran_out(_) { @get(start) is some(:ran_out) }
  claim keeps_promises(old @hints, @hints)

  if par is :known(color, route) { @remember_route(start, color, route, true) }
  if par is :ran_out(_) { @hints[start] = :ran_out }
  if par is :undecided(fewest) {
    proof near_arrangements_follow(start, promised.deep_size, fewest)
    @vast.add(start)
  }
}

// Takes what a sweep of this game found.
pub fn HintBook.learn_brink(edit self, game: Game, brink: Brink) {
  proved require brink.is_true_of(game, promised.deep_size)
  claim keeps_promises(old @hints, @hints)

  streets = game.streets()
  if streets.get(brink.first_dead()) is some(dead)
      and Color.all.any(color => not remainders.rule_out(dead, color)) {
    @hints[dead] = :ran_out
  }

  match brink {
    :winnable(done, color, route) => @remember_route(streets[done], color, route, true)
    // At least as much follows from each earlier street, so those need no sweep of their own.
    :undecided(done) => for earlier in 0..=done {
      proof an_earlier_street_leads_to_as_many(game, earlier, done, promised.deep_size)
      @vast.add(streets[earlier])
    }
    :all_lost => {}
  }
}

// A route is replaced only by a shorter one or the shortest, so that no earlier promise is broken.
fn HintBook.remember_route(
  edit self,
  street: Street,
  color: Color,
  route: [Int],
  is_shortest: Bool,
) {
  proved require solves(street, route, color)
  proved require not is_shortest or has_no_win_under(street, route.size)
  claim wins_within(@hints.get(street), route.size)
  claim if is_shortest { @hints.get(street) is some(:follow(_, _, true)) }
  claim keeps_promises(old @hints, @hints)

  if route.first() is some(lane) {
    proof first_move_leaves_the_rest(street, route)
    if is_shortest {
      proof a_move_gains_one_at_most(street, lane, route.size)
    }

    @remember_route(street.advanced(lane), color, route[1..], is_shortest)
  }

  if not is_shortest
      and @hints.get(street) is some(:follow(_, known, _))
      and known.size <= route.size {
    return
  }

  proof remainders.a_route_keeps_the_ruling(street, route, color)
  @hints[street] = :follow(color, route, is_shortest)
}
