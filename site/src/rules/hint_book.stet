// The hints that have been worked out, each kept with its street.
//
// Every street along a route gets the rest of that route. Otherwise a later search could choose
// another, and someone who followed every hint might be led in circles. But unless that route is
// the shortest, the street is still searched, since a far shorter one may have come within reach.
import ./advice { Advice }
import ./arrangements { an_earlier_street_leads_to_as_many, near_arrangements_follow }
import ./color { Color }
import ./game { Game }
import ./inquiry { Finding }
import ./par { Par }
import ./promised { is_far_from_a_win, is_vast }
import ./remainders
import ./route { has_no_win_under, is_lost, solves }
import ./route_lemmas { a_move_gains_one_at_most, first_move_leaves_the_rest }
import ./street { Street }
import ./sweep { Brink }

// All that's known of one street.
data Entry {
  // It comes from the street's own search, or from another's whose route runs through it.
  advice: Advice? = none,
  // Its own first search has failed to settle the shortest route.
  is_searched_in_vain: Bool = false,
  // It leads to too many arrangements for a sweep to settle it.
  is_too_vast: Bool = false,
}

// A street's hint, or else what that's waiting for. A sweep is for a street on which the first
// search has given up without a route.
pub type Status = ready(Advice) | needs_search | needs_sweep

pub type HintBook { entries: Map<Street, Entry> = Map() }
  // A hint is true of the street that it's kept with.
  claim every street, entry in @entries {
    if entry.advice is some(hint) { hint.is_true_of(street) }
  }
  // Taking a hint leads to one with fewer moves. So hints never go in circles, and the player who
  // takes them all wins in no more moves than the first one promised.
  claim every street, entry in @entries {
    if entry.advice is some(:follow(_, route, _)) and route.first() is some(lane) {
      street.has_lane(lane)
        and wins_within(@entries.get(street.advanced(lane))?.advice, route.size - 1)
    }
  }
  // Neither search is given up on too soon.
  claim every street, entry in @entries {
    not entry.is_searched_in_vain or is_far_from_a_win(street)
  }
  claim every street, entry in @entries { not entry.is_too_vast or is_vast(street) }
  claim every _, entry in @entries {
    entry.advice is not some(:undecided) or entry.is_searched_in_vain
  }

pub spec fn wins_within(hint: Advice?, moves: Int) -> Bool {
  hint is some(:follow(_, route, _)) and route.size <= moves
}

// Whether each street that had a route still has one, which is no longer.
spec fn keeps_promises(before: Map<Street, Entry>, after: Map<Street, Entry>) -> Bool {
  every street, entry in before {
    if entry.advice is some(:follow(_, route, _)) {
      wins_within(after.get(street)?.advice, route.size)
    }
  }
}

pub fn HintBook.new() -> HintBook { HintBook {} }

// The best that's known of a street, which may not be ready to give as a hint.
spec fn HintBook.advice(self, street: Street) -> Advice? { @entries.get(street)?.advice }

pub fn HintBook.status(self, street: Street) -> Status {
  claim if result is :ready(hint) { hint.is_true_of(street) and hint == @advice(street) }

  // Whatever was asked before, nobody is sent past a win that's within the exact search's reach.
  claim if result is :ready(:follow(_, route, _)) {
    has_no_win_under(street, route.size) or is_far_from_a_win(street)
  }

  claim if result is :ready(:follow(_, _, false) | :undecided) { is_far_from_a_win(street) }
  claim if result is :ready(:undecided) { is_vast(street) }

  entry = @entries.get(street) else return :needs_search
  hint = entry.advice else return :needs_search
  if hint is :undecided and not entry.is_too_vast { return :needs_sweep }
  if hint.is_final() or entry.is_searched_in_vain { :ready(hint) } else { :needs_search }
}

// Whether a route from the street is known, even if a hint would still look for a shorter one.
pub fn HintBook.has_route_from(self, street: Street) -> Bool {
  claim if result { not is_lost(street) }
  claim if @status(street) is :ready(:follow(_, _, _)) { result }

  @entries.get(street) is some(entry) and entry.advice is some(:follow(_, _, _))
}

// Takes the answer of a search from this street.
pub fn HintBook.remember(edit self, start: Street, answer: Advice) {
  proved require answer.is_true_of(start)
  proved require answer.is_final() or is_far_from_a_win(start)
  claim match answer {
    :follow(_, route, _) => @status(start) is :ready(hint) and wins_within(hint, route.size)
    else => {
      kept = old @advice(start) else answer
      if kept is :undecided and @entries.get(start)?.is_too_vast != true {
        @status(start) is :needs_sweep
      } else {
        @status(start) == :ready(kept)
      }
    }
  }

  claim keeps_promises(old @entries, @entries)

  if answer is :follow(color, route, is_shortest) {
    @remember_route(start, color, route, is_shortest)
  }

  edit entry = @entries.get_or_insert(start, Entry {})
  if not answer.is_final() { entry.is_searched_in_vain = true }
  if entry.advice is none { entry.advice = answer }
}

// Takes what was found for one color alone, which gives a hint a route to fall back on.
pub fn HintBook.learn(edit self, start: Street, color: Color, finding: Finding) {
  proved require finding.is_true_of(start, color)
  claim if finding.route() is some(route) { wins_within(@advice(start), route.size) }
  claim keeps_promises(old @entries, @entries)

  if finding.route() is some(route) { @remember_route(start, color, route, false) }
}

// Takes the route behind a par, which needs no search of its own to be called the shortest. Or
// takes the news that there's no route, or that it's undecided, either of which saves a sweep.
pub fn HintBook.learn_par(edit self, start: Street, par: Par) {
  proved require par.is_true_of(start) and par.surveyed_enough(start, promised.deep_size)
  claim if par.moves() is some(moves) {
    @status(start) is :ready(:follow(_, route, true)) and route.size == moves
  }

  claim if par is :ran_out(_) { @status(start) is :ready(:ran_out) }
  claim keeps_promises(old @entries, @entries)

  if par is :known(color, route) { @remember_route(start, color, route, true) }
  if par is :ran_out(_) { @entries.get_or_insert(start, Entry {}).advice = :ran_out }
  if par is :undecided(fewest) {
    proof near_arrangements_follow(start, promised.deep_size, fewest)
    @entries.get_or_insert(start, Entry {}).is_too_vast = true
  }
}

// Takes what a sweep of this game found.
pub fn HintBook.learn_brink(edit self, game: Game, brink: Brink) {
  proved require brink.is_true_of(game, promised.deep_size)
  claim keeps_promises(old @entries, @entries)

  streets = game.streets()
  if streets.get(brink.first_dead()) is some(dead)
      and Color.all.any(color => not remainders.rule_out(dead, color)) {
    @entries.get_or_insert(dead, Entry {}).advice = :ran_out
  }

  match brink {
    :winnable(done, color, route) => @remember_route(streets[done], color, route, true)
    // At least as much follows from each earlier street, so those need no sweep of their own.
    :undecided(done) => for earlier in 0..=done {
      invariant keeps_promises(old @entries, @entries)

      proof an_earlier_street_leads_to_as_many(game, earlier, done, promised.deep_size)
      @entries.get_or_insert(streets[earlier], Entry {}).is_too_vast = true
    }
    :all_lost => {}
  }
}

// A route is replaced only by a shorter one or the shortest, so that no earlier promise is broken.
fn HintBook.remember_route(
  edit self,
  street: Street,
  color: Color,
  route: [Int],
  is_shortest: Bool,
) {
  proved require solves(street, route, color)
  proved require not is_shortest or has_no_win_under(street, route.size)
  claim wins_within(@advice(street), route.size)
  claim if is_shortest { @advice(street) is some(:follow(_, _, true)) }
  claim keeps_promises(old @entries, @entries)

  if route.first() is some(lane) {
    proof first_move_leaves_the_rest(street, route)
    if is_shortest {
      proof a_move_gains_one_at_most(street, lane, route.size)
    }

    @remember_route(street.advanced(lane), color, route[1..], is_shortest)
  }

  proof remainders.a_route_keeps_the_ruling(street, route, color)
  edit entry = @entries.get_or_insert(street, Entry {})
  if not is_shortest and entry.advice is some(:follow(_, known, _)) and known.size <= route.size {
    return
  }

  entry.advice = :follow(color, route, is_shortest)
}
