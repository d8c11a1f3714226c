// What Hint tells the player of a game: the way on from where it stands, or else the way back.
import ./advice { Advice }
import ./color { Color }
import ./game { Game }
import ./hint_book { HintBook, Status }
import ./promised { is_vast }
import ./remainders
import ./route { is_lost, solves }
import ./route_lemmas { a_dead_end_lasts }
import ./street { Street }

// Unless `is_dead_end`, the search gave up on the street in play, which may still have a route.
pub type Guidance =
  | follow(color: Color, route: List<Int>, is_shortest: Bool)
  | all_impossible
  | undo(moves: Int, is_dead_end: Bool)
  | unwinnable
  // No route was found from any of the game's streets, but the search gave up on its start.
  | undecided(is_dead_end: Bool)
  // There's nothing to tell until this is done.
  | looking(Search)

// The look back, which is either of the last two, begins once a search has found no route from the
// street in play.
pub type Search =
  | street_in_play
  | earlier(Street)
  // A sweep of the whole game.
  | sweep

// Everything that a hint tells the player.
pub spec fn Guidance.is_true_of(self, game: Game) -> Bool {
  (self is :looking(_)
      or (self is :all_impossible)
        == (every color: Color { remainders.rule_out(game.street, color) }))
    and match self {
      :follow(color, route, is_shortest) =>
        Advice.follow(color, route, is_shortest).is_true_of(game.street)
      :all_impossible => is_lost(game.street)
      :undo(moves, is_dead_end) => 1 <= moves <= game.moves.size
        and not is_lost(game.street_after(game.moves.size - moves))
        and (not is_dead_end or is_lost(game.street))
      :unwinnable => is_lost(game.street) and is_lost(game.start)
      :undecided(is_dead_end) => not is_dead_end or is_lost(game.street)
      :looking(_) => true
    }
}

// Whether there's no route from a street, or its search has given up without one.
spec fn offers_no_route(book: HintBook, street: Street) -> Bool {
  is_lost(street) or book.status(street) is :ready(:undecided)
}

pub fn guide(book: HintBook, game: Game) -> Guidance {
  spec played = game.moves.size

  // Nobody is told to give up a game that can be won, or sent back to one that can't.
  claim result.is_true_of(game)

  // A route from the street in play is given as it is.
  claim if book.status(game.street) is :ready(:follow(color, route, is_shortest)) {
    result == :follow(color, route, is_shortest)
  } else {
    result is not :follow(_, _, _)
  }

  // So many presses of Undo lead to a hint with a route, and no fewer do.
  claim if result is :undo(moves, _) {
    book.status(game.street_after(played - moves)) is :ready(:follow(_, _, _))
      and (every done in played - moves + 1..=played {
        offers_no_route(book, game.street_after(done))
      })
  }

  claim if result is :undecided(_) {
    book.status(game.start) is :ready(:undecided)
      and (every done in 0..=played { offers_no_route(book, game.street_after(done)) })
  }

  claim if result is :undo(_, false) | :undecided(false) {
    book.status(game.street) is :ready(:undecided)
  }

  // Whatever was asked before, nobody is left wondering about a street that's small enough to
  // settle.
  claim if result is :undo(_, false) | :undecided(false) { is_vast(game.street) }

  // Only the game's own streets are searched, and none that has an answer.
  claim match result {
    :looking(:street_in_play) => book.status(game.street) is :needs_search
    :looking(:earlier(street)) => book.status(street) is :needs_search
      and (any done in 0..played { street == game.street_after(done) })
    :looking(:sweep) => any done in 0..=played {
      book.status(game.street_after(done)) is :needs_sweep
    }
    else => true
  }

  match book.status(game.street) {
    :ready(:follow(color, route, is_shortest)) => :follow(color, route, is_shortest)
    :ready(:all_impossible) => :all_impossible
    else => way_back(book, game)
  }
}

// Goes back from the street in play, to the first that has a route or has no answer yet.
fn way_back(book: HintBook, game: Game) -> Guidance {
  streets = game.streets()
  known = streets.map(it => book.status(it))
  prove streets[0] == game.start and streets[game.moves.size] == game.street

  first_dead = first_dead_end(game, known)
  is_dead_end = first_dead < known.size
  for done in reverse 0..first_dead {
    match known[done] {
      :ready(:follow(_, _, _)) => return :undo(game.moves.size - done, is_dead_end)
      :ready(_) => {}
      else => return :looking(next_search(streets, known, done, first_dead))
    }
  }

  // The remainders allow some color in play, so they did at the start too.
  prove every color: Color {
    remainders.rule_out(game.street, color) == remainders.rule_out(game.start, color)
  } by {
    remainders.a_route_keeps_the_ruling(game.start, game.moves, color)
  }

  if first_dead == 0 { :unwinnable } else { :undecided(is_dead_end) }
}

// In these three, `known` has the status of each of the game's streets, from its start.

// How many moves led to the first known dead end, or else one more than were played. All that
// follows a dead end is one too, and needs no search.
fn first_dead_end(game: Game, known: [Status]) -> Int {
  proved require known.size == game.moves.size + 1
  proved require every done in 0..known.size {
    if known[done] is :ready(hint) { hint.is_true_of(game.street_after(done)) }
  }

  claim 0 <= result <= known.size
  claim every done in 0..result { known[done] is not :ready(:ran_out) }
  claim every done in result..known.size { is_lost(game.street_after(done)) }
  claim if result < known.size {
    any color: Color { not remainders.rule_out(game.street, color) }
  }

  first_dead = known.find_where(it => it is :ready(:ran_out)) else return known.size
  prove every done in first_dead..known.size { is_lost(game.street_after(done)) } by {
    a_dead_end_lasts(game, first_dead, done)
  }

  prove every color: Color {
    remainders.rule_out(game.street, color)
      == remainders.rule_out(game.street_after(first_dead), color)
  } by {
    remainders.a_route_keeps_the_ruling(game.start, game.moves[..first_dead], color)
  }

  first_dead
}

// What to do next, when the street after `last` moves is the latest that has no answer.
fn next_search(streets: [Street], known: [Status], last: Int, first_dead: Int) -> Search {
  next = if last + 1 == first_dead { leap_back(known, last) } else { last }
  if known[next] is :needs_sweep { return :sweep }
  if next == streets.size - 1 { :street_in_play } else { :earlier(streets[next]) }
}

// Which street to search, when all after `last` are dead ends. The leaps double, and then halve
// what's left, so a long dead end takes few searches, and a short one takes none far behind it.
fn leap_back(known: [Status], last: Int) -> Int {
  require 0 <= last < known.size, known[last] is not :ready(_)
  claim 0 <= result <= last and known[result] is not :ready(_)

  first = (known[..last].find_last_where(it => it is :ready(_)) else -1) + 1
  dead_ends = known.size - 1 - last
  last - min(max(0, dead_ends - 1), (last - first) / 2)
}

// Whether a route is known from somewhere in the game, which shows that its street can be won.
pub fn knows_a_win(book: HintBook, game: Game) -> Bool {
  claim if result { not is_lost(game.start) }
  claim every done in 0..=game.moves.size {
    if book.status(game.street_after(done)) is :ready(:follow(_, _, _)) { result }
  }

  prove every done in 0..=game.moves.size {
    not is_lost(game.start) or is_lost(game.street_after(done))
  } by {
    if is_lost(game.start) { a_dead_end_lasts(game, 0, done) }
  }

  game.streets().any(street => book.has_route_from(street))
}

// Undoing as advised leads to a hint whose route wins, with no more searching.
pub proof fn the_way_back_leads_to_a_win(book: HintBook, game: Game, undone: Game) {
  claim if guide(book, game) returns advised {
    if guide(book, undone) returns next {
      if advised is :undo(moves, _)
          and undone.start == game.start
          and undone.moves == game.moves[..game.moves.size - moves] {
        next is :follow(color, route, _) and solves(undone.street, route, color)
      }
    }
  }
}
