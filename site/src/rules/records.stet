// The player's best result in each street.
import json { Json }
import ./color { Color }
import ./game { Game }
import ./notation
import ./par { Par }
import ./puzzles
import ./route { solves }
import ./street { Street }

// The key is a street's code, so a result stays with its street however that's opened, and if the
// puzzles are rearranged.
pub type Records {
  // These are in the order of their latest wins.
  fewest_moves: Map<Text, Int> = Map(),
  // The pars of the streets that have a best, so that their stars need no search.
  pars: Map<Text, Int> = Map(),
}

pub Records is Json

pub data StreetWon { key code: Text, street: Street, best: Int, is_at_par: Bool }

pub fn Records.new() -> Records { Records {} }

pub fn Records.best(self, street: Street) -> Int? { @fewest_moves.get(notation.write(street)) }

// Takes a game as it stands. Only a win that the player made alone earns anything.
pub fn Records.record(edit self, game: Game) {
  spec moves = game.moves.size
  spec earns = game.is_won() and moves > 0 and game.watched == 0
  claim if earns {
    @best(game.start) == min(moves, old @best(game.start) else moves)
  } else {
    identical(self, old self)
  }

  claim if earns { @fewest_moves.keys().last() == notation.write(game.start) }

  // No best gets worse or goes, and a new one is the length of a route that wins without Watch.
  claim every code, before in old @fewest_moves {
    @fewest_moves.get(code) is some(now) and now <= before
  }

  claim every code, best in @fewest_moves {
    (old @fewest_moves).get(code) == best
      or (code == notation.write(game.start)
        and best == moves
        and game.watched == 0
        and (any color: Color { solves(game.start, game.moves, color) }))
  }

  if not game.is_won() or game.moves.is_empty() or game.watched > 0 { return }
  best = min(game.moves.size, @best(game.start) else game.moves.size)
  code = notation.write(game.start)
  @fewest_moves.retain((other, _) => other != code)
  @fewest_moves[code] = best
}

// The figure to save beside a street's best. It's none if that's saved already.
pub fn Records.par_to_note(self, street: Street, par: Par) -> Int? {
  spec figure = par.moves_given(@best(street))
  spec is_news = @best(street) is not none and @pars.get(notation.write(street)) != figure
  claim if is_news { result == figure } else { result is none }

  best = try @best(street)
  moves = try par.moves_given(best)
  if @pars.get(notation.write(street)) == moves { none } else { moves }
}

// It does nothing for a street without a best, which another tab may just have removed.
pub fn Records.note_par(edit self, street: Street, moves: Int) {
  claim identical(@fewest_moves, old @fewest_moves)
  claim if @best(street) is not none { @pars.get(notation.write(street)) == moves }

  if @best(street) is not none { @pars[notation.write(street)] = moves }
}

pub fn Records.forget(edit self, street: Street) {
  claim @best(street) is none
  claim every other: Text {
    other == notation.write(street) or @fewest_moves.get(other) == (old @fewest_moves).get(other)
  }

  code = notation.write(street)
  @fewest_moves.retain((other, _) => other != code)
  _ = @pars.swap_remove(code)
}

// The streets that have a best, apart from the puzzles', with the latest win first.
pub fn Records.streets_won(self) -> List<StreetWon> {
  claim every won in result {
    notation.parse(won.code) == won.street
      and not puzzles.has(won.street)
      and @fewest_moves.get(won.code) == won.best
      and won.is_at_par == (@pars.get(won.code) == won.best)
  }

  claim every code, _ in @fewest_moves {
    if notation.parse(code) is some(street) and not puzzles.has(street) {
      any won in result { won.code == code }
    }
  }

  var listed = List<StreetWon>()
  for code, best in @fewest_moves {
    street = notation.parse(code) else continue
    if puzzles.has(street) { continue }
    listed.push(StreetWon { code, street, best, is_at_par: @pars.get(code) == best })
  }

  listed.reversed()
}
