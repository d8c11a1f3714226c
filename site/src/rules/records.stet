// The player's best result in each street.
import json { Json }
import ./color { Color }
import ./game { Game }
import ./notation
import ./route { solves }
import ./street { Street }

// The key is a street's code, so a result stays with its street however that's opened, and if the
// puzzles are rearranged.
pub type Records { fewest_moves: Map<Text, Int> = Map() }
pub Records is Json

pub fn Records.new() -> Records { Records {} }

pub fn Records.best(self, street: Street) -> Int? { @fewest_moves.get(notation.write(street)) }

// Takes a game as it stands. Only a win that the player made alone earns anything.
pub fn Records.record(edit self, game: Game) {
  spec moves = game.moves.size
  spec earns = game.is_won() and moves > 0 and game.watched == 0
  claim if earns {
    @best(game.start) == min(moves, old @best(game.start) else moves)
  } else {
    identical(self, old self)
  }

  // No best gets worse or goes, and a new one is the length of a route that wins without Watch.
  claim every code, before in old @fewest_moves {
    @fewest_moves.get(code) is some(now) and now <= before
  }

  claim every code, best in @fewest_moves {
    (old @fewest_moves).get(code) == best
      or (code == notation.write(game.start)
        and best == moves
        and game.watched == 0
        and (any color: Color { solves(game.start, game.moves, color) }))
  }

  if not game.is_won() or game.moves.is_empty() or game.watched > 0 { return }
  best = min(game.moves.size, @best(game.start) else game.moves.size)
  @fewest_moves[notation.write(game.start)] = best
}
