// The player's best result in each puzzle, which the browser keeps.
import json { Json }
import storage
import ./rules/level { PuzzleIndex }
import ./rules/notation
import ./rules/puzzles { Puzzle }

// The key is a street's code, so a result stays with its street if the puzzles are rearranged.
data Records { fewest_moves: Map<Text, Int> = Map() }
Records is Json

live records = storage.slot("records", Records {})

pub fn best(puzzle: Puzzle) -> Int? {
  @records.value.fewest_moves.get(notation.write(puzzle.street))
}

pub fn record(puzzle: Puzzle, moves: Int) {
  code = notation.write(puzzle.street)
  @records.change(it => it.fewest_moves[code] = min(moves, it.fewest_moves.get(code) else moves))
}

pub fn first_unsolved() -> PuzzleIndex {
  puzzles.all.find_where(puzzle => best(puzzle) is none) else 0
}
