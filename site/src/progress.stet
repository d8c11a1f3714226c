// The player's best result in each street, which the browser keeps.
import storage
import ./rules/game { Game }
import ./rules/level { PuzzleIndex }
import ./rules/puzzles
import ./rules/records { Records }
import ./rules/street { Street }

live saved = storage.slot("records", Records())

pub fn best(street: Street) -> Int? { @saved.value.best(street) }

pub fn record(game: Game) { @saved.change(it => it.record(game)) }

pub fn first_unsolved() -> PuzzleIndex {
  puzzles.all.find_where(puzzle => best(puzzle.street) is none) else 0
}
