// The player's best result in each street, which the browser keeps.
import storage
import ./rules/game { Game }
import ./rules/level { PuzzleIndex }
import ./rules/par { Par }
import ./rules/puzzles
import ./rules/records { Records }
import ./rules/street { Street }

live saved = storage.slot("records", Records())

pub live records = @saved.value
pub live streets_won = @records.streets_won()

pub fn best(street: Street) -> Int? { @records.best(street) }

pub fn record(game: Game) { @saved.change(it => it.record(game)) }

pub fn forget(street: Street) { @saved.change(it => it.forget(street)) }

// Saves a par for its star, and leaves the storage alone unless that's news.
pub fn note_par(street: Street, par: Par) {
  moves = @records.par_to_note(street, par) else return
  @saved.change(it => it.note_par(street, moves))
}

pub fn first_unsolved() -> PuzzleIndex {
  puzzles.all.find_where(puzzle => best(puzzle.street) is none) else 0
}
