// The player's best result in each street, which the browser keeps.
import storage
import ./pars
import ./playing
import ./rules/game { Game }
import ./rules/level { PuzzleIndex }
import ./rules/puzzles
import ./rules/records { Records }
import ./rules/street { Street }

live saved = storage.slot("records", Records())

pub live records = @saved.value
pub live streets_won = @records.streets_won()

pub fn best(street: Street) -> Int? { @records.best(street) }

pub fn record(game: Game) { @saved.change(it => it.record(game)) }

pub fn forget(street: Street) { @saved.change(it => it.forget(street)) }

// Either the win or the par may come first, and the win may be another tab's.
task note_par {
  restart on playing.level, pars.finding, best(playing.level.street())

  (street, par) = (playing.level.street(), copy (pars.finding else return))
  if @records.lacks_par(street, par) { @saved.change(it => it.note_par(street, par)) }
}

pub fn first_unsolved() -> PuzzleIndex {
  puzzles.all.find_where(puzzle => best(puzzle.street) is none) else 0
}
