// The copy of this tab's game that outlasts a reload.
//
// It uses Storage and not a slot, since a slot that can't be saved keeps its older value.
import json { Json }
import router
import ./rules/game { Game }
import ./rules/level { Level, PuzzleIndex }
import ./rules/notation

const key = "game"

// The street in play isn't kept. It's worked out from the moves, so the two can't disagree.
data Kept {
  puzzle: Int?,
  start: Text,
  moves: List<Int>,
  watched: Int? = none,
  // The page's address, by which a reload is told from a visit to another.
  address: Text? = none,
  first_puzzle: Int? = none,
}

Kept is Json { is_saved = true }

pub fn save(played: Level, attempt: Game, first_puzzle: PuzzleIndex) {
  kept = Kept {
    puzzle: if played is :puzzle(index) { index } else { none },
    start: notation.write(attempt.start),
    moves: attempt.moves,
    watched: attempt.watched,
    address: router.url,
    first_puzzle,
  }

  // No game is better than an earlier state of it, or one that the player has left.
  if not Storage.set(:session, key, json.encode(kept)) { _ = Storage.set(:session, key, none) }
}

fn read() -> Kept? { json.try_decode<Kept>(try Storage.get(:session, key)) }

// The puzzle that an address without a street stood for. It's none unless the page was reloaded.
pub fn first_puzzle_before_reload() -> PuzzleIndex? {
  kept = try read()

  // An earlier page kept no address, so any visit may be its reload.
  if kept.address is none { return PuzzleIndex.of(try kept.puzzle) }
  if kept.address == router.url { PuzzleIndex.of(try kept.first_puzzle) } else { none }
}

// It's none if nothing is kept, or if that's damaged.
pub fn load() -> (Level, Game)? {
  kept = try read()
  start = try notation.parse(kept.start)
  played: Level = if kept.puzzle is some(index) {
    :puzzle(try PuzzleIndex.of(index))
  } else {
    :custom(start)
  }

  // The puzzles may have been rearranged since.
  if played.street() != start { return none }

  // An earlier page didn't say which moves were Watch's. It could have made any but a puzzle's.
  watched = kept.watched else if played is :puzzle(_) { 0 } else { kept.moves.size }
  (played, try Game.replayed(start, kept.moves, watched))
}
