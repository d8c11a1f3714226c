// The copy of this tab's game that outlasts a reload.
//
// It uses Storage and not a slot, since a slot that can't be saved keeps its older value.
import json { Json }
import router
import ./rules/game { Game }
import ./rules/level { Level, PuzzleIndex }
import ./rules/notation

const key = "game"

// What's stored. The street in play is worked out from the moves, so the two can't disagree.
data Kept {
  puzzle: Int?,
  start: Text,
  moves: List<Int>,
  watched: Int? = none,
  // The page's address, by which a reload is told from a visit to another.
  address: Text? = none,
  // The tab's default puzzle. Saved games have it under this name.
  first_puzzle: Int? = none,
}

Kept is Json { is_saved = true }

pub data Restored {
  // It's none if nothing is kept, or if that's damaged.
  play: (Level, Game)? = none,
  // It's none unless the page was reloaded.
  default_puzzle: PuzzleIndex? = none,
}

pub fn save(played: Level, attempt: Game, default_puzzle: PuzzleIndex) {
  kept = Kept {
    puzzle: if played is :puzzle(index) { index } else { none },
    start: notation.write(attempt.start),
    moves: attempt.moves,
    watched: attempt.watched,
    address: router.url,
    first_puzzle: default_puzzle,
  }

  // No game is better than an earlier state of it, or one that the player has left.
  if not Storage.set(:session, key, json.encode(kept)) { _ = Storage.set(:session, key, none) }
}

pub fn load() -> Restored {
  kept = read() else return Restored {}
  Restored { play: replay(kept), default_puzzle: default_puzzle_if_reloaded(kept) }
}

// Fills in whatever an earlier page left out, so that nothing else has to allow for that.
fn read() -> Kept? {
  var kept = try json.try_decode<Kept>(try Storage.get(:session, key))

  // One didn't say which moves were Watch's. It could have made any but a puzzle's.
  if kept.watched is none {
    kept.watched = if kept.puzzle is none { kept.moves.size } else { 0 }
  }

  // One kept no address, so any visit may be its reload.
  if kept.address is none {
    kept.address = router.url
    kept.first_puzzle = kept.puzzle
  }

  kept
}

fn default_puzzle_if_reloaded(kept: Kept) -> PuzzleIndex? {
  if kept.address == router.url { PuzzleIndex.of(try kept.first_puzzle) } else { none }
}

fn replay(kept: Kept) -> (Level, Game)? {
  start = try notation.parse(kept.start)
  played: Level = if kept.puzzle is some(index) {
    :puzzle(try PuzzleIndex.of(index))
  } else {
    :custom(start)
  }

  // The puzzles may have been rearranged since.
  if played.street() != start { return none }
  (played, try Game.replayed(start, kept.moves, try kept.watched))
}
