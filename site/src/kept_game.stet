// The copy of this tab's game that outlasts a reload.
//
// It uses Storage and not a slot, since a slot that can't be saved keeps its older value.
import json { Json }
import ./rules/game { Game }
import ./rules/level { Level, PuzzleIndex }
import ./rules/notation

const key = "game"

// The street in play isn't kept. It's worked out from the moves, so the two can't disagree.
data Kept { puzzle: Int?, start: Text, moves: List<Int>, watched: Int? = none }
Kept is Json { is_saved = true }

pub fn save(played: Level, attempt: Game) {
  kept = Kept {
    puzzle: if played is :puzzle(index) { index } else { none },
    start: notation.write(attempt.start),
    moves: attempt.moves,
    watched: attempt.watched,
  }

  // No game is better than an earlier state of it, or one that the player has left.
  if not Storage.set(:session, key, json.encode(kept)) { _ = Storage.set(:session, key, none) }
}

// It's none if nothing is kept, or if that's damaged.
pub fn load() -> (Level, Game)? {
  kept = try json.try_decode<Kept>(try Storage.get(:session, key))
  start = try notation.parse(kept.start)
  played: Level = if kept.puzzle is some(index) {
    :puzzle(try PuzzleIndex.of(index))
  } else {
    :custom(start)
  }

  // The puzzles may have been rearranged since.
  if played.street() != start { return none }

  // An earlier page didn't say which moves were Watch's. It could have made any but a puzzle's.
  watched = kept.watched else if played is :puzzle(_) { 0 } else { kept.moves.size }
  (played, try Game.replayed(start, kept.moves, watched))
}
