// One attempt at a street.
import ./color { Color }
import ./route { end_of, follow }
import ./street { Street }

pub type Game {
  pub readonly start: Street,
  pub readonly moves: List<Int>,
  pub readonly street: Street,
  // Watch may have made the first so many moves, and the player made the rest.
  pub readonly watched: Int,
}
  // The street in play is always the one that the counted moves lead to.
  claim @street == end_of(@start, @moves)
  claim every lane in @moves { @start.has_lane(lane) }
  claim 0 <= @watched <= @moves.size

pub fn Game.new(start: Street) -> Game {
  claim result.start == start and result.moves.is_empty()

  Game { start, moves: [], street: start, watched: 0 }
}

// The game after these moves. It's none if one has no lane, or comes after the street has matched,
// or if there weren't so many to watch.
pub fn Game.replayed(start: Street, moves: [Int], watched: Int) -> Game? {
  claim if result is some(game) {
    game.start == start and game.moves == moves and game.watched == watched
  }

  claim (result is not none)
    == (0 <= watched <= moves.size
      and (every done in 0..moves.size {
        start.has_lane(moves[done]) and end_of(start, moves[..done]).matching_color() is none
      }))

  if not (0 <= watched <= moves.size) { return none }
  var game = Game(start)
  for lane in moves {
    if not game.advance(lane) { return none }
  }

  Game { ..game, watched }
}

// Where the game stood after its first so many moves.
pub spec fn Game.street_after(self, done: Int) -> Street {
  require 0 <= done <= @moves.size

  end_of(@start, @moves[..done])
}

// Each street that the game has stood at, from its start to the one in play.
pub fn Game.streets(self) -> List<Street> {
  claim result.size == @moves.size + 1
  claim every done in 0..result.size { result[done] == @street_after(done) }

  var streets: List<Street> = [@start]
  for done, lane in @moves { streets.push(streets[done].advanced(lane)) }

  streets
}

pub fn Game.is_won(self) -> Bool {
  claim result == any color: Color { @street.is_all(color) }

  @street.matching_color() is not none
}

// Returns false if there's no such lane, or if the street matches already.
pub fn Game.advance(edit self, lane: Int, is_watched: Bool = false) -> Bool {
  claim result == (@start.has_lane(lane) and not old @is_won())
  claim @start == old @start
  claim @moves == if result { old @moves + [lane] } else { old @moves }
  claim @watched == if result and is_watched { @moves.size } else { old @watched }

  if not @street.has_lane(lane) or @is_won() { return false }
  @street = @street.advanced(lane)
  @moves.push(lane)
  if is_watched { @watched = @moves.size }
  true
}

// Takes back the last move, and returns its lane.
pub fn Game.undo(edit self) -> Int? {
  claim result == old @moves.last()
  claim @start == old @start
  claim if result is some(lane) { @moves + [lane] == old @moves } else { @moves.is_empty() }
  claim @watched == min(old @watched, @moves.size)

  lane = try @moves.pop()
  @street = follow(@start, @moves)
  @watched = min(@watched, @moves.size)
  lane
}
