// One attempt at a street.
import ./color { Color }
import ./route { end_of, follow }
import ./street { Street }

pub type Game {
  pub readonly start: Street,
  pub readonly moves: List<Int>,
  pub readonly street: Street,
}
  // The street in play is always the one that the counted moves lead to.
  claim @street == end_of(@start, @moves)
  claim every lane in @moves { @start.has_lane(lane) }

pub fn Game.new(start: Street) -> Game {
  claim result.start == start and result.moves.is_empty()

  Game { start, moves: [], street: start }
}

// The game after these moves. It's none if one has no lane, or comes after the street has matched.
pub fn Game.replayed(start: Street, moves: [Int]) -> Game? {
  claim if result is some(game) { game.start == start and game.moves == moves }
  claim (result is not none) == every done in 0..moves.size {
    start.has_lane(moves[done]) and end_of(start, moves[..done]).matching_color() is none
  }

  var game = Game(start)
  for lane in moves {
    if not game.advance(lane) { return none }
  }

  game
}

pub fn Game.is_won(self) -> Bool {
  claim result == any color: Color { @street.is_all(color) }

  @street.matching_color() is not none
}

// Returns false if there's no such lane, or if the street matches already.
pub fn Game.advance(edit self, lane: Int) -> Bool {
  claim result == (@start.has_lane(lane) and not old @is_won())
  claim @start == old @start
  claim @moves == if result { old @moves + [lane] } else { old @moves }

  if not @street.has_lane(lane) or @is_won() { return false }
  @street = @street.advanced(lane)
  @moves.push(lane)
  true
}

// Takes back the last move, and returns its lane.
pub fn Game.undo(edit self) -> Int? {
  claim result == old @moves.last()
  claim @start == old @start
  claim if result is some(lane) { @moves + [lane] == old @moves } else { @moves.is_empty() }

  lane = try @moves.pop()
  @street = follow(@start, @moves)
  lane
}
