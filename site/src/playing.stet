// The game that's being played.
import ./paint/scene { Stride }
import ./rules/game { Game }
import ./rules/puzzles

pub var game = Game(puzzles.all[0].street)

// A move counts at once, and the picture catches up. So no press is lost to an animation.
pub var stride: Stride? = none

pub fn advance(lane: Int) {
  before = copy @game.street
  if not @game.advance(lane) { return }
  @stride = Stride { before, lane, started: Clock.monotonic() }
}

pub fn undo() {
  lane = @game.undo() else return
  @stride = Stride { before: @game.street, lane, started: Clock.monotonic(), is_undo: true }
}

pub fn start_over() {
  @game = Game(@game.start)
  @stride = none
}
