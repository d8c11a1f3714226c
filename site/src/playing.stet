// The game that's being played.
import router
import ./address
import ./paint/scene { Stride }
import ./progress
import ./rules/game { Game }
import ./rules/level { Level }
import ./rules/street { Street }

// This is chosen once, so that the page doesn't move on by itself when the puzzle is solved.
var first_puzzle = progress.first_unsolved()

pub var level = addressed_level()
pub var game = Game(@level.street())

// A move counts at once, and the picture catches up. So no press is lost to an animation.
pub var stride: Stride? = none

fn addressed_level() -> Level {
  if address.place is :playing(named) { named } else { :puzzle(@first_puzzle) }
}

task follow_address {
  restart on address.place

  if address.is_in_workshop { return }
  named = addressed_level()
  if named != @level { open(named) }
}

fn open(chosen: Level) {
  @level = chosen
  start_over()
}

pub fn try_out(street: Street) {
  open(:custom(street))
  router.push(@level.address())
}

pub fn advance(lane: Int) {
  before = copy @game.street
  if not @game.advance(lane) { return }
  @stride = Stride { before, lane, started: Clock.monotonic() }
  if @game.is_won() and @level.as_puzzle() is some(puzzle) {
    progress.record(puzzle, @game.moves.size)
  }
}

pub fn undo() {
  lane = @game.undo() else return
  @stride = Stride { before: @game.street, lane, started: Clock.monotonic(), is_undo: true }
}

pub fn start_over() {
  @game = Game(@level.street())
  @stride = none
}
