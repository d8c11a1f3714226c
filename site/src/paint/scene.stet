// All that the painter needs to know.
import ../rules/street { Street }
import ./choreography { Figure }

const move_seconds = 0.9
pub const walk_seconds: F64 = move_seconds * choreography.walk_share
const undo_seconds = 0.4
const clearing_seconds = 1.8

// For someone who has asked for less motion, time is still: the rain hangs, and a move is over at
// once.
pub type Time = running(now: MonotonicTime, seconds: F64) | still

pub fn Time.seconds(self) -> F64 {
  if self is :running(_, seconds) { seconds } else { 0.0 }
}

// The latest move, or the one that was last taken back. `before` is the street without that move.
pub data Stride { before: Street, lane: Int, started: MonotonicTime, is_undo: Bool = false }

fn Stride.age(self, time: Time) -> F64 {
  if time is :running(now, _) { (now - @started).float_seconds() } else { F64.infinity() }
}

// The umbrellas, or none once the stride has played out. An undo plays its move backward.
fn Stride.figures(self, time: Time) -> List<Figure>? {
  share = @age(time) / if @is_undo { undo_seconds } else { move_seconds }
  if share >= 1.0 { return none }
  choreography.moving(@before, @lane, if @is_undo { 1.0 - share } else { share })
}

// `aimed_lane` is the one that the player seems about to advance.
pub data Scene { street: Street, stride: Stride? = none, aimed_lane: Int? = none }

// The lane whose next step to show. That waits until everyone is standing still.
pub fn Scene.previewed_lane(self, time: Time) -> Int? {
  lane = try @aimed_lane
  is_moving = @stride?.figures(time) is not none
  if is_moving or not @street.has_lane(lane) or @street.matching_color() is not none { return none }
  lane
}

pub fn Scene.figures(self, time: Time) -> List<Figure> {
  @stride?.figures(time) else choreography.standing(@street)
}

pub fn Scene.is_clearing(self) -> Bool {
  @stride is not none and @street.matching_color() is not none
}

// Goes from 0 to 1 after the move that makes the street match.
pub fn Scene.sunshine(self, time: Time) -> F64 {
  stride = @stride else return 0.0
  if not @is_clearing() { return 0.0 }
  choreography.ease((stride.age(time) - move_seconds) / clearing_seconds)
}
