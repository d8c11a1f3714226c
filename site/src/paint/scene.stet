// All that the painter needs to know.
import ../rules/street { Street }
import ./choreography { Figure }

pub const move_time = 900ms
const undo_time = 400ms

// The latest move, or the one that was last taken back. `before` is the street without that move.
pub data Stride { before: Street, lane: Int, started: MonotonicTime, is_undo: Bool = false }

pub data Scene { street: Street, stride: Stride? = none }

// The umbrellas, or none once the stride has played out. An undo plays its move backward.
fn Stride.figures(self, now: MonotonicTime) -> List<Figure>? {
  time = if @is_undo { undo_time } else { move_time }
  share = (now - @started).float_seconds() / time.float_seconds()
  if share >= 1.0 { return none }
  choreography.moving(@before, @lane, if @is_undo { 1.0 - share } else { share })
}

pub fn Scene.figures(self, now: MonotonicTime) -> List<Figure> {
  @stride?.figures(now) else choreography.standing(@street)
}
