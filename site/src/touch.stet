// Tells a finger that only looks at a lane from one that presses it.

const look_milliseconds = 500.0

// These go by each event's own time, since a busy page may hear of it late.
var touched_at = 0.0
var was_held = false

pub fn note_down(event: PointerEvent) {
  if event.touch { @touched_at = event.time_stamp }
}

pub fn note_up(event: PointerEvent) {
  @was_held = event.touch and event.time_stamp - @touched_at >= look_milliseconds
}

// Whether a click is just a held finger lifting. Some browsers send no click for that, so the next
// may be a key's, which has a count of 0.
pub fn ends_a_look(click: PointerEvent) -> Bool {
  replace(edit @was_held, false) and click.click_count > 0
}
