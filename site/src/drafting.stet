// The street that's being laid out, which the browser keeps.
import router
import storage
import extra/undo
import ./address
import ./rules/color { Color }
import ./rules/layout
import ./rules/notation
import ./rules/street { Street }

const sample = notation.parse("E_b_r_-Wr_y__-E_y_b_") else panic("the sample isn't a street")

var history = undo.History<Street>.new()

// Undo mustn't wipe out what another tab has done.
live saved_code = storage.slot("draft", Text(""), on.outside_change: @history.clear())

pub live draft = notation.parse(@saved_code.value) else sample
pub live can_undo = @history.can_undo()

// What a press puts in a spot, where none is a gap.
pub var brush: Color? = :red

pub fn pick_brush(chosen: Color?) { @brush = chosen }

pub fn dab(lane: Int, column: Int) { revise(layout.dabbed(@draft, lane, column, @brush)) }

pub fn turn_about(lane: Int) { revise(layout.turned_about(@draft, lane)) }

pub fn resize(lane_count: Int, length: Int) {
  revise(layout.resized(@draft, lane_count, length) else return)
}

pub fn clear() { revise(layout.emptied(@draft)) }

pub fn shuffle() { revise(layout.shuffled(@draft, u32(Random.below(1 << 30)))) }

// Takes a street to the workshop. Undo brings back the draft that it replaces.
pub fn adopt(street: Street) {
  revise(street)
  router.push(address.workshop)
}

fn revise(next: Street) {
  if next == @draft { return }
  @history.record(@draft)
  @saved_code.set(notation.write(next))
}

pub fn take_back() {
  var street = copy @draft
  if @history.undo(edit street) { @saved_code.set(notation.write(street)) }
}
