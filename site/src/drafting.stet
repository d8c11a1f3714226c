// The street that's being laid out, which the browser keeps.
import json { Json }
import router
import storage
import extra/undo
import ./address
import ./rules/color { Color }
import ./rules/layout
import ./rules/notation
import ./rules/street { Street }

const sample = notation.parse("E_b_r_-Wr_y__-E_y_b_") else panic("the sample isn't a street")

var history = undo.History<Street>.new()

// Undo mustn't wipe out what another tab has done.
live saved_code = storage.slot("draft", Text(""), on.outside_change: @history.clear())

pub live draft = notation.parse(@saved_code.value) else sample
pub live can_undo = @history.can_undo()

// The drafts whose place another street has taken, oldest first. None is ever dropped, since Undo's
// history ends with its tab, and this may be the only copy.
data Shelf { codes: List<Text> = [] }
Shelf is Json

live shelf = storage.slot("set_aside", Shelf {})
pub live set_aside = @shelf.value.codes.filter_map(code => notation.parse(code))

// What a press puts in a spot, where none is a gap.
pub var brush: Color? = :red

pub fn pick_brush(chosen: Color?) { @brush = chosen }

pub fn dab(lane: Int, column: Int) { revise(layout.dabbed(@draft, lane, column, @brush)) }

pub fn turn_about(lane: Int) { revise(layout.turned_about(@draft, lane)) }

pub fn resize(lane_count: Int, length: Int) {
  revise(layout.resized(@draft, lane_count, length) else return)
}

pub fn clear() { revise(layout.emptied(@draft)) }

pub fn shuffle() { revise(layout.shuffled(@draft, u32(Random.below(1 << 30)))) }

// Makes a street the draft, and sets aside the one that was there, unless nobody has touched it.
pub fn switch_to(street: Street) {
  if street != @draft and @saved_code.found is some(code) {
    @shelf.change(it => if not it.codes.has(code) { it.codes.push(code) })
  }

  revise(street)
}

// Takes a street to the workshop.
pub fn adopt(street: Street) {
  switch_to(street)
  router.push(address.workshop)
}

fn revise(next: Street) {
  if next == @draft { return }
  @history.record(@draft)
  @saved_code.set(notation.write(next))
}

pub fn take_back() {
  var street = copy @draft
  if @history.undo(edit street) { @saved_code.set(notation.write(street)) }
}
