// The street that's being laid out, which the browser keeps.
import json { Json }
import router
import storage
import extra/undo
import widgets/toasts
import ./address
import ./rules/color { Color }
import ./rules/layout
import ./rules/notation
import ./rules/street { Street }

const sample = notation.parse("E_b_r_-Wr_y__-E_y_b_") else panic("the sample isn't a street")

const draft_key = "draft"
const shelf_key = "set_aside"

var history = undo.History<Street>.new()

// Undo mustn't wipe out what another tab has done.
live saved_code = storage.slot(draft_key, Text(""), on.outside_change: @history.clear())

pub live draft = notation.parse(@saved_code.value) else sample
pub live can_undo = @history.can_undo()

// The drafts whose place another street has taken, oldest first. None is ever dropped, since Undo's
// history ends with its tab, and this may be the only copy.
data Shelf { codes: List<Text> = [] }
Shelf is Json

live shelf = storage.slot(shelf_key, Shelf {})
pub live set_aside = @shelf.value.codes.filter_map(code => notation.parse(code))

// What a press puts in a spot, where none is a gap.
pub var brush: Color? = :red

pub fn pick_brush(chosen: Color?) { @brush = chosen }

pub fn dab(lane: Int, column: Int) { revise(layout.dabbed(@draft, lane, column, @brush)) }

pub fn turn_about(lane: Int) { revise(layout.turned_about(@draft, lane)) }

pub fn resize(lane_count: Int, length: Int) {
  revise(layout.resized(@draft, lane_count, length) else return)
}

pub fn clear() { revise(layout.emptied(@draft)) }

pub fn shuffle() { revise(layout.shuffled(@draft, u32(Random.below(1 << 30)))) }

// Makes a street the draft, and sets aside the one that was there, unless nobody has touched it.
// Returns false if a saved street has to stay, since there's no room for it.
//
// Two drafts are at stake: the one in storage, and the one that this tab shows. They differ if the
// tab's last edit couldn't be saved, or if it hasn't yet heard of another tab's.
pub fn switch_to(street: Street) -> ignorable Bool {
  if street == @draft { return true }
  if not set_aside_stored_draft() {
    toasts.show("There's no room to set your street aside, so it was kept.", kind: :warning)
    return false
  }

  set_aside_shown_draft()
  revise(street)
  true
}

// Returns whether it can be brought back even after a reload, or there's none to lose.
fn set_aside_stored_draft() -> Bool {
  code = stored<Text>(draft_key) else return true

  // Without this trial, the shelf would show a street that it had failed to save.
  if Storage.set(:local, "room_test", json.encode(Shelf { codes: [code] })) {
    _ = Storage.set(:local, "room_test", none)
    shelve(code)
  }

  stored<Shelf>(shelf_key) is some(kept) and kept.codes.has(code)
}

// One that was never saved gives way even if there's no room for it, and a reload then loses it.
fn set_aside_shown_draft() {
  if @saved_code.found is some(code) { shelve(code) }
}

// Takes a street to the workshop.
pub fn adopt(street: Street) {
  if switch_to(street) { router.push(address.workshop) }
}

// What a reload would find. A slot's own value includes the changes that it couldn't save.
fn stored<T: Json + Copy + Owned>(key: Str) -> T? {
  json.try_decode<T>(try Storage.get(:local, key))
}

fn shelve(code: Text) {
  @shelf.change(it => if not it.codes.has(code) { it.codes.push(code) })
}

fn revise(next: Street) {
  if next == @draft { return }
  @history.record(@draft)
  @saved_code.set(notation.write(next))
}

pub fn take_back() {
  var street = copy @draft
  if @history.undo(edit street) { @saved_code.set(notation.write(street)) }
}
