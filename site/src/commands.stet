// The changes that she can make to the records and the repair's list. Each is one step to undo.
import widgets/toasts
import ./berm { Depth, Place, Stack }
import ./card { Card }
import ./history
import ./logbook
import ./open_card
import ./parts { Part }
import ./plan { Plan }
import ./repair { Repair }
import ./station
import ./words

// This does nothing if the list is full, which the page says beside the search box.
pub fn add_piece(part: Part) {
  history.change(state => state.repair.add_one(part) catch _ {})
}

pub fn remove_piece(part: Part) { history.change(state => state.repair.remove_one(part)) }

pub fn allow_alternative(part: Part, is_allowed: Bool) {
  history.change(state => state.repair.allow_alternative(part, is_allowed))
}

pub fn begin_repair(repair: Repair) { history.change(state => state.repair = copy repair) }

pub fn log_trip(card: Card) {
  if not open_card.is_still(card) { return }
  if not history.change(state => _ = logbook.log_card(edit state.records, card)) { return }
  open_card.close(card)
  toasts.show("Back inside, with {result_of(card)}.")
}

fn result_of(card: Card) -> Text {
  if card.digging is some(digging) {
    return "stack {digging.stack.letter} dug down to {digging.down_to} cm"
  }

  lost = card.not_found().size
  about_lost = if lost == 0 { "" } else { ", and {lost} struck from the records" }
  "{(card.copies.size - lost).with_noun("piece", "pieces")} on the workbench{about_lost}"
}

pub fn wait(minutes: Int) { history.change(state => state.records.pass_time(minutes)) }

// It goes by the newest records, in case she has rested in another tab.
pub fn rest(rest_minutes: Int) {
  history.change(state => state.records.pass_time(state.records.rest_owed(rest_minutes)))
}

pub fn fit(plan: Plan) {
  is_done = history.change(state => {
    if logbook.fit(edit state.records, plan, state.repair.needs) { state.repair = Repair.empty() }
  })

  if is_done {
    toasts.show("The telescope is back in service.", kind: :success)
  }
}

pub fn move_box(box: Size, to: Place) {
  if not history.change(state => state.records.move_box(box, to)) { return }

  pieces = station.spares.count(spare => spare.box == box).with_noun("piece", "pieces")
  history.offer_undo(
    "“{station.records.boxes[box].label}” is now {words.in_place(to)}, with {pieces}."
  )
}

pub fn mark_seen(serial: Int) { history.change(state => state.records.mark_seen(serial)) }

pub fn lose(serial: Int) {
  if history.change(state => state.records.lose([serial])) {
    history.offer_undo("#{serial} was struck from the records.")
  }
}

// This does nothing if another tab has only just recorded the find.
pub fn find(serial: Int, box: Size) {
  if not history.change(state => state.records.find(serial, box)) { return }

  home = station.records.boxes[box]
  toasts.show("#{serial} is back in stock: “{home.label}”, {words.in_place(home.place)}.")
}

pub fn set_drift(stack: Stack, depth: Depth) {
  history.change(state => state.records.set_drift(stack, depth))
}
