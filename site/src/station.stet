// The station's records and the repair's list, as they're saved in the browser, and the warning for
// when they can't be read. Other files read them here, and change them by way of the history.
import json { Json }
import storage
import ./history
import ./records { Records }
import ./repair { Fault, Repair }
import ./stock

// All that she can change, and so all that Undo can take back.
pub data State { records: Records, repair: Repair }

// The state as it's saved. `warning` is explained below, and only this file sees it.
data Desk { records: Records, repair: Repair, warning: Int = 0 }
Desk is Json

fn Desk.new(take state: State, warning: Int) -> Desk {
  Desk { records: state.records, repair: state.repair, warning }
}

fn Desk.state(self) -> State { State { records: @records, repair: @repair } }

live desk = storage.slot("desk", Desk(opening(), warning: 0), on.outside_change: history.clear())

pub live records = @desk.value.records
pub live repair = @desk.value.repair
pub live spares = @records.spares()

pub fn opening() -> State {
  State { records: stock.opening_records(), repair: Fault.drive_stalls.repair() }
}

pub fn state() -> State { @desk.value.state() }

// Changes the newest saved state. It returns that as it was, or none if it's no different.
pub fn change(make_change: pure fn(edit State)) -> State? {
  catch_up()
  @desk.change(desk => {
    before = desk.state()
    var after = before
    make_change(edit after)
    is_changed = after != before
    desk = Desk(after, desk.warning)
    if is_changed { before } else { none }
  })
}

pub fn replace(take state: State) { @desk.set(Desk(state, @desk.value.warning)) }

// Takes in what another tab has only just saved, so every change begins here.
pub fn catch_up() {
  @desk.read_again()
  if @is_newly_unreadable { save_with_new_warning() }
}

// The warning about unreadable records lasts until she answers it, though the unreadable text is
// saved over at her next change. So the warnings are numbered from 1, and one is owed while the
// latest is above the last that she answered.
//
// The latest is saved in the desk, so that the records which replace the unreadable ones can't be
// saved without it. Her answer has a key of its own, so that giving it isn't a change to the desk,
// which would cost the other tabs their history.
live answered_warning = storage.slot("answered_warning", 0)

pub live is_warning_owed = @is_newly_unreadable or @desk.value.warning > @answered_warning.value

// Whether the saved text is unreadable, and that has no number yet. With storage full, the text is
// still there after the desk has been given one.
live is_newly_unreadable =
  @desk.is_unreadable and not (@desk.has_failed and @desk.value.warning > 0)

// What's shown replaces the unreadable text, which the slot keeps under another key.
fn save_with_new_warning() {
  @answered_warning.read_again()
  answered = @answered_warning.value
  @desk.change(desk => desk.warning = max(desk.warning, answered) + 1)
}

pub fn answer_warning() {
  catch_up()
  @answered_warning.set(@desk.value.warning)
}
