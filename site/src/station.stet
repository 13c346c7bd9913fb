// The page's state, which is saved in the browser.
import json { Json }
import storage
import extra/undo
import widgets/dialog
import widgets/toasts
import ./open_card
import ./records { Entry, Records }
import ./repair { Fault, Repair }
import ./stock
import ./words

// Undo can take back the records and the repair. If they began in place of some that couldn't be
// read, `warning` numbers the warning about that, from 1. It's here so that they can't be saved
// without it.
pub data Desk { records: Records, repair: Repair, warning: Int = 0 }
Desk is Json

// The desk after one step of the history, and whether that step reset the station.
data Snapshot { desk: Desk, is_reset: Bool }

// Undo would erase another tab's work, so the history is dropped when one saves.
live desk = storage.slot("desk", opening_desk(), on.outside_change: forget_history())
var history = undo.History<Snapshot>.new(max_steps: 100)
var is_just_reset = false
live snapshot = Snapshot { desk: @desk.value, is_reset: @is_just_reset }

// This rises whenever Undo or Redo would come to mean a different step.
var history_version = 0

// Her answer is saved apart from the desk, so that Undo never takes it back, and it leaves the
// other tabs their history.
live answered_warning = storage.slot("answered_warning", 0)

// With storage full, the saved text is still unreadable after the desk has been given its warning.
live is_newly_unreadable =
  @desk.is_unreadable and not (@desk.has_failed and @desk.value.warning > 0)

pub live records = @desk.value.records
pub live repair = @desk.value.repair
pub live spares = @records.spares()
pub live is_warning_owed = @is_newly_unreadable or @desk.value.warning > @answered_warning.value
pub live can_undo = @history.can_undo()
pub live can_redo = @history.can_redo()

fn opening_desk() -> Desk {
  Desk { records: stock.opening_records(), repair: Fault.drive_stalls.repair() }
}

// Takes in what another tab has only just saved. If that can't be read, what's shown replaces it
// under a new warning, and the slot keeps the old text. Every change to the desk begins here.
fn catch_up() {
  @desk.read_again()
  if not @is_newly_unreadable { return }

  @answered_warning.read_again()
  answered = @answered_warning.value
  @desk.change(desk => desk.warning = max(desk.warning, answered) + 1)
}

pub fn answer_warning() {
  catch_up()
  @answered_warning.set(@desk.value.warning)
}

// Makes a change as one step of the history. It returns whether that changed anything.
pub fn change(make_change: pure fn(edit Desk), is_reset: Bool = false) -> ignorable Bool {
  catch_up()
  before = @desk.change(desk => {
    was = copy desk
    make_change(edit desk)
    was
  })

  if before == @desk.value { return false }
  @history.record(Snapshot { desk: before, is_reset: @is_just_reset })
  @is_just_reset = is_reset
  @history_version += 1
  open_card.forget_unreadable()
  true
}

fn forget_history() {
  @history.clear()
  @history_version += 1
}

fn go_to(snapshot: Snapshot) {
  @desk.set(Desk { ..snapshot.desk, warning: @desk.value.warning })
  @is_just_reset = snapshot.is_reset
  @history_version += 1
}

pub action undo() {
  skip if running

  // Another tab may only just have saved, which leaves nothing to undo.
  catch_up()
  version = @history_version
  marked = marks_that_undo_takes_off()
  if marked.is_empty() or await ask_to_forget(marked) {
    if is_latest(version, "undone") { take_back_step() }
  }
}

fn records_after_undo() -> Records {
  var steps = copy @history, earlier = copy @snapshot
  steps.undo(edit earlier)
  earlier.desk.records
}

fn marks_that_undo_takes_off() -> List<Entry> { @records.marks_missing_from(records_after_undo()) }

fn ask_to_forget(marked: [Entry]) -> Bool {
  copies = words.series(marked.map(entry => "#{entry.serial} ({entry.part.label})"))
  is_find = records_after_undo().lost.size > @records.lost.size
  await dialog.confirm(
    if is_find { "Undo a find in the cold?" } else { "Undo a move into the cold?" },
    detail: "That would take the “Stored too cold” mark off {copies}.",
    accept: if is_find { "It was never there" } else { "That move never happened" },
    decline: "Keep the record",
    is_destructive: true,
  )
}

// Whether Undo and Redo still mean the steps that they did then. If not, this tells her.
fn is_latest(version: Int, done: Str) -> Bool {
  catch_up()
  if @history_version == version { return true }
  toasts.show("That wasn't {done}, since more has changed.", kind: :warning)
  false
}

fn take_back_step() {
  var shown = copy @snapshot
  if @history.undo(edit shown) { go_to(shown) }
}

pub action redo() {
  skip if running

  catch_up()
  version = @history_version
  if not would_redo_reset() or await ask_to_reset() {
    if is_latest(version, "redone") { redo_step() }
  }
}

fn would_redo_reset() -> Bool {
  var steps = copy @history, later = copy @snapshot
  steps.redo(edit later) and later.is_reset
}

fn redo_step() {
  var shown = copy @snapshot
  if not @history.redo(edit shown) { return }
  go_to(shown)
  if shown.is_reset { end_warnings() }
}

// This returns whether she agreed.
pub fn ask_to_start_over() -> Bool {
  is_agreed = await ask_to_reset()
  if is_agreed { start_over() }
  is_agreed
}

fn ask_to_reset() -> Bool {
  await dialog.confirm(
    "Reset the station?",
    detail: "Every move, trip and record of cold since the opening will be forgotten.",
    accept: "Forget it all",
    decline: "Keep the records",
    is_destructive: true,
  )
}

fn start_over() {
  end_warnings()
  if change(desk => desk = Desk { ..opening_desk(), warning: desk.warning }, is_reset: true) {
    offer_undo("The station is back as it began.")
  }
}

fn end_warnings() {
  answer_warning()
  open_card.forget_unreadable()
}

// A sheet covers the page's own Undo button, so a change that's made there brings one along.
pub action offer_undo(message: Text) {
  restart if running

  offered_at = @history_version
  if await toasts.show_with_button(message, "Undo") and is_latest(offered_at, "undone") { undo() }
}
