// Undo, Redo and resetting the station. Each replaces the records whole, so each asks first if that
// could forget the cold. app.stet has the claims about that.
import extra/undo
import widgets/dialog
import widgets/toasts
import ./open_card
import ./records { Entry, Records }
import ./station { State }
import ./words

// The station after one step of the history, and whether that step reset it.
data Snapshot { state: State, is_reset: Bool }

var steps = undo.History<Snapshot>.new(max_steps: 100)
var is_just_reset = false

// This rises whenever Undo or Redo would come to mean a different step.
var version = 0

pub live can_undo = @steps.can_undo()
pub live can_redo = @steps.can_redo()

fn current() -> Snapshot {
  Snapshot { state: station.state(), is_reset: @is_just_reset }
}

// Makes a change as one step of the history. It returns whether that changed anything.
pub fn change(make_change: pure fn(edit State), is_reset: Bool = false) -> ignorable Bool {
  before = station.change(make_change) else return false
  @steps.record(Snapshot { state: before, is_reset: @is_just_reset })
  @is_just_reset = is_reset
  @version += 1
  open_card.forget_unreadable()
  true
}

// Undo would erase another tab's work, so this is called when one saves.
pub fn clear() {
  @steps.clear()
  @version += 1
}

fn go_to(snapshot: Snapshot) {
  station.replace(snapshot.state)
  @is_just_reset = snapshot.is_reset
  @version += 1
}

pub action undo() {
  skip if running

  // Another tab may only just have saved, which leaves nothing to undo.
  station.catch_up()
  asked_at = @version
  marked = marks_that_undo_takes_off()
  if marked.is_empty() or await ask_to_forget(marked) {
    if is_latest(asked_at, "undone") { take_back_step() }
  }
}

fn records_after_undo() -> Records {
  var trial = copy @steps, earlier = current()
  trial.undo(edit earlier)
  earlier.state.records
}

fn marks_that_undo_takes_off() -> List<Entry> {
  station.records.marks_missing_from(records_after_undo())
}

fn ask_to_forget(marked: [Entry]) -> Bool {
  copies = words.series(marked.map(entry => "#{entry.serial} ({entry.part.label})"))
  is_find = records_after_undo().lost.size > station.records.lost.size
  await dialog.confirm(
    if is_find { "Undo a find in the cold?" } else { "Undo a move into the cold?" },
    detail: "That would take the “Stored too cold” mark off {copies}.",
    accept: if is_find { "It was never there" } else { "That move never happened" },
    decline: "Keep the record",
    is_destructive: true,
  )
}

// Whether Undo and Redo still mean the steps that they did then. If not, this tells her.
fn is_latest(then: Int, done: Str) -> Bool {
  station.catch_up()
  if @version == then { return true }
  toasts.show("That wasn't {done}, since more has changed.", kind: :warning)
  false
}

fn take_back_step() {
  var shown = current()
  if @steps.undo(edit shown) { go_to(shown) }
}

pub action redo() {
  skip if running

  station.catch_up()
  asked_at = @version
  if not would_redo_reset() or await ask_to_reset() {
    if is_latest(asked_at, "redone") { redo_step() }
  }
}

fn would_redo_reset() -> Bool {
  var trial = copy @steps, later = current()
  trial.redo(edit later) and later.is_reset
}

fn redo_step() {
  var shown = current()
  if not @steps.redo(edit shown) { return }
  go_to(shown)
  if shown.is_reset { end_warnings() }
}

// This returns whether she agreed.
pub fn ask_to_start_over() -> Bool {
  is_agreed = await ask_to_reset()
  if is_agreed { start_over() }
  is_agreed
}

fn ask_to_reset() -> Bool {
  await dialog.confirm(
    "Reset the station?",
    detail: "Every move, trip and record of cold since the opening will be forgotten.",
    accept: "Forget it all",
    decline: "Keep the records",
    is_destructive: true,
  )
}

fn start_over() {
  end_warnings()
  if change(state => state = station.opening(), is_reset: true) {
    offer_undo("The station is back as it began.")
  }
}

fn end_warnings() {
  station.answer_warning()
  open_card.forget_unreadable()
}

// A sheet covers the page's own Undo button, so a change that's made there brings one along.
pub action offer_undo(message: Text) {
  restart if running

  offered_at = @version
  if await toasts.show_with_button(message, "Undo") and is_latest(offered_at, "undone") { undo() }
}
