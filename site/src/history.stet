// Undo, Redo and resetting the station. Each replaces the records whole, so each asks first if that
// could forget the cold. app.stet has the claims about that.
import extra/undo
import widgets/dialog
import widgets/toasts
import ./open_card
import ./records { Entry }
import ./station { State }
import ./words

// The station after one step of the history, and whether that step reset it.
data Snapshot { state: State, is_reset: Bool }

table Direction | done: Str {
  undo          | "undone"
  redo          | "redone"
}

var steps = undo.History<Snapshot>.new(max_steps: 100)
var is_just_reset = false

// This rises whenever Undo or Redo would come to mean a different step.
var version = 0

pub live can_undo = @steps.can_undo()
pub live can_redo = @steps.can_redo()

fn current() -> Snapshot {
  Snapshot { state: station.state(), is_reset: @is_just_reset }
}

// Makes a change as one step of the history. It returns whether that changed anything.
pub fn change(make_change: pure fn(edit State), is_reset: Bool = false) -> ignorable Bool {
  before = station.change(make_change) else return false
  @steps.record(Snapshot { state: before, is_reset: @is_just_reset })
  @is_just_reset = is_reset
  @version += 1
  open_card.forget_unreadable()
  true
}

// Undo would erase another tab's work, so this is called when one saves.
pub fn clear() {
  @steps.clear()
  @version += 1
}

pub action undo() {
  skip if running

  await go(:undo)
}

pub action redo() {
  skip if running

  await go(:redo)
}

// A sheet covers the page's own Undo button, so a change that's made there brings one along.
pub action offer_undo(message: Text) {
  restart if running

  offered_at = @version
  if await toasts.show_with_button(message, "Undo") and is_latest(offered_at, :undo) { undo() }
}

fn go(direction: Direction) {
  // Another tab may only just have saved, which leaves no step to take.
  station.catch_up()
  asked_at = @version
  is_agreed = match direction {
    :undo => {
      marked = marks_that_undo_takes_off()
      marked.is_empty() or await ask_to_forget(marked)
    }
    :redo => not would_redo_reset() or await ask_to_reset()
  }

  if is_agreed and is_latest(asked_at, direction) { take_step(direction) }
}

// Whether Undo and Redo still mean the steps that they did then. If not, this tells her.
fn is_latest(then: Int, direction: Direction) -> Bool {
  station.catch_up()
  if @version == then { return true }
  toasts.show("That wasn't {direction.done}, since more has changed.", kind: :warning)
  false
}

fn take_step(direction: Direction) {
  next = walk(edit @steps, direction, current()) else return
  station.replace(next.state)
  @is_just_reset = next.is_reset
  @version += 1
  if direction == :redo and next.is_reset { end_warnings() }
}

// Where that step would lead, without taking it.
fn preview(direction: Direction) -> Snapshot? {
  var trial = copy @steps
  walk(edit trial, direction, current())
}

// Goes one step along a history, and returns where that leads. There's none if it has no such step.
fn walk(
  edit along: undo.History<Snapshot>,
  direction: Direction,
  take from: Snapshot,
) -> Snapshot? {
  var reached = from
  has_moved = match direction {
    :undo => along.undo(edit reached)
    :redo => along.redo(edit reached)
  }

  if has_moved { reached } else { none }
}

fn marks_that_undo_takes_off() -> List<Entry> {
  earlier = preview(:undo) else return []
  station.records.marks_missing_from(earlier.state.records)
}

fn would_redo_reset() -> Bool { preview(:redo) is some(later) and later.is_reset }

// Only a move or a find can mark a copy, so a step that did is one or the other. A move leaves the
// same copies lost, but a find takes one off that list, which was therefore longer before it.
fn would_undo_find() -> Bool {
  preview(:undo) is some(earlier) and earlier.state.records.lost.size > station.records.lost.size
}

fn ask_to_forget(marked: [Entry]) -> Bool {
  copies = words.series(marked.map(entry => "#{entry.serial} ({entry.part.label})"))
  is_find = would_undo_find()
  await dialog.confirm(
    if is_find { "Undo a find in the cold?" } else { "Undo a move into the cold?" },
    detail: "That would take the “Stored too cold” mark off {copies}.",
    accept: if is_find { "It was never there" } else { "That move never happened" },
    decline: "Keep the record",
    is_destructive: true,
  )
}

// This returns whether she agreed.
pub fn ask_to_start_over() -> Bool {
  is_agreed = await ask_to_reset()
  if is_agreed { start_over() }
  is_agreed
}

fn ask_to_reset() -> Bool {
  await dialog.confirm(
    "Reset the station?",
    detail: "Every move, trip and record of cold since the opening will be forgotten.",
    accept: "Forget it all",
    decline: "Keep the records",
    is_destructive: true,
  )
}

fn start_over() {
  end_warnings()
  if change(state => state = station.opening(), is_reset: true) {
    offer_undo("The station is back as it began.")
  }
}

fn end_warnings() {
  station.answer_warning()
  open_card.forget_unreadable()
}
