import random
import test_tabs { BrowserTab, css, open_tab }
import ./helpers {
  clock, frozen_kit, in_box, mark_missing, move, move_in_open_sheet, open_with,
  open_with_kit_frozen, open_with_reset_undone, press_reset, question, reset, saved_text,
  scheduled_head_out, toast_undo, toolbar_undo,
}
import ./station { saved_state }

with test_tabs

const keep = "Keep the record"
const forget = "That move never happened"

test "Undo names the copies that would lose their mark, and only a yes takes it off" {
  tab = open_with_kit_frozen()
  tab.click(toolbar_undo)
  expect question(tab) == [
    "That would take the “Stored too cold” mark off #131 (Cold head valve motor) and #132 (O-ring set, silicone).",
  ]
  expect tab.is_focused(keep)
  tab.click(keep)
  expect in_box(tab, "Look in crate A3", "Cold head kit", ".verdict") == frozen_kit

  tab.click(toolbar_undo)
  tab.click(forget)
  expect in_box(tab, "Look in crate C1", "Cold head kit", ".verdict")
    == List.filled(3, "Dependable")

  tab.click("Redo")
  expect question(tab).is_empty()
  expect in_box(tab, "Look in crate A3", "Cold head kit", ".verdict") == frozen_kit
}

test "a toast's Undo asks too, and Escape keeps the record and the sheet" {
  tab = open_tab("/")
  tab.click("Look in crate C1")
  move_in_open_sheet(tab, "Cold head kit", "Crate A3, −70 °C")
  moved = tab.stored(:local, "desk")
  tab.click(toast_undo)
  expect tab.is_focused(keep)
  tab.press("escape")
  expect question(tab).is_empty() and tab.stored(:local, "desk") == moved

  tab.click("Close")
  tab.click(toolbar_undo)
  tab.click(forget)
  expect in_box(tab, "Look in crate C1", "Cold head kit", ".verdict")
    == List.filled(3, "Dependable")
}

test "pressing the toast's Undo during the question doesn't answer it, or undo a second step" {
  tab = open_tab("/")
  tab.click("Timing lost")
  before = tab.stored(:local, "desk")
  move(tab, "Cold head kit", "Look in crate C1", "Crate A3, −70 °C")
  moved = tab.stored(:local, "desk")
  tab.click(toolbar_undo)
  tab.click(toast_undo)
  expect tab.stored(:local, "desk") == moved
  tab.click(forget)
  expect question(tab).is_empty() and tab.stored(:local, "desk") == before
}

test "nothing is undone if another tab changes the records during the question" {
  (first, second) = (open_with_kit_frozen(), open_tab("/"))
  first.click(toolbar_undo)
  move(second, "Amplifiers", "Look in crate C2", "Crate A3, −70 °C")
  latest = second.stored(:local, "desk")
  first.click(forget)
  expect first.stored(:local, "desk") == latest
  expect first.is_visible("That wasn't undone, since more has changed.")
}

test "an Undo that takes no mark off doesn't ask" {
  tab = open_tab("/")
  move(tab, "Desk drawer", "Look indoors", "Crate A3, −70 °C")
  tab.click(toolbar_undo)
  expect in_box(tab, "Look indoors", "Desk drawer", ".verdict") == ["Dependable", "Dependable"]

  move(tab, "Summer leftovers", "Look in crate A3", "Indoors")
  tab.click(toolbar_undo)
  expect in_box(tab, "Look in crate A3", "Summer leftovers", ".verdict")
    == List.filled(4, "Stored too cold")
}

test "undoing a fitting doesn't ask, and leaves the parts inside and warm" {
  tab = open_tab("/")
  for step in ["Drive stalls", scheduled_head_out, "Log the trip", "Wait", "Fit the parts"] {
    tab.click(step)
  }

  tab.click(toolbar_undo)
  expect question(tab).is_empty() and clock(tab) == "Day 129, 12:16"
  expect tab.texts(css(".inside :is(.when, .serial)"))
    == ["Already inside", "#121", "#122", "#125", "#126", "#127"]

  tab.click("Redo")
  tab.click("All stock")
  expect tab.has_text(css(".stock"), "1–25 of 78")
}

test "resetting the station asks first, even when there's nothing to forget" {
  tab = open_tab("/")
  press_reset(tab)
  expect question(tab)
    == ["Every move, trip and record of cold since the opening will be forgotten."]
  tab.press("escape")
  tab.click("Close")

  move(tab, "Amplifiers", "Look in crate C2", "Crate A3, −70 °C")
  press_reset(tab)
  expect tab.is_focused("Keep the records")
  tab.click("Keep the records")
  tab.click("Close")
  expect in_box(tab, "Look in crate A3", "Amplifiers", ".verdict")
    == List.filled(2, "Stored too cold")

  reset(tab, "Forget it all")
  expect saved_state(tab) == station.opening()
  expect in_box(tab, "Look in crate C2", "Amplifiers", ".verdict") == ["Dependable", "Dependable"]
}

test "resetting the station can be undone" {
  tab = open_tab("/")
  tab.click("Head out on trip 1")
  tab.click("Log the trip")
  reset(tab, "Forget it all")
  expect clock(tab) == "Day 129, 09:00"
  tab.click(toast_undo)
  expect clock(tab) == "Day 129, 09:40"
}

test "an Undo whose question has waited behind a reset's doesn't take back the reset" {
  tab = open_with_kit_frozen()
  press_reset(tab)
  tab.click(toast_undo)
  tab.click("Forget it all")
  tab.click(forget)
  expect saved_state(tab) == station.opening()
  expect tab.is_visible("That wasn't undone, since more has changed.")
}

// The serials of the copies that had the mark, and are now shown without it.
fn unmarked(before: State, after: State) -> List<Int> {
  marked = before.records.spares().filter(spare => spare.verdict() == :too_cold)
  sound = after.records.spares().filter(spare => spare.verdict() != :too_cold)
  marked.map(spare => spare.serial).filter(serial => sound.any(spare => spare.serial == serial))
}

type Press = move | lose | undo | redo

// Each of these is too cold for more of what's in "Cold head kit" and "Amplifiers" than the last.
const crates: List<(Text, Text)> = [("A1", "−20"), ("B2", "−55"), ("A3", "−70")]

test "whatever she presses, she's asked just when a mark would come off, and about just those" {
  set_time_limit(120s)
  var draws = random.new(u64(each(1..=6))), questions = 0
  tab = open_with_kit_frozen()

  // At the end she undoes all that's left.
  kinds = [Press.move, :move, :lose, :undo, :undo, :redo]
  presses = List.filled_by(12, _ => kinds[draws.below(kinds.size)]) + List.filled(13, Press.undo)
  for press in presses {
    before = saved_state(tab)
    box = [13, 15][draws.below(2)]
    :crate(home) = before.records.boxes[box].place else panic("it's never brought in")
    var named = List<Int>()
    match press {
      :move => {
        (to, low) = crates[draws.below(3)]
        if to == home.label() { continue }
        label = before.records.boxes[box].label
        move(tab, label, "Look in crate {home.label()}", "Crate {to}, {low} °C")
      }
      :lose => {
        entry = before.records.entries.first_where(entry => entry.box == box) else continue
        mark_missing(tab, entry.serial, "Look in crate {home.label()}")
      }
      :redo => if tab.is_enabled("Redo") { tab.click("Redo") }
      :undo => {
        if tab.is_disabled(toolbar_undo) { continue }
        tab.click(toolbar_undo)
        if question(tab) is [asked] {
          named = asked.words().list().filter_map(word => word.strip_prefix("#")?.to_int())
          expect not named.is_empty() and saved_state(tab) == before
          tab.click(forget)
          questions += 1
        }
      }
    }

    expect unmarked(before, saved_state(tab)) == named
  }

  expect questions > 0 and saved_state(tab) == station.opening()
}

test "Escape at a question that's over the trip card leaves the card open" {
  tab = open_with_kit_frozen()
  tab.click("Head out on trip 1")
  tab.click(toast_undo)
  expect tab.is_focused(keep)
  tab.press("escape")
  tab.reload()
  expect tab.texts(css(".checklist h2")) == ["Trip card: 40 min outside"]
}

const frozen_box: List<Text> = List.filled(3, "Stored too cold")

test "redoing a reset asks what resetting asks, and only a yes redoes it" {
  set_time_limit(120s)
  tab = open_with_reset_undone()
  for is_escaped in [false, true] {
    tab.click("Redo")
    expect tab.texts(css("[role=alertdialog] :is(h2, p)")) == [
      "Reset the station?",
      "Every move, trip and record of cold since the opening will be forgotten.",
    ]
    if is_escaped { tab.press("escape") } else { tab.click("Keep the records") }
    expect in_box(tab, "Look in crate A3", "Do not freeze", ".verdict") == frozen_box
  }

  tab.click("Redo")
  tab.click("Forget it all")

  // The battery is rated to −15 °C, so it has its mark from the opening.
  expect in_box(tab, "Look in crate A1", "Do not freeze", ".verdict")
    == ["Stored too cold", "Dependable", "Dependable"]
  tab.click(toolbar_undo)
  expect in_box(tab, "Look in crate A3", "Do not freeze", ".verdict") == frozen_box
}

test "nothing is redone if another tab changes the records during the question" {
  (first, second) = (open_with_reset_undone(), open_tab("/"))
  first.click("Redo")
  second.click("Timing lost")
  latest = second.stored(:local, "desk")
  first.click("Forget it all")
  expect first.stored(:local, "desk") == latest
  expect first.is_visible("That wasn't redone, since more has changed.")
}

test "redoing a trip doesn't ask, and nor does a step that happens to lead to the opening station" {
  tab = open_tab("/")
  for step in ["Timing lost", "Drive stalls", "Head out on trip 1", "Log the trip"] {
    tab.click(step)
  }

  for step in ["Undo", "Undo", "Redo", "Redo"] { tab.click(step) }
  expect question(tab).is_empty() and clock(tab) == "Day 129, 09:40"
}

type Edit = freeze | change_list | reset | undo | redo

// The model has whether each step that can be undone or redone was a reset.
test "whatever she presses, Redo asks just for a reset, and never takes a mark off without a yes" {
  set_time_limit(120s)
  var draws = random.new(u64(each(1..=4))), questions = 0
  var done = List<Bool>(), undone = List<Bool>()
  tab = open_tab("/")

  // At the end she undoes some steps and redoes them.
  kinds = Edit.all[..] + [Edit.undo, :redo]
  edits = [Edit.freeze, :reset][..]
    + List.filled_by(10, _ => kinds[draws.below(kinds.size)])
    + List.filled(6, Edit.undo)
    + List.filled(8, Edit.redo)
  for kind in edits {
    before = saved_state(tab)
    match kind {
      :freeze => if before.records.boxes[15].place == :crate(:c2) {
        move(tab, "Amplifiers", "Look in crate C2", "Crate A3, −70 °C")
      }
      :change_list => tab.click(["Drive stalls", "Timing lost"][draws.below(2)])
      :reset => reset(tab, "Forget it all")
      :undo => {
        undone.push(done.pop() else continue)
        tab.click(toolbar_undo)
        if not question(tab).is_empty() { tab.click(forget) }
        continue
      }
      :redo => {
        is_reset = copy undone.last() else continue
        tab.click("Redo")
        expect unmarked(before, saved_state(tab)).is_empty()
        expect question(tab).is_empty() == not is_reset
        is_agreed = not is_reset or draws.below(3) > 0
        if is_reset {
          tab.click(if is_agreed { "Forget it all" } else { "Keep the records" })
          expect saved_state(tab) == if is_agreed { station.opening() } else { before }
          questions += 1
        }

        if is_agreed { done.push(undone.pop() else panic("it has a last step")) }
        continue
      }
    }

    if saved_state(tab) != before {
      done.push(kind == :reset)
      undone.clear()
    }
  }

  expect questions > 0
}

test "a toast undoes its own change, and no other" {
  tab = open_tab("/")
  tab.click("Look in crate B3")
  tab.click("#125 isn't there")
  expect tab.count(css(".place .part")) == 2
  tab.click(toast_undo)
  expect tab.count(css(".place .part")) == 3

  tab.click("#125 isn't there")
  tab.click("Saw #126 today")
  tab.click(toast_undo)
  expect tab.is_visible("That wasn't undone, since more has changed.")
  expect tab.texts(css(".place .seen")) == ["Seen today", "Seen 71 days ago"]
}

test "a toast doesn't undo a later change that put things back as they were" {
  tab = open_tab("/")
  tab.click("Look in crate B3")
  tab.click("#125 isn't there")
  for depth in ["340", "200"] {
    tab.type("Snow at stack B, in cm", depth)
    tab.press("enter")
  }

  tab.click(toast_undo)
  expect tab.value("Snow at stack B, in cm") == "200"
  expect tab.is_visible("That wasn't undone, since more has changed.")
}

type Meanwhile = tick | undo | redo | other_tab

fn happen(event: Meanwhile, tab: BrowserTab) {
  match event {
    :tick => tab.click("or Helium hose, 6 m")
    :undo => if tab.is_enabled(toolbar_undo) { tab.click(toolbar_undo) }
    :redo => if tab.is_enabled("Redo") { tab.click("Redo") }
    :other_tab => {
      saved = saved_text(tab, "desk")
      for text in [saved.replace(`"now":186300`, `"now":186301`), saved] {
        tab.store(:local, "desk", text)
      }
    }
  }
}

test "a toast's Undo takes back its own change if nothing has happened since, and else nothing" {
  set_time_limit(120s)
  tab = open_with(["CR-203"])
  before = tab.stored(:local, "desk")
  mark_missing(tab, 125, "Look in crate B3")

  var latest = tab.stored(:local, "desk"), is_overtaken = false
  for _ in 0..2 {
    event = each(Meanwhile.all)
    happen(event, tab)
    if event == :other_tab or tab.stored(:local, "desk") != latest { is_overtaken = true }
    latest = tab.stored(:local, "desk")
  }

  tab.click(toast_undo)
  expect tab.stored(:local, "desk") == if is_overtaken { latest } else { before }
  expect tab.is_visible("That wasn't undone, since more has changed.") == is_overtaken
}
