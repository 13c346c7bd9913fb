import random
import test_tabs { BrowserTab, css, open_tab }
import ./helpers {
  clock, in_box, mark_missing, move, move_in_open_sheet, press_reset, question, record_find, reset,
  saved_text, scheduled_head_out, toast_undo, toolbar_undo, unticked,
}

with test_tabs

const keep = "Keep the record"
const forget = "That move never happened"

fn open_with_kit_frozen() -> BrowserTab {
  tab = open_tab("/")
  move(tab, "Cold head kit", "Look in crate C1", "Crate A3, −70 °C")
  tab
}

const frozen_kit: List<Text> = ["Stored too cold", "Stored too cold", "Dependable"]

test "Undo names the copies that would lose their mark, and only a yes takes it off" {
  tab = open_with_kit_frozen()
  tab.click(toolbar_undo)
  expect question(tab) == [
    "That would take the “Stored too cold” mark off #131 (Cold head valve motor) and #132 (O-ring set, silicone).",
  ]
  expect tab.is_focused(keep)
  tab.click(keep)
  expect in_box(tab, "Look in crate A3", "Cold head kit", ".verdict") == frozen_kit

  tab.click(toolbar_undo)
  tab.click(forget)
  expect in_box(tab, "Look in crate C1", "Cold head kit", ".verdict")
    == List.filled(3, "Dependable")

  tab.click("Redo")
  expect question(tab).is_empty()
  expect in_box(tab, "Look in crate A3", "Cold head kit", ".verdict") == frozen_kit
}

test "a toast's Undo asks too, and Escape keeps the record and the sheet" {
  tab = open_tab("/")
  tab.click("Look in crate C1")
  move_in_open_sheet(tab, "Cold head kit", "Crate A3, −70 °C")
  moved = tab.stored(:local, "desk")
  tab.click(toast_undo)
  expect tab.is_focused(keep)
  tab.press("escape")
  expect question(tab).is_empty() and tab.stored(:local, "desk") == moved

  tab.click("Close")
  tab.click(toolbar_undo)
  tab.click(forget)
  expect in_box(tab, "Look in crate C1", "Cold head kit", ".verdict")
    == List.filled(3, "Dependable")
}

test "pressing the toast's Undo during the question doesn't answer it, or undo a second step" {
  tab = open_tab("/")
  tab.click("Timing lost")
  before = tab.stored(:local, "desk")
  move(tab, "Cold head kit", "Look in crate C1", "Crate A3, −70 °C")
  moved = tab.stored(:local, "desk")
  tab.click(toolbar_undo)
  tab.click(toast_undo)
  expect tab.stored(:local, "desk") == moved
  tab.click(forget)
  expect question(tab).is_empty() and tab.stored(:local, "desk") == before
}

test "nothing is undone if another tab changes the records during the question" {
  (first, second) = (open_with_kit_frozen(), open_tab("/"))
  first.click(toolbar_undo)
  move(second, "Amplifiers", "Look in crate C2", "Crate A3, −70 °C")
  latest = second.stored(:local, "desk")
  first.click(forget)
  expect first.stored(:local, "desk") == latest
  expect first.is_visible("That wasn't undone, since more has changed.")
}

test "an Undo that takes no mark off doesn't ask" {
  tab = open_tab("/")
  move(tab, "Desk drawer", "Look indoors", "Crate A3, −70 °C")
  tab.click(toolbar_undo)
  expect in_box(tab, "Look indoors", "Desk drawer", ".verdict") == ["Dependable", "Dependable"]

  move(tab, "Summer leftovers", "Look in crate A3", "Indoors")
  tab.click(toolbar_undo)
  expect in_box(tab, "Look in crate A3", "Summer leftovers", ".verdict")
    == List.filled(4, "Stored too cold")
}

test "undoing a fitting doesn't ask, and leaves the parts inside and warm" {
  tab = open_tab("/")
  for step in ["Drive stalls", scheduled_head_out, "Log the trip", "Wait", "Fit the parts"] {
    tab.click(step)
  }

  tab.click(toolbar_undo)
  expect question(tab).is_empty() and clock(tab) == "Day 129, 12:16"
  expect tab.texts(css(".inside :is(.when, .serial)"))
    == ["Already inside", "#121", "#122", "#125", "#126", "#127"]

  tab.click("Redo")
  tab.click("All stock")
  expect tab.has_text(css(".stock"), "1–25 of 78")
}

test "resetting the station asks first, even when there's nothing to forget" {
  tab = open_tab("/")
  press_reset(tab)
  expect question(tab)
    == ["Every move, trip and record of cold since the opening will be forgotten."]
  tab.press("escape")
  tab.click("Close")

  move(tab, "Amplifiers", "Look in crate C2", "Crate A3, −70 °C")
  press_reset(tab)
  expect tab.is_focused("Keep the records")
  tab.click("Keep the records")
  tab.click("Close")
  expect in_box(tab, "Look in crate A3", "Amplifiers", ".verdict")
    == List.filled(2, "Stored too cold")

  reset(tab, "Forget it all")
  expect saved_desk(tab) == opening_desk()
  expect in_box(tab, "Look in crate C2", "Amplifiers", ".verdict") == ["Dependable", "Dependable"]
}

test "resetting the station can be undone" {
  tab = open_tab("/")
  tab.click("Head out on trip 1")
  tab.click("Log the trip")
  reset(tab, "Forget it all")
  expect clock(tab) == "Day 129, 09:00"
  tab.click(toast_undo)
  expect clock(tab) == "Day 129, 09:40"
}

test "an Undo whose question has waited behind a reset's doesn't take back the reset" {
  tab = open_with_kit_frozen()
  press_reset(tab)
  tab.click(toast_undo)
  tab.click("Forget it all")
  tab.click(forget)
  expect saved_desk(tab) == opening_desk()
  expect tab.is_visible("That wasn't undone, since more has changed.")
}

fn saved_desk(tab: BrowserTab) -> Desk {
  saved = tab.stored(:local, "desk") else return opening_desk()
  json.try_decode<Desk>(saved) else panic("the desk can't be read")
}

// The serials of the copies that had the mark, and are now shown without it.
fn unmarked(before: Desk, after: Desk) -> List<Int> {
  marked = before.records.spares().filter(spare => spare.verdict() == :too_cold)
  sound = after.records.spares().filter(spare => spare.verdict() != :too_cold)
  marked.map(spare => spare.serial).filter(serial => sound.any(spare => spare.serial == serial))
}

type Press = move | strike | undo | redo

// Each of these is too cold for more of what's in "Cold head kit" and "Amplifiers" than the last.
const crates: List<(Text, Text)> = [("A1", "−20"), ("B2", "−55"), ("A3", "−70")]

test "whatever she presses, she's asked just when a mark would come off, and about just those" {
  set_time_limit(120s)
  var draws = random.new(u64(each(1..=6))), questions = 0
  tab = open_with_kit_frozen()

  // At the end she undoes all that's left.
  kinds = [Press.move, :move, :strike, :undo, :undo, :redo]
  presses = List.filled_by(12, _ => kinds[draws.below(kinds.size)]) + List.filled(13, Press.undo)
  for press in presses {
    before = saved_desk(tab)
    box = [13, 15][draws.below(2)]
    :crate(home) = before.records.boxes[box].place else panic("it's never brought in")
    var named = List<Int>()
    match press {
      :move => {
        (to, low) = crates[draws.below(3)]
        if to == home.label() { continue }
        label = before.records.boxes[box].label
        move(tab, label, "Look in crate {home.label()}", "Crate {to}, {low} °C")
      }
      :strike => {
        entry = before.records.entries.first_where(entry => entry.box == box) else continue
        mark_missing(tab, entry.serial, "Look in crate {home.label()}")
      }
      :redo => if tab.is_enabled("Redo") { tab.click("Redo") }
      :undo => {
        if tab.is_disabled(toolbar_undo) { continue }
        tab.click(toolbar_undo)
        if question(tab) is [asked] {
          named = asked.words().list().filter_map(word => word.strip_prefix("#")?.to_int())
          expect not named.is_empty() and saved_desk(tab) == before
          tab.click(forget)
          questions += 1
        }
      }
    }

    expect unmarked(before, saved_desk(tab)) == named
  }

  expect questions > 0 and saved_desk(tab) == opening_desk()
}

test "Escape at a question that's over the trip card leaves the card open" {
  tab = open_with_kit_frozen()
  tab.click("Head out on trip 1")
  tab.click(toast_undo)
  expect tab.is_focused(keep)
  tab.press("escape")
  tab.reload()
  expect tab.texts(css(".checklist h2")) == ["Trip card: 40 min outside"]
}

fn open_with_reset_undone() -> BrowserTab {
  tab = open_tab("/")
  move(tab, "Do not freeze", "Look in crate A1", "Crate A3, −70 °C")
  reset(tab, "Forget it all")
  tab.click(toolbar_undo)
  tab
}

const frozen_box: List<Text> = List.filled(3, "Stored too cold")

test "redoing a reset asks what resetting asks, and only a yes redoes it" {
  set_time_limit(120s)
  tab = open_with_reset_undone()
  for is_escaped in [false, true] {
    tab.click("Redo")
    expect tab.texts(css("[role=alertdialog] :is(h2, p)")) == [
      "Reset the station?",
      "Every move, trip and record of cold since the opening will be forgotten.",
    ]
    if is_escaped { tab.press("escape") } else { tab.click("Keep the records") }
    expect in_box(tab, "Look in crate A3", "Do not freeze", ".verdict") == frozen_box
  }

  tab.click("Redo")
  tab.click("Forget it all")

  // The battery is rated to −15 °C, so it has its mark from the opening.
  expect in_box(tab, "Look in crate A1", "Do not freeze", ".verdict")
    == ["Stored too cold", "Dependable", "Dependable"]
  tab.click(toolbar_undo)
  expect in_box(tab, "Look in crate A3", "Do not freeze", ".verdict") == frozen_box
}

test "nothing is redone if another tab changes the records during the question" {
  (first, second) = (open_with_reset_undone(), open_tab("/"))
  first.click("Redo")
  second.click("Timing lost")
  latest = second.stored(:local, "desk")
  first.click("Forget it all")
  expect first.stored(:local, "desk") == latest
  expect first.is_visible("That wasn't redone, since more has changed.")
}

test "redoing a trip doesn't ask, and nor does a step that happens to lead to the opening station" {
  tab = open_tab("/")
  for step in ["Timing lost", "Drive stalls", "Head out on trip 1", "Log the trip"] {
    tab.click(step)
  }

  for step in ["Undo", "Undo", "Redo", "Redo"] { tab.click(step) }
  expect question(tab).is_empty() and clock(tab) == "Day 129, 09:40"
}

type Edit = freeze | change_list | reset | undo | redo

// The model has whether each step that can be undone or redone was a reset.
test "whatever she presses, Redo asks just for a reset, and never takes a mark off without a yes" {
  set_time_limit(120s)
  var draws = random.new(u64(each(1..=4))), questions = 0
  var done = List<Bool>(), undone = List<Bool>()
  tab = open_tab("/")

  // At the end she undoes some steps and redoes them.
  kinds = Edit.all[..] + [Edit.undo, :redo]
  edits = [Edit.freeze, :reset][..]
    + List.filled_by(10, _ => kinds[draws.below(kinds.size)])
    + List.filled(6, Edit.undo)
    + List.filled(8, Edit.redo)
  for kind in edits {
    before = saved_desk(tab)
    match kind {
      :freeze => if before.records.boxes[15].place == :crate(:c2) {
        move(tab, "Amplifiers", "Look in crate C2", "Crate A3, −70 °C")
      }
      :change_list => tab.click(["Drive stalls", "Timing lost"][draws.below(2)])
      :reset => reset(tab, "Forget it all")
      :undo => {
        undone.push(done.pop() else continue)
        tab.click(toolbar_undo)
        if not question(tab).is_empty() { tab.click(forget) }
        continue
      }
      :redo => {
        is_reset = copy undone.last() else continue
        tab.click("Redo")
        expect unmarked(before, saved_desk(tab)).is_empty()
        expect question(tab).is_empty() == not is_reset
        is_agreed = not is_reset or draws.below(3) > 0
        if is_reset {
          tab.click(if is_agreed { "Forget it all" } else { "Keep the records" })
          expect saved_desk(tab) == if is_agreed { opening_desk() } else { before }
          questions += 1
        }

        if is_agreed { done.push(undone.pop() else panic("it has a last step")) }
        continue
      }
    }

    if saved_desk(tab) != before {
      done.push(kind == :reset)
      undone.clear()
    }
  }

  expect questions > 0
}

test "records that can't be read give way to the opening stock" {
  tab = open_tab("/")
  tab.store(:local, "desk", `{"records":{"now":5,"drifts":{},"boxes":[],"entries":[]},"repair":{}}`)
  tab.store(:local, "terms", `{"limit_minutes":0}`)
  tab.reload()
  expect tab.texts(css(".selected .outside")) == ["40 min outside, 10 to spare"]
}

test "saved records in which two copies share a serial give way too" {
  tab = open_tab("/")
  tab.click("Head out on trip 1")
  tab.click("Log the trip")
  saved = saved_text(tab, "desk")
  for (serial, time) in [(999, "Day 129, 09:40"), (101, "Day 129, 09:00")] {
    tab.store(:local, "desk", saved.replace(`"serial":102`, "\"serial\":{serial}"))
    tab.reload()
    expect clock(tab) == time
  }
}

test "the page says so when it has set her records aside, and keeps their text" {
  tab = open_tab("/")
  tab.click("Look in crate A1")
  move_in_open_sheet(tab, "Cabin controls", "Crate B2, −55 °C")
  damaged = saved_text(tab, "desk").first_bytes(1000)
  tab.store(:local, "desk", damaged)
  tab.reload()
  expect tab.texts(css("main .alert p")) == [
    "Your saved records couldn't be read, so this is the opening stock. It doesn't know what you've moved, used or let freeze.",
  ]

  tab.click("Timing lost")
  expect tab.stored(:local, "desk.unread") == damaged
}

test "whatever was saved is either read back or said to be unreadable, on each screen" {
  (key, name) = each(("desk", "records"), ("terms", "limit"))
  tab = open_tab("/")
  tab.click("Clear list")
  tab.type("Minutes outside", "25")
  saved = saved_text(tab, key)
  out_of_range = saved.replace(":25", ":-25").replace(`"coldest":-70`, `"coldest":0`)

  for text in [saved.first_bytes(9), "[]", out_of_range, saved] {
    tab.store(:local, key, text)
    for screen in ["All stock", "Plan a trip"] {
      tab.click(screen)
      expect tab.texts(css("main .alert")).map(alert => alert.starts_with("Your saved {name}"))
        == if text == saved { [] } else { [true] }
    }
  }
}

fn cut_short(tab: BrowserTab, key: Str) -> ignorable Text {
  damaged = saved_text(tab, key).first_bytes(40)
  tab.store(:local, key, damaged)
  damaged
}

fn is_warned(tab: BrowserTab) -> Bool {
  tab.has_text(css("main"), "Your saved records couldn't be read")
}

test "the warning about unreadable records stays in every tab, until she says she understands" {
  set_time_limit(120s)
  first = open_with_kit_frozen()
  damaged = cut_short(first, "desk")
  first.reload()
  for step in ["Timing lost", "Undo", "Head out on trip 1", "Log the trip"] {
    first.click(step)
    expect is_warned(first)
  }

  first.reload()
  second = open_tab("/")
  expect is_warned(first) and is_warned(second)

  second.click("I understand")
  expect not is_warned(first) and not is_warned(second)
  first.reload()
  expect not is_warned(first) and clock(first) == "Day 129, 09:40"
  expect first.stored(:local, "desk.unread") == damaged
}

test "agreeing to a reset ends the warnings about the records and the card, and declining doesn't" {
  tab = open_with_kit_frozen()
  tab.click("Head out on trip 1")
  damaged = cut_short(tab, "desk")
  cut_short(tab, "card")
  tab.reload()
  reset(tab, "Keep the records")
  expect tab.count(css("main .alert")) == 2

  reset(tab, "Forget it all")
  expect tab.count(css("main .alert")) == 0
  tab.reload()
  expect tab.count(css("main .alert")) == 0 and tab.stored(:local, "desk.unread") == damaged
}

test "agreeing to redo a reset ends them too" {
  tab = open_with_reset_undone()
  for key in ["desk", "card"] { tab.store(:local, key, "[]") }
  for (answer, warnings) in [("Keep the records", 2), ("Forget it all", 0)] {
    tab.click("Redo")
    tab.click(answer)
    expect tab.count(css("main .alert")) == warnings
  }
}

test "an answer that comes before any change keeps the old text, and isn't a step to undo" {
  tab = open_with_kit_frozen()
  damaged = cut_short(tab, "desk")
  tab.reload()
  tab.click("I understand")
  expect not is_warned(tab) and tab.is_disabled(toolbar_undo) and tab.is_focused(css("main"))
  tab.reload()
  expect not is_warned(tab) and tab.stored(:local, "desk.unread") == damaged
}

test "an answer in one tab leaves another its Undo, which doesn't bring the warning back" {
  (first, second) = (open_tab("/"), open_tab("/"))
  first.store(:local, "desk", "[]")
  first.click("Timing lost")
  second.click("I understand")
  first.click("Undo")
  expect first.texts(css(".need strong"))[0] == "Servo amplifier, 20 A" and not is_warned(first)
}

test "a tab that was already open keeps its records and its Redo, and the warning too" {
  tab = open_with_kit_frozen()
  tab.click("Timing lost")
  tab.click(toolbar_undo)
  cut_short(tab, "desk")
  tab.click(each("Redo", "Cabin freezes"))
  tab.reload()
  expect is_warned(tab)
    and in_box(tab, "Look in crate A3", "Cold head kit", ".verdict") == frozen_kit
}

test "full storage doesn't lose the warning, or stop her from answering it" {
  (tab, is_answered) = (open_tab("/"), each(false, true))
  tab.store(:local, "desk", "[]")
  tab.set_storage_full(true)
  tab.click("Timing lost")
  if is_answered { tab.click("I understand") }
  expect is_warned(tab) == not is_answered

  // The records are saved at last, but an answer that wasn't saved is asked for again.
  tab.set_storage_full(false)
  tab.click("Cabin freezes")
  tab.reload()
  expect is_warned(tab) and tab.stored(:local, "desk.unread") == "[]"
}

// An earlier version of the page saved these. It had found the records unreadable, and she had then
// lost #137, moved "Fuse tin" indoors, headed out on the first scheduled trip and unticked #122.
const earlier_desk: Str = embed "saved_earlier/desk.json"
const earlier_card: Str = embed "saved_earlier/card.json"

test "what an earlier version saved opens with its warning, its card and its boxes' past" {
  tab = open_tab("/")
  tab.store(:local, "desk", earlier_desk)
  tab.store(:local, "card", earlier_card)
  tab.reload()
  expect is_warned(tab) and tab.texts(css(".checklist h2")) == ["Trip card: 38 min outside"]
  expect unticked(tab) == ["Find #122: Absolute encoder"]

  tab.click("Log the trip")
  expect clock(tab) == "Day 129, 09:38"
  [warning] = record_find(tab, 137, "Fuse tin, indoors") else panic("she wasn't warned")
  expect warning.ends_with("It was in crate A2 while the copy was lost.") and is_warned(tab)
}

type Doing = damage | change | undo | redo | reload | understand | reset | decline | change_tab

test "whatever she does, every tab warns from when records can't be read until she answers" {
  set_time_limit(120s)
  var draws = random.new(u64(each(1..=6))), is_owed = false
  var (tab, other) = (open_tab("/"), open_tab("/"))
  kinds = Doing.all[..] + [Doing.damage, :change, :change, :undo, :undo, :redo]
  for turn in 0..25 {
    doing = if turn == 0 { Doing.damage } else { kinds[draws.below(kinds.size)] }
    match doing {
      :damage => tab.store(:local, "desk", "\{\"records\":{turn}")
      :change => tab.click(["Drive stalls", "Timing lost"][draws.below(2)])
      :undo => if tab.is_enabled(toolbar_undo) { tab.click(toolbar_undo) }
      :redo => if tab.is_enabled("Redo") { tab.click("Redo") }
      :reload => tab.reload()
      :understand => if is_owed { tab.click("I understand") }
      :reset => reset(tab, "Forget it all")
      :decline => reset(tab, "Keep the records")
      :change_tab => (tab, other) = (other, tab)
    }

    redoes_reset = not question(tab).is_empty()
    if redoes_reset { tab.click("Forget it all") }
    is_answered = redoes_reset or doing is :understand | :reset
    is_owed = doing == :damage or (is_owed and not is_answered)
    expect is_warned(tab) == is_owed and is_warned(other) == is_owed
  }
}
