import random
import test_tabs { BrowserTab, css, open_tab }
import ./helpers {
  clock, frozen_kit, in_box, move_in_open_sheet, open_with_kit_frozen, open_with_reset_undone,
  question, record_find, reset, saved_text, toolbar_undo, unticked,
}

with test_tabs

// This is for the history's tests, in which the records are never unreadable.
pub fn saved_state(tab: BrowserTab) -> State {
  saved = tab.stored(:local, "desk") else return opening()
  read_back = json.try_decode<Desk>(saved) else panic("the desk can't be read")
  expect read_back.warning == 0
  read_back.state()
}

test "records that can't be read give way to the opening stock" {
  tab = open_tab("/")
  tab.store(:local, "desk", `{"records":{"now":5,"drifts":{},"boxes":[],"entries":[]},"repair":{}}`)
  tab.store(:local, "terms", `{"limit_minutes":0}`)
  tab.reload()
  expect tab.texts(css(".selected .outside")) == ["40 min outside, 10 to spare"]
}

test "saved records in which two copies share a serial give way too" {
  tab = open_tab("/")
  tab.click("Head out on trip 1")
  tab.click("Log the trip")
  saved = saved_text(tab, "desk")
  for (serial, time) in [(999, "Day 129, 09:40"), (101, "Day 129, 09:00")] {
    tab.store(:local, "desk", saved.replace(`"serial":102`, "\"serial\":{serial}"))
    tab.reload()
    expect clock(tab) == time
  }
}

test "the page says so when it has set her records aside, and keeps their text" {
  tab = open_tab("/")
  tab.click("Look in crate A1")
  move_in_open_sheet(tab, "Cabin controls", "Crate B2, −55 °C")
  damaged = saved_text(tab, "desk").first_bytes(1000)
  tab.store(:local, "desk", damaged)
  tab.reload()
  expect tab.texts(css("main .alert p")) == [
    "Your saved records couldn't be read, so this is the opening stock. It doesn't know what you've moved, used or let freeze.",
  ]

  tab.click("Timing lost")
  expect tab.stored(:local, "desk.unread") == damaged
}

test "whatever was saved is either read back or said to be unreadable, on each screen" {
  (key, name) = each(("desk", "records"), ("terms", "limit"))
  tab = open_tab("/")
  tab.click("Clear list")
  tab.type("Minutes outside", "25")
  saved = saved_text(tab, key)
  out_of_range = saved.replace(":25", ":-25").replace(`"coldest":-70`, `"coldest":0`)

  for text in [saved.first_bytes(9), "[]", out_of_range, saved] {
    tab.store(:local, key, text)
    for screen in ["All stock", "Plan a trip"] {
      tab.click(screen)
      expect tab.texts(css("main .alert")).map(alert => alert.starts_with("Your saved {name}"))
        == if text == saved { [] } else { [true] }
    }
  }
}

fn cut_short(tab: BrowserTab, key: Str) -> ignorable Text {
  damaged = saved_text(tab, key).first_bytes(40)
  tab.store(:local, key, damaged)
  damaged
}

fn is_warned(tab: BrowserTab) -> Bool {
  tab.has_text(css("main"), "Your saved records couldn't be read")
}

test "the warning about unreadable records stays in every tab, until she says she understands" {
  set_time_limit(120s)
  first = open_with_kit_frozen()
  damaged = cut_short(first, "desk")
  first.reload()
  for step in ["Timing lost", "Undo", "Head out on trip 1", "Log the trip"] {
    first.click(step)
    expect is_warned(first)
  }

  first.reload()
  second = open_tab("/")
  expect is_warned(first) and is_warned(second)

  second.click("I understand")
  expect not is_warned(first) and not is_warned(second)
  first.reload()
  expect not is_warned(first) and clock(first) == "Day 129, 09:40"
  expect first.stored(:local, "desk.unread") == damaged
}

test "agreeing to a reset ends the warnings about the records and the card, and declining doesn't" {
  tab = open_with_kit_frozen()
  tab.click("Head out on trip 1")
  damaged = cut_short(tab, "desk")
  cut_short(tab, "card")
  tab.reload()
  reset(tab, "Keep the records")
  expect tab.count(css("main .alert")) == 2

  reset(tab, "Forget it all")
  expect tab.count(css("main .alert")) == 0
  tab.reload()
  expect tab.count(css("main .alert")) == 0 and tab.stored(:local, "desk.unread") == damaged
}

test "agreeing to redo a reset ends them too" {
  tab = open_with_reset_undone()
  for key in ["desk", "card"] { tab.store(:local, key, "[]") }
  for (answer, warnings) in [("Keep the records", 2), ("Forget it all", 0)] {
    tab.click("Redo")
    tab.click(answer)
    expect tab.count(css("main .alert")) == warnings
  }
}

test "an answer that comes before any change keeps the old text, and isn't a step to undo" {
  tab = open_with_kit_frozen()
  damaged = cut_short(tab, "desk")
  tab.reload()
  tab.click("I understand")
  expect not is_warned(tab) and tab.is_disabled(toolbar_undo) and tab.is_focused(css("main"))
  tab.reload()
  expect not is_warned(tab) and tab.stored(:local, "desk.unread") == damaged
}

test "an answer in one tab leaves another its Undo, which doesn't bring the warning back" {
  (first, second) = (open_tab("/"), open_tab("/"))
  first.store(:local, "desk", "[]")
  first.click("Timing lost")
  second.click("I understand")
  first.click("Undo")
  expect first.texts(css(".need strong"))[0] == "Servo amplifier, 20 A" and not is_warned(first)
}

test "a tab that was already open keeps its records and its Redo, and the warning too" {
  tab = open_with_kit_frozen()
  tab.click("Timing lost")
  tab.click(toolbar_undo)
  cut_short(tab, "desk")
  tab.click(each("Redo", "Cabin freezes"))
  tab.reload()
  expect is_warned(tab)
    and in_box(tab, "Look in crate A3", "Cold head kit", ".verdict") == frozen_kit
}

test "full storage doesn't lose the warning, or stop her from answering it" {
  (tab, is_answered) = (open_tab("/"), each(false, true))
  tab.store(:local, "desk", "[]")
  tab.set_storage_full(true)
  tab.click("Timing lost")
  if is_answered { tab.click("I understand") }
  expect is_warned(tab) == not is_answered

  // The records are saved at last, but an answer that wasn't saved is asked for again.
  tab.set_storage_full(false)
  tab.click("Cabin freezes")
  tab.reload()
  expect is_warned(tab) and tab.stored(:local, "desk.unread") == "[]"
}

// An earlier version of the page saved these. It had found the records unreadable, and she had then
// lost #137, moved "Fuse tin" indoors, headed out on the first scheduled trip and unticked #122.
const earlier_desk: Str = embed "saved_earlier/desk.json"
const earlier_card: Str = embed "saved_earlier/card.json"

test "what an earlier version saved opens with its warning, its card and its boxes' past" {
  tab = open_tab("/")
  tab.store(:local, "desk", earlier_desk)
  tab.store(:local, "card", earlier_card)
  tab.reload()
  expect is_warned(tab) and tab.texts(css(".checklist h2")) == ["Trip card: 38 min outside"]
  expect unticked(tab) == ["Find #122: Absolute encoder"]

  tab.click("Log the trip")
  expect clock(tab) == "Day 129, 09:38"
  [warning] = record_find(tab, 137, "Fuse tin, indoors") else panic("she wasn't warned")
  expect warning.ends_with("It was in crate A2 while the copy was lost.") and is_warned(tab)
}

type Doing = damage | change | undo | redo | reload | understand | reset | decline | change_tab

test "whatever she does, every tab warns from when records can't be read until she answers" {
  set_time_limit(120s)
  var draws = random.new(u64(each(1..=6))), is_owed = false
  var (tab, other) = (open_tab("/"), open_tab("/"))
  kinds = Doing.all[..] + [Doing.damage, :change, :change, :undo, :undo, :redo]
  for turn in 0..25 {
    doing = if turn == 0 { Doing.damage } else { kinds[draws.below(kinds.size)] }
    match doing {
      :damage => tab.store(:local, "desk", "\{\"records\":{turn}")
      :change => tab.click(["Drive stalls", "Timing lost"][draws.below(2)])
      :undo => if tab.is_enabled(toolbar_undo) { tab.click(toolbar_undo) }
      :redo => if tab.is_enabled("Redo") { tab.click("Redo") }
      :reload => tab.reload()
      :understand => if is_owed { tab.click("I understand") }
      :reset => reset(tab, "Forget it all")
      :decline => reset(tab, "Keep the records")
      :change_tab => (tab, other) = (other, tab)
    }

    redoes_reset = not question(tab).is_empty()
    if redoes_reset { tab.click("Forget it all") }
    is_answered = redoes_reset or doing is :understand | :reset
    is_owed = doing == :damage or (is_owed and not is_answered)
    expect is_warned(tab) == is_owed and is_warned(other) == is_owed
  }
}
