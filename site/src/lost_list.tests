import test_tabs { BrowserTab, css, open_tab }
import ./helpers {
  clock, in_box, mark_missing, move, move_in_open_sheet, open_with, question, record_find, reset,
  saved_text, scheduled_head_out, stock_search, toolbar_undo,
}

with test_tabs

fn come_back_without(tab: BrowserTab, serials: [Int]) {
  tab.click(scheduled_head_out)
  for serial in serials { tab.click("Found #{serial}") }
  tab.click("Log the trip")
}

fn schedule(tab: BrowserTab) -> List<Text> {
  tab.texts(css(".outing :is(.when, h3, .minutes, .serial), .outcome"))
}

fn lost(tab: BrowserTab) -> List<Text> {
  tab.click("All stock")
  lines = tab.texts(css(".lost .what > *"))
  expect tab.is_visible("Lost") == not lines.is_empty()
  tab.click("Plan a trip")
  lines.chunks(2).map(pair => pair.join(" | "))
}

test "the latest loss is first, a trip's go by serial, and a reset empties the list" {
  set_time_limit(120s)
  tab = open_tab("/")
  expect lost(tab).is_empty()
  mark_missing(tab, 108, "Look in crate A2")
  come_back_without(tab, [127, 126])
  listed: List<Text> = [
    "Fuse, 20 A ceramic #126 | Missing from “Belts and fuses” since Day 129, 09:40",
    "Fuse, 20 A ceramic #127 | Missing from “Belts and fuses” since Day 129, 09:40",
    "Fuse, 20 A glass #108 | Missing from “Fuse tin” since Day 129, 09:00",
  ]
  expect lost(tab) == listed

  // This is in the same minute as the trip's end, but after it.
  mark_missing(tab, 183, "Look indoors")
  expect lost(tab)
    == ["Thermostat, bimetal #183 | Missing from “Rescued from A3” since Day 129, 09:40"] + listed
  tab.click(toolbar_undo)
  expect lost(tab) == listed

  reset(tab, "Forget it all")
  expect lost(tab).is_empty()
}

test "a copy that's fitted isn't lost" {
  tab = open_tab("/")
  come_back_without(tab, [])
  tab.click("Wait")
  tab.click("Fit the parts")
  expect lost(tab).is_empty()
  tab.click("All stock")
  expect tab.has_text(css(".stock"), "of 78")
}

const adsorber: List<Text> = [
  "Compressor adsorber #152 | Missing from “Helium lines” since Day 129, 09:25",
]

fn open_with_adsorber_lost() -> BrowserTab {
  tab = open_tab("/")
  tab.click("Cryostat warms")
  come_back_without(tab, [152])
  tab.reload()
  expect lost(tab) == adsorber and schedule(tab).last() == "Back in service Day 129, 15:23"
  tab
}

test "a copy that turns up in its own box is scheduled from there, and that takes no time" {
  set_time_limit(120s)
  tab = open_with_adsorber_lost()
  record_find(tab, 152, "Helium lines, in crate D3")
  expect tab.is_visible("#152 is back in stock: “Helium lines”, in crate D3.")
  tab.reload()
  expect lost(tab).is_empty() and clock(tab) == "Day 129, 09:25"
  expect in_box(tab, "Look in crate D3", "Helium lines", ".seen")
    == ["Seen 41 days ago", "Seen today"]
  expect schedule(tab) == [
    "Day 129, 09:45",
    "Open C1 and D3",
    "48 min",
    "#131",
    "#132",
    "#152",
    "Back in service Day 129, 15:21",
  ]
}

test "a copy that turns up on the workbench has still to warm, and Undo loses it again" {
  set_time_limit(120s)
  tab = open_with_adsorber_lost()
  before = tab.stored(:local, "desk")
  record_find(tab, 152, "Workbench, indoors")
  expect in_box(tab, "Look indoors", "Workbench", ".warming")
    == ["Warm in 1 h 20 min", "Warm in 4 h 48 min"]
  expect schedule(tab)
    == ["Day 129, 09:45", "Open C1", "37 min", "#131", "#132", "Back in service Day 129, 14:13"]

  tab.click(toolbar_undo)
  expect lost(tab) == adsorber and tab.stored(:local, "desk") == before
  expect schedule(tab).last() == "Back in service Day 129, 15:23"
  tab.click("Redo")
  expect lost(tab).is_empty()
}

fn first_in_ranking(tab: BrowserTab) -> List<Text> {
  tab.texts(css(".copy:first-child :is(.home, .serial, .time > *, .verdict)"))
}

test "a copy that turns up in another box goes with that box, and can be lost from it" {
  set_time_limit(120s)
  tab = open_with(["Pinion bearing"])
  mark_missing(tab, 116, "Look in crate B1")
  expect tab.texts(css(".copy .serial")).sorted() == ["#117", "#144", "#169"]
  record_find(tab, 116, "Fuse tin, in crate A2")
  expect first_in_ranking(tab)
    == ["Crate A2", "#116", "2 h 41 min", "17 min out, 2 h 24 min to warm", "Dependable"]

  tab.click("Look in crate A2")
  move_in_open_sheet(tab, "Fuse tin", "Indoors")
  expect tab.is_visible("“Fuse tin” is now indoors, with 4 pieces.")
  tab.click("Close")
  mark_missing(tab, 116, "Look indoors")
  expect lost(tab) == ["Pinion bearing #116 | Missing from “Fuse tin” since Day 129, 09:00"]
}

test "the choice begins at the box that it went missing from, wherever that is now" {
  tab = open_with(["Helium hose, 6 m"])
  mark_missing(tab, 111, "Look in crate A2")
  move(tab, "Hose coil", "Look in crate A2", "Crate B4, −70 °C")
  before = tab.stored(:local, "desk")

  tab.click("All stock")
  tab.click("It turned up… #111")
  choices = tab.texts(css(".lost option"))
  expect choices.size == 33 and tab.is_focused("It turned up in")
  expect choices[..3] == ["Workbench, indoors", "Amplifiers, in crate C2", "Batteries, in crate G1"]
  tab.type("It turned up in", "Seals, in crate D2")
  tab.click("Cancel")
  expect tab.stored(:local, "desk") == before and tab.is_focused(css(".lost li"))

  tab.click("It turned up… #111")
  expect tab.texts(css(".lost option:checked")) == ["Hose coil, in crate B4"]
  tab.click("Record the find")
  tab.click("Plan a trip")
  expect first_in_ranking(tab)
    == ["Crate B4", "#111", "2 h 7 min", "15 min out, 1 h 52 min to warm", "Dependable"]
}

test "a find that's open in two tabs is recorded once" {
  set_time_limit(120s)
  tabs = [open_tab("/"), open_tab("/")]
  mark_missing(tabs[0], 101, "Look indoors")
  for tab in tabs {
    tab.click("All stock")
    tab.click("It turned up… #101")
  }

  tabs[1].type("It turned up in", "Seals, in crate D2")
  tabs[0].type("It turned up in", "Desk drawer, indoors")
  tabs[0].click("Record the find")
  for tab in tabs {
    expect not tab.is_visible("Record the find") and not tab.is_visible("Lost")
    tab.type(stock_search, "#101")
    expect tab.texts(css("tbody td"))[1..5] == ["#101", "Readout", "Indoors", "Desk drawer"]
    expect tab.count(css("tbody tr")) == 1
    expect in_box(tab, "Look at #101 indoors", "Desk drawer", ".warming").is_empty()
  }
}

test "a find in the cold is warned of, and Undo asks before it takes that mark off" {
  set_time_limit(120s)
  tab = open_tab("/")
  mark_missing(tab, 104, "Look in crate A1")
  before = tab.stored(:local, "desk")
  tab.click("All stock")
  tab.click("It turned up… #104")

  // This box is at just its rating.
  expect tab.count(css(".lost .alert")) == 0
  tab.type("It turned up in", "Hose coil, in crate A2")
  expect tab.texts(css(".lost .alert"))
    == ["That's too cold for #104, which would never count as dependable again."]
  tab.click("Record the find")
  tab.click("Plan a trip")

  tab.click(toolbar_undo)
  expect tab.texts(css("[role=alertdialog] :is(h2, p)")) == [
    "Undo a find in the cold?",
    "That would take the “Stored too cold” mark off #104 (GPS clock module).",
  ]
  tab.click("Keep the record")
  expect in_box(tab, "Look in crate A2", "Hose coil", ".verdict")
    == ["Stored too cold", "Dependable"]

  tab.click(toolbar_undo)
  tab.click("It was never there")
  expect tab.stored(:local, "desk") == before
}

test "a copy that was stored too cold turns up marked, and undoing that doesn't ask" {
  tab = open_tab("/")
  mark_missing(tab, 112, "Look in crate A3")
  before = tab.stored(:local, "desk")
  record_find(tab, 112, "Workbench, indoors")
  expect in_box(tab, "Look indoors", "Workbench", ".verdict") == ["Stored too cold"]
  tab.click(toolbar_undo)
  expect tab.stored(:local, "desk") == before
}

// Its verdict, its coldest figure and any warming, as the sheet for its place has them.
fn state_of(tab: BrowserTab, serial: Int, look: Str) -> List<Text> {
  row = "li:has([aria-label='Saw #{serial} today'])"
  tab.click(look)
  shown = tab.texts(css("{row} :is(.verdict, .history, .warming)"))
  tab.click("Close")
  shown
}

fn times_in_ranking(tab: BrowserTab, serial: Int) -> List<Text> {
  at = tab.texts(css(".copy .serial")).find("#{serial}") else panic("it isn't ranked")
  tab.texts(css(".copy .time > *"))[2 * at..2 * at + 2]
}

fn open_with_amplifier_lost() -> BrowserTab {
  tab = open_tab("/")
  mark_missing(tab, 137, "Look in crate C2")
  tab
}

fn been_too_cold(crate: Str) -> Text {
  "That box has been too cold for #137, which would never count as dependable again. "
    + "It was in crate {crate} while the copy was lost."
}

const stored_to_20 = "Rated to −40 °C, stored down to −20 °C"
const stored_to_70 = "Rated to −40 °C, stored down to −70 °C"

test "a find shares the cold that its box met meanwhile, with a warning, and Undo asks" {
  set_time_limit(120s)
  tab = open_with_amplifier_lost()
  move(tab, "Amplifiers", "Look in crate C2", "Crate A3, −70 °C")
  move(tab, "Amplifiers", "Look in crate A3", "Crate C2, −20 °C")
  tab.reload()
  warnings = record_find(tab, 137, "Amplifiers, in crate C2")
  expect state_of(tab, 137, "Look in crate C2") == ["Stored too cold", stored_to_70]
  expect warnings == [been_too_cold("A3")]
  expect times_in_ranking(tab, 137) == ["2 h 40 min", "17 min out, 2 h 23 min to warm"]

  tab.click(toolbar_undo)
  expect tab.texts(css("[role=alertdialog] :is(h2, p)")) == [
    "Undo a find in the cold?",
    "That would take the “Stored too cold” mark off #137 (Servo amplifier, 20 A).",
  ]
}

test "a box that comes in from the cold after the loss marks a copy that turns up in it" {
  tab = open_with_amplifier_lost()
  move(tab, "Fuse tin", "Look in crate A2", "Indoors")
  expect record_find(tab, 137, "Fuse tin, indoors") == [been_too_cold("A2")]
  expect state_of(tab, 137, "Look indoors")
    == ["Stored too cold", stored_to_70, "Warm in 2 h 40 min"]
}

test "a box that came in before the loss doesn't, though it was in the same minute" {
  tab = open_tab("/")
  move(tab, "Fuse tin", "Look in crate A2", "Indoors")
  mark_missing(tab, 137, "Look in crate C2")
  expect record_find(tab, 137, "Fuse tin, indoors").is_empty()
  expect state_of(tab, 137, "Look indoors") == ["Dependable", stored_to_20, "Warm in 1 h"]
}

test "the box that a copy went missing from doesn't count if it turns up elsewhere" {
  tab = open_with_amplifier_lost()
  move(tab, "Amplifiers", "Look in crate C2", "Crate A3, −70 °C")
  expect record_find(tab, 137, "Workbench, indoors").is_empty()
  expect state_of(tab, 137, "Look indoors") == ["Dependable", stored_to_20, "Warm in 1 h"]
}

test "a move that was undone doesn't count against a find" {
  tab = open_with_amplifier_lost()
  move(tab, "Amplifiers", "Look in crate C2", "Crate A3, −70 °C")
  tab.click(toolbar_undo)
  tab.click("That move never happened")
  expect record_find(tab, 137, "Amplifiers, in crate C2").is_empty()
  expect state_of(tab, 137, "Look in crate C2") == ["Dependable", stored_to_20]
  expect times_in_ranking(tab, 137) == ["1 h 17 min", "17 min out, 1 h to warm"]
}

test "undoing a cold move that marked no copy doesn't ask, though a find would have counted it" {
  tab = open_with_amplifier_lost()
  mark_missing(tab, 138, "Look in crate C2")
  move(tab, "Amplifiers", "Look in crate C2", "Crate A3, −70 °C")
  tab.click(toolbar_undo)
  expect question(tab).is_empty()
  expect record_find(tab, 137, "Amplifiers, in crate C2").is_empty()
  expect state_of(tab, 137, "Look in crate C2") == ["Dependable", stored_to_20]
}

test "two copies that turn up in one box each count its cold from their own loss" {
  set_time_limit(120s)
  tab = open_with_amplifier_lost()
  move(tab, "Fuse tin", "Look in crate A2", "Indoors")
  mark_missing(tab, 138, "Look in crate C2")
  tab.reload()
  expect record_find(tab, 138, "Fuse tin, indoors").is_empty()
  expect state_of(tab, 138, "Look indoors") == ["Dependable", stored_to_20, "Warm in 15 min"]
  expect record_find(tab, 137, "Fuse tin, indoors") == [been_too_cold("A2")]
  expect state_of(tab, 137, "Look indoors")
    == ["Stored too cold", stored_to_70, "Warm in 2 h 40 min"]
}

test "a box that has been at just a copy's rating leaves it dependable" {
  tab = open_tab("/")
  mark_missing(tab, 121, "Look in crate B2")
  move(tab, "Drive electronics", "Look in crate B2", "Crate C1, −55 °C")
  move(tab, "Drive electronics", "Look in crate C1", "Indoors")
  expect record_find(tab, 121, "Drive electronics, indoors").is_empty()
  expect state_of(tab, 121, "Look indoors")
    == ["Dependable", "Rated to −55 °C, stored down to −55 °C", "Warm in 2 h 36 min"]
}

// The list as the page saved it before a loss kept track of the boxes.
const older_list = `[{"entry":{"serial":137,"part":"servo_20","box":15,"seen_on":48,"coldest":-20,"warm_at":0},"lost_at":186300,"warm_minutes":60}]`

test "a loss that was saved without its boxes' past counts from where the records have them" {
  set_time_limit(120s)
  (box, look, verdict) = each(
    ("Fuse tin, indoors", "Look indoors", "Stored too cold"),
    ("Amplifiers, in crate C2", "Look in crate C2", "Dependable"),
  )
  tab = open_with_amplifier_lost()
  saved = saved_text(tab, "desk")
  stock = saved.cut_text(`,"lost":`).0
  tab.store(:local, "desk", stock + `,"lost":` + older_list + `},"repair":{"needs":[]}}`)
  tab.reload()
  expect tab.count(css("main .alert")) == 0
  expect lost(tab)
    == ["Servo amplifier, 20 A #137 | Missing from “Amplifiers” since Day 129, 09:00"]

  move(tab, "Fuse tin", "Look in crate A2", "Indoors")
  record_find(tab, 137, box)
  expect state_of(tab, 137, look)[0] == verdict
}

test "the list and its form fit a phone" {
  tab = open_tab("/")
  mark_missing(tab, 132, "Look in crate C1")
  mark_missing(tab, 114, "Look in crate A3")
  tab.resize(360, 740)
  tab.click("All stock")
  tab.click("It turned up… #132")
  expect not tab.overflows_horizontally(css("html, .lost, .lost li"))
}
