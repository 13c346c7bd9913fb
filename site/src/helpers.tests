// The steps and readings that the page's tests share. Each leaves no sheet or dialog open, unless
// it says otherwise. `look` is the button for a place, such as "Look in crate A1".
import test_tabs { BrowserTab, css, open_tab }

with test_tabs

pub const scheduled_head_out = "Head out on the first scheduled trip"
pub const toolbar_undo = css(".toolbar [aria-label=Undo]")
pub const toast_undo = css(".toast button", text: "Undo")
pub const stock_search = css(".stock input[type=search]")

// Opens the page with just these parts on the repair's list.
pub fn open_with(parts: [Str]) -> BrowserTab {
  tab = open_tab("/")
  tab.click("Clear list")
  for part in parts { add_part(tab, part) }
  tab
}

// Its schedule has two digging trips to stack D, and then one that fetches.
pub fn open_snowed_in() -> BrowserTab {
  tab = open_with(["RO-290"])
  tab.type("Minutes outside", "30")
  set_snow(tab, "D", 350)
  tab
}

// #131 and #132 have just been marked "Stored too cold".
pub fn open_with_kit_frozen() -> BrowserTab {
  tab = open_tab("/")
  move(tab, "Cold head kit", "Look in crate C1", "Crate A3, −70 °C")
  tab
}

// The verdicts in that box.
pub const frozen_kit: List<Text> = ["Stored too cold", "Stored too cold", "Dependable"]

// Redo would now reset the station, and take the mark off #104 and #105.
pub fn open_with_reset_undone() -> BrowserTab {
  tab = open_tab("/")
  move(tab, "Do not freeze", "Look in crate A1", "Crate A3, −70 °C")
  reset(tab, "Forget it all")
  tab.click(toolbar_undo)
  tab
}

pub fn add_part(tab: BrowserTab, typed: Str) {
  tab.type("Add a part", typed)
  tab.press("enter")
}

pub fn move(tab: BrowserTab, box: Str, look: Str, to: Str) {
  tab.click(look)
  move_in_open_sheet(tab, box, to)
  tab.click("Close")
}

pub fn move_in_open_sheet(tab: BrowserTab, box: Str, to: Str) {
  tab.click("Move {box}")
  tab.type("Move it to", to)
  tab.click("Record the move")
}

pub fn mark_missing(tab: BrowserTab, serial: Int, look: Str) {
  tab.click(look)
  tab.click("#{serial} isn't there")
  tab.click("Close")
}

// It begins and ends at "Plan a trip", and returns the warnings that she had first.
pub fn record_find(tab: BrowserTab, serial: Int, box: Str) -> ignorable List<Text> {
  tab.click("All stock")
  tab.click("It turned up… #{serial}")
  tab.type("It turned up in", box)
  warnings = tab.texts(css(".lost .alert"))
  tab.click("Record the find")
  tab.click("Plan a trip")
  warnings
}

pub fn set_snow(tab: BrowserTab, stack: Str, centimeters: Int) {
  tab.click("Look in crate {stack}1")
  tab.type("Snow at stack {stack}, in cm", "{centimeters}")
  tab.press("enter")
  tab.click("Close")
}

// This leaves the question open, over "How it works".
pub fn press_reset(tab: BrowserTab) {
  tab.click("How it works")
  tab.click("Reset the station")
}

pub fn reset(tab: BrowserTab, answer: Str) {
  press_reset(tab)
  tab.click(answer)
  if answer != "Forget it all" { tab.click("Close") }
}

pub fn clock(tab: BrowserTab) -> Text {
  [shown] = tab.texts(css(".clock")) else panic("the page has one clock")
  shown
}

// What Undo, Redo or a reset is asking, if anything.
pub fn question(tab: BrowserTab) -> List<Text> { tab.texts(css("[role=alertdialog] p")) }

// The copies that the open card has as not found.
pub fn unticked(tab: BrowserTab) -> List<Text> { tab.texts(css(".tick:not(:has(:checked)) .task")) }

// What the sheet for a place says about a box's copies.
pub fn in_box(tab: BrowserTab, look: Str, box: Str, selector: Str) -> List<Text> {
  tab.click(look)
  shown = tab.texts(css("[aria-label=\"{box}\"] {selector}"))
  tab.click("Close")
  shown
}

pub fn style_of(tab: BrowserTab, selector: Str) -> Text {
  tab.attribute(css(selector), "style") else ""
}

pub fn saved_text(tab: BrowserTab, key: Str) -> Text {
  tab.stored(:local, key) else panic("nothing was saved")
}

// An open card covers the page in every tab. So a change that's to reach it is made in another
// browser, and `to` then hears of it as if one of its own browser's tabs had saved it.
pub fn pass_on(key: Str, from: BrowserTab, to: BrowserTab) {
  to.store(:local, key, saved_text(from, key))
}
