import test_tabs { BrowserTab, css, open_tab }

with test_tabs

const head_out = "Head out on the first scheduled trip"

// Each of these steps begins and ends at "Plan a trip".
fn mark_missing(tab: BrowserTab, serial: Int, look: Str) {
  tab.click(look)
  tab.click("#{serial} isn't there")
  tab.click("Close")
}

fn come_back_without(tab: BrowserTab, serials: [Int]) {
  tab.click(head_out)
  for serial in serials { tab.click("Found #{serial}") }
  tab.click("Log the trip")
}

fn lost(tab: BrowserTab) -> List<Text> {
  tab.click("All stock")
  lines = tab.texts(css(".lost .what > *"))
  expect tab.is_visible("Lost") == not lines.is_empty()
  tab.click("Plan a trip")
  lines.chunks(2).map(pair => pair.join(" | "))
}

test "the latest loss is first, a trip's go by serial, and a reset empties the list" {
  tab = open_tab("/")
  expect lost(tab).is_empty()
  mark_missing(tab, 108, "Look in crate A2")
  come_back_without(tab, [127, 126])
  listed: List<Text> = [
    "Fuse, 20 A ceramic #126 | Missing from “Belts and fuses” since Day 129, 09:40",
    "Fuse, 20 A ceramic #127 | Missing from “Belts and fuses” since Day 129, 09:40",
    "Fuse, 20 A glass #108 | Missing from “Fuse tin” since Day 129, 09:00",
  ]
  expect lost(tab) == listed

  // This is in the same minute as the trip's end, but after it.
  mark_missing(tab, 183, "Look indoors")
  expect lost(tab)
    == ["Thermostat, bimetal #183 | Missing from “Rescued from A3” since Day 129, 09:40"] + listed
  tab.click(css(".toolbar [aria-label=Undo]"))
  expect lost(tab) == listed

  tab.click("How it works")
  tab.click("Reset the station")
  tab.click("Forget it all")
  expect lost(tab).is_empty()
}

test "a copy that's fitted isn't lost" {
  tab = open_tab("/")
  come_back_without(tab, [])
  tab.click("Wait")
  tab.click("Fit the parts")
  expect lost(tab).is_empty()
  tab.click("All stock")
  expect tab.has_text(css(".stock"), "of 78")
}
