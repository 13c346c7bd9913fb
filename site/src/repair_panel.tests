import test_tabs { BrowserTab, css, open_tab }
import ./helpers { add_part, open_with }

with test_tabs

fn listed(tab: BrowserTab) -> List<Text> {
  (names, counts) = (tab.texts(css(".need strong")), tab.texts(css(".need .number")))
  List.filled_by(names.size, i => "{counts[i]} {names[i]}")
}

test "parts are added by name or number, and a second of one raises its count" {
  tab = open_with(["circulation", "dr-400", "CIRC fan"])
  expect listed(tab) == ["2 Circulation fan", "1 Pinion bearing"]
  expect tab.value("Add a part") == ""
  tab.click("One fewer Pinion bearing")
  tab.click("One more Circulation fan")
  expect listed(tab) == ["3 Circulation fan"]
}

test "a part's whole name adds that part, and not one that has its letters" {
  expect listed(open_with(["Readout board, rev B"])) == ["1 Readout board, rev B"]
}

test "either side of a hyphen is a whole word, so a ring is an O-ring before it's a bearing" {
  tab = open_with([])
  tab.type("Add a part", each("O ring", "o rings", "ring"))
  expect tab.texts(css(".part-option small")) == ["CR-410", "CR-411", "DR-400"]
  tab.press("enter")
  expect listed(tab) == ["1 O-ring set, fluorocarbon"]

  add_part(tab, "rev b")
  expect listed(tab)[1] == "1 Readout board, rev B"
}

test "a part is added by a plural, or by its number without the hyphen" {
  expect listed(open_with(["batteries", "dr120"]))
    == ["1 Backup battery", "1 Servo amplifier, 20 A"]
}

test "a search that finds nothing says so, and Enter adds nothing" {
  tab = open_with([])
  tab.type("Add a part", "penguin")
  expect tab.is_visible("No part in the catalog matches that.")
  tab.press("enter")
  expect listed(tab).is_empty()
}

test "a full list takes no more until a piece is removed" {
  tab = open_with(["circulation"])
  for _ in 0..9 { tab.click("One more Circulation fan") }
  expect tab.is_visible("The list is full, at 10 pieces.")
  expect tab.is_disabled("One more Circulation fan")
  tab.click("One fewer Circulation fan")
  add_part(tab, "grease")
  expect listed(tab) == ["9 Circulation fan", "1 Low-temperature grease"]
}

test "a fault replaces the list, which Undo brings back and a reload keeps" {
  tab = open_with(["grease"])
  tab.click("Timing lost")
  tab.click("Timing lost")
  expect listed(tab)[0] == "1 GPS clock module"
  tab.click("Undo")
  expect listed(tab) == ["1 Low-temperature grease"]
  tab.click("Redo")
  tab.reload()
  expect listed(tab).size == 4 and tab.is_disabled("Undo")
}

test "two tabs share the list, and neither undoes the other's work" {
  first = open_with(["grease"])
  second = open_tab("/")
  add_part(second, "circulation")
  expect first.is_disabled("Undo")
  add_part(first, "bearing")
  first.click("Undo")
  expect listed(second) == ["1 Low-temperature grease", "1 Circulation fan"]
}
