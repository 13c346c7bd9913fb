import test_tabs { BrowserTab, css, open_tab }
import ./helpers { move, move_in_open_sheet, open_with }

with test_tabs

fn parts_shown(tab: BrowserTab) -> List<Text> { tab.texts(css(".place .part")) }

test "a crate shows what covers it and what's in it" {
  tab = open_tab("/")
  tab.press_in("Look in crate B2", "enter")
  expect tab.texts(css(".facts")) == [
    "Insulated, and down to −55 °C inside. It's under B3 and B4, with its lid 40 cm below the snow.",
  ]
  expect tab.texts(css(".box h3")) == ["Drive electronics", "Fiber odds and ends"]
  expect parts_shown(tab)
    == ["Servo amplifier, 30 A", "Absolute encoder", "Fiber transceiver", "Fiber patch cable"]
  expect tab.texts(css(".history"))[3] == "Rated to −70 °C, stored down to −55 °C"
}

test "moving a box moves all that's in it, and the trips follow" {
  tab = open_with(["DR-120", "DR-210"])
  tab.click("Look in crate B2")
  move_in_open_sheet(tab, "Drive electronics", "Crate C2, −20 °C")
  expect tab.is_visible("“Drive electronics” is now in crate C2, with 2 pieces.")
  expect parts_shown(tab) == ["Fiber transceiver", "Fiber patch cable"]
  tab.click("Close")
  expect tab.texts(css(".trip h2"))[0] == "Open C2"
  tab.reload()
  tab.click("Look in crate C2")
  expect parts_shown(tab)[..2] == ["Servo amplifier, 30 A", "Absolute encoder"]
}

test "a move into the cold is warned of, and moving back doesn't mend it" {
  tab = open_tab("/")
  tab.click("Look in crate A1")
  tab.click("Move Cabin controls")
  expect tab.count(css(".place .alert")) == 0
  tab.type("Move it to", "Crate B2, −55 °C")
  expect tab.is_visible(
    "That's too cold for #106 and #107, which would never count as dependable again."
  )
  tab.click("Record the move")
  tab.click("Close")
  move(tab, "Cabin controls", "Look in crate B2", "Indoors")
  tab.click("Look indoors")
  expect tab.texts(css(`[aria-label="Cabin controls"] .verdict`))
    == ["Stored too cold", "Stored too cold"]
  expect tab.texts(css(".place .warming")) == ["Warm in 39 min", "Warm in 1 h 44 min"]
}

test "a move that's canceled, left open or to the same place changes nothing" {
  tab = open_tab("/")
  tab.click("Look in crate B3")
  tab.click("Move Belts and fuses")
  tab.type("Move it to", "Crate B3, −70 °C")
  expect tab.is_disabled("Record the move")
  tab.click("Cancel")
  tab.click("Move Belts and fuses")
  tab.press("escape")
  tab.click("Look in crate B3")
  expect tab.is_visible("Move Belts and fuses") and parts_shown(tab).size == 3
  tab.click("Close")
  expect tab.is_disabled("Undo")
}

test "a sighting makes an unconfirmed copy dependable, but not one that was too cold" {
  tab = open_tab("/")
  tab.click("Look in crate C1")
  expect tab.texts(css(".place .verdict"))[3] == "Unconfirmed"
  tab.click("Saw #134 today")
  expect tab.texts(css(".place .verdict"))[3..5] == ["Dependable", "Unconfirmed"]
  tab.click("Close")
  tab.click("Look in crate A3")
  tab.click("Saw #112 today")
  expect tab.texts(css(".place .verdict"))[0] == "Stored too cold"
}

test "a deeper drift means more digging, and an impossible one is refused" {
  tab = open_with(["DR-210"])
  tab.click("Look in crate B2")
  for depth in ["240", "-5", "351", ""] {
    tab.type("Snow at stack B, in cm", depth)
    tab.press("enter")
  }

  tab.click("Close")
  expect tab.texts(css(".copy .obstacles"))[0] == "Dig 80 cm, move B4 and B3"
}

test "a double click marks just one copy as lost" {
  tab = open_tab("/")
  tab.click("Look in crate B3")
  tab.double_click("#125 isn't there")
  expect parts_shown(tab) == ["Fuse, 20 A ceramic", "Fuse, 20 A ceramic"]
}
