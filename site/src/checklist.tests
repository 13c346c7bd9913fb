import test_tabs { BrowserTab, css, open_tab }
import ./helpers { add_part, clock, move, open_with, pass_on, set_snow }

with test_tabs

test "the card lists the steps in order, with the legs of a walk joined" {
  tab = open_with(["DR-210"])
  tab.click("Head out on trip 1")
  expect tab.texts(css(".checklist .task")) == [
    "Walk out to stack B",
    "Lift off B4",
    "Lift off B3",
    "Dig 40 cm, down to the lid of B2",
    "Open B2",
    "Unpack “Drive electronics”",
    "Find #122: Absolute encoder",
    "Put back B3",
    "Put back B4",
    "Walk back to the station",
  ]
  expect tab.texts(css(".checklist .starts")).join(" ")
    == "0:00 0:04 0:06 0:09 0:14 0:18 0:20 0:21 0:24 0:26"
  expect tab.texts(css(".checklist .takes")).last() == "4 min"
}

test "a repair goes from the berm to the workbench to the telescope" {
  tab = open_tab("/")
  tab.click("Head out on trip 1")
  expect tab.has_text(css(".checklist"), "It stands in for DR-120. Set its current limit to 20 A.")
  tab.click("Log the trip")
  expect tab.is_visible("Back inside, with 5 pieces on the workbench.")
  expect clock(tab) == "Day 129, 09:40"
  expect tab.texts(css(".depth"))[1] == "160 cm of snow"
  expect tab.texts(css(".trip h2")) == ["Stay indoors"]
  expect tab.texts(css(".trip .warming"))
    == ["2 h 36 min", "1 h 18 min", "40 min", "8 min", "8 min"]
  expect tab.is_disabled("Fit the parts")

  tab.double_click("Wait")
  expect clock(tab) == "Day 129, 12:16"
  tab.click("Fit the parts")
  expect tab.is_visible("The telescope is back in service.") and tab.count(css(".need")) == 0

  // The copies that were fitted are gone, so the same fault now takes another trip.
  tab.click("Drive stalls")
  expect tab.texts(css(".trip h2"))[0] == "Open A2 and C2"
}

// The adsorber has 288 minutes to go from D3's cold, and the records run those down in C2 too.
test "a part that has just come from a colder crate is warm when the page said it would be" {
  tab = open_with(["CR-300"])
  move(tab, "Helium lines", "Look in crate D3", "Crate C2, −20 °C")
  promised = tab.texts(css(".selected .ready, .copy:first-child .time > *"))
  tab.click("Head out on trip 1")
  tab.click("Log the trip")
  tab.click("Wait")
  expect clock(tab) == "Day 129, 13:48"
  expect promised == ["Warm in 4 h 48 min", "4 h 48 min", "17 min out, 4 h 31 min to warm"]
}

test "a copy that wasn't there is lost, and the next trip is for another" {
  tab = open_tab("/")
  tab.click("Head out on trip 1")
  for serial in [122, 121, 121] { tab.click("Found #{serial}") }
  tab.click("Log the trip")
  expect tab.is_visible(
    "Back inside, with 4 pieces on the workbench, and 1 struck from the records."
  )
  expect tab.texts(css(".selected dt")) == ["C1", "In"]
  expect tab.texts(css(".selected .verdict"))[0] == "Unconfirmed"

  tab.click("Undo")
  expect clock(tab) == "Day 129, 09:00" and tab.texts(css(".selected dt")) == ["B3", "B2"]
}

test "a card that's put away logs nothing, and forgets its ticks" {
  tab = open_tab("/")
  tab.click("Head out on trip 1")
  tab.click("Found #122")
  tab.press("escape")
  expect tab.is_disabled("Undo")
  tab.click("Head out on trip 1")
  expect tab.is_checked("Found #122")
}

test "a stray click beside the card doesn't lose what she has marked on it" {
  tab = open_tab("/")
  tab.click("Head out on trip 1")
  tab.click("Found #122")
  tab.point_at(css(".checklist"), -50.0, 50.0)
  tab.pointer_down()
  tab.pointer_up()
  expect tab.count(css(".checklist")) == 1 and not tab.is_checked("Found #122")
}

test "an open card stops calling a copy dependable once another tab has frozen it" {
  (first, second) = (open_tab("/"), open_tab("/", browser: "other"))
  first.click("Head out on trip 1")
  expect first.count(css(".checklist .verdict.success")) == 5
  for (from, to) in [("B2", "Crate A2, −70 °C"), ("A2", "Crate B2, −55 °C")] {
    move(second, "Drive electronics", "Look in crate {from}", to)
  }

  pass_on("desk", from: second, to: first)
  expect first.count(css(".checklist .verdict")) == 0 and first.is_disabled("Log the trip")
}

test "a warm part has to warm again once another tab has carried it outside and back" {
  (first, second) = (open_with(["DR-450"]), open_tab("/"))
  expect first.is_enabled("Fit the parts")
  for (look, to) in [("Look indoors", "Crate A1, −20 °C"), ("Look in crate A1", "Indoors")] {
    move(second, "Desk drawer", look, to)
  }

  expect first.is_disabled("Fit the parts")
  expect first.texts(css(".trip .warming")) == ["18 min"]  // That's 30 degrees, at 6 for each 10.
}

test "an open card follows the snow, and says when the trip no longer fits her limit" {
  (first, second) = (open_tab("/"), open_tab("/", browser: "other"))
  first.click("Head out on trip 1")
  first.click("Found #122")
  set_snow(second, "B", 350)
  pass_on("desk", from: second, to: first)

  // There's now 30, 80 and 80 cm to dig, in 24 minutes, where 40 cm took 5.
  expect first.texts(css(".checklist h2")) == ["Trip card: 59 min outside"]
  expect first.texts(css(".checklist .task"))[1] == "Dig 30 cm, down to the lid of B4"
  expect first.texts(css(".checklist .alert")) == ["This trip is now 9 min over your limit of 50."]

  // She may have been out already, so it can still be logged, with the ticks that she gave it.
  first.click("Log the trip")
  expect clock(first) == "Day 129, 09:59"
  expect first.has_text(css(".toast"), "1 struck from the records")
}

test "an open card says when her limit has dropped below it" {
  (first, second) = (open_tab("/"), open_tab("/", browser: "other"))
  first.click("Head out on trip 1")
  second.type("Minutes outside", "40")
  pass_on("terms", from: second, to: first)
  expect first.count(css(".checklist .alert")) == 0
  second.type("Minutes outside", "35")
  pass_on("terms", from: second, to: first)
  expect first.texts(css(".checklist .alert")) == ["This trip is now 5 min over your limit of 35."]
}

test "an open card stops calling a copy dependable once its sighting is taken back" {
  (first, second) = (open_with(["DR-210", "DR-210"]), open_tab("/", browser: "other"))
  pass_on("desk", from: first, to: second)
  first.type("Minutes outside", "60")
  second.click("Look in crate C1")
  second.click("Saw #134 today")
  pass_on("desk", from: second, to: first)
  first.click("Head out on trip 1")
  expect first.texts(css(".checklist .verdict")) == ["Dependable", "Dependable"]
  second.click("Close")
  second.click("Undo")
  pass_on("desk", from: second, to: first)
  expect first.texts(css(".checklist .verdict")) == ["Dependable", "Unconfirmed"]
}

// That's a sheet of Letter or A4, inside its margins.
const sheet_width = 700
const sheet_height = 960

fn print(tab: BrowserTab) {
  tab.click("Print")
  tab.resize(sheet_width, sheet_height)
  tab.set_printing(true)
}

test "the card prints by itself on one sheet, with every step and no buttons" {
  tab = open_tab("/")
  tab.click("Head out on trip 1")
  on_screen = tab.texts(css(".checklist li"))
  expect on_screen.size == 16
  expect tab.texts(css(".checklist button")) == ["Print", "Not now", "Log the trip"]

  print(tab)
  expect tab.texts(css("h1, h2")) == ["Trip card: 40 min outside"]
  expect tab.texts(css("li")) == on_screen
  expect tab.texts(css("button")).is_empty()
  expect tab.bounding_box(css("html")).height <= F64(sheet_height)
  expect not tab.overflows_horizontally(css("html"))

  tab.set_printing(false)
  tab.click("Log the trip")
  expect clock(tab) == "Day 129, 09:40"
}

test "a printed card has an empty box for each copy, and says to tick it" {
  tab = open_tab("/")
  tab.click("Head out on trip 1")
  expect tab.is_visible(css(".checklist input:checked")) and not tab.is_visible(css(".blank"))

  print(tab)
  expect not tab.is_visible(css(".checklist input:checked"))
  expect tab.texts(css(".blank")).size == 5
  expect tab.texts(css(".checklist p")) == ["Tick each copy as you find it."]
}

test "a printed card still says which copies can't be counted on" {
  tab = open_with(["DR-120"])
  tab.click("or Servo amplifier, 30 A")
  add_part(tab, "DR-120")
  for _ in 0..2 { add_part(tab, "CR-100") }
  tab.type("Minutes outside", "120")
  tab.click("Risk parts stored too cold")
  tab.click("Head out on trip 1")

  print(tab)
  expect tab.texts(css(".tick .task")) == [
    "Find #112: Servo amplifier, 20 A",
    "Find #137: Servo amplifier, 20 A",
    "Find #131: Cold head valve motor",
    "Find #153: Cold head valve motor",
  ]
  expect tab.texts(css(".verdict"))
    == ["Stored too cold", "Dependable", "Dependable", "Unconfirmed"]
  expect tab.texts(css(".seen")).last() == "Seen 501 days ago"
}

test "a card that's longer than a sheet prints to its last step, and no further" {
  tab = open_with([
    "DR-120", "DR-210", "DR-400", "CR-100", "CR-300", "RO-103", "RO-310", "RO-500", "CA-300",
    "CA-400",
  ])
  tab.type("Minutes outside", "120")
  tab.click("Head out on trip 1")

  print(tab)
  (paper, card) = (tab.bounding_box(css("html")), tab.bounding_box(css(".checklist")))
  expect card.height > F64(sheet_height) and paper.height <= card.height + 50.0
  lines = tab.bounding_boxes(css("li"))
  expect lines.all(line => card.y <= line.y and line.y + line.height <= card.y + card.height)
  expect tab.texts(css(".task")).last() == "Walk back to the station"
}

// Stack D has 260 cm of snow, and is 7 minutes away.
const digging_card = `{"copies":[],"digging":{"stack":"d","down_to":222}}`

test "a digging card names its depth, is shared and printed, and lowers the snow when it's logged" {
  (tab, other) = (open_tab("/"), open_tab("/"))
  tab.store(:local, "card", digging_card)
  expect other.texts(css(".checklist h2")) == ["Trip card: 19 min outside"]

  print(tab)
  expect tab.texts(css("p")) == ["Dig stack D down to 222 cm."]
  expect tab.texts(css(".task")) == [
    "Walk out to stack D",
    "Dig 38 cm, until the snow is 222 cm deep",
    "Walk back to the station",
  ]
  tab.set_printing(false)

  tab.click("Log the trip")
  expect tab.is_visible("Back inside, with stack D dug down to 222 cm.")
  expect clock(other) == "Day 129, 09:19" and other.texts(css(".depth"))[3] == "222 cm of snow"
  expect other.count(css(".checklist")) == 0
}

test "a card from before there were digging trips still opens, and one that's both kinds doesn't" {
  tab = open_tab("/")
  copies = `"copies":[{"pick":{"need":{"part":"encoder","quantity":1,"takes_alternative":true},"spare":{"serial":122,"part":"encoder","box":9,"place":{"crate":"b2"},"coldest":-55,"days_unseen":49,"warm_minutes":78}},"is_found":true}]`
  tab.store(:local, "card", "\{{copies}}")
  expect tab.texts(css(".checklist h2")) == ["Trip card: 30 min outside"]
  tab.store(:local, "card", digging_card.replace(`"copies":[]`, copies))
  tab.reload()
  expect tab.count(css(".checklist")) == 0 and tab.count(css("main .alert")) == 1
}
