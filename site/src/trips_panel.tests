import test_tabs { BrowserTab, css, open_tab }
import ./helpers { clock, in_box, move, open_with, style_of }

with test_tabs

fn titles(tab: BrowserTab) -> List<Text> { tab.texts(css(".trip h2")) }

test "the first screen's best trip gets everything from one stack" {
  tab = open_tab("/")
  expect titles(tab) == ["Open B3 and B2", "Open A2 and C2", "Open B3 and C2"]
  expect tab.texts(css(".trip .pieces")) == ["5 of 5", "4 of 5", "4 of 5"]

  // That's 8 to walk, 5 to dig, 10 to unstack, 12 for two crates and two boxes, and 5 to search.
  expect tab.texts(css(".selected .outside")) == ["40 min outside, 10 to spare"]

  // One at a time, the five would take 30 + 30 + 19 + 19 + 19 minutes.
  expect tab.texts(css(".selected .obstacles"))
    == ["Dig 40 cm, move B4 and B3. Sharing the work saves 1 h 17 min."]
  expect tab.texts(css(".selected .ready")) == ["Warm in 3 h 16 min"]  // The amplifier takes 156.
  expect tab.texts(css(".selected dt")) == ["B3", "B2"]
  expect tab.texts(css(".selected .part")) == [
    "Drive belt, silicone",
    "Fuse, 20 A ceramic",
    "Fuse, 20 A ceramic",
    "Servo amplifier, 30 A",
    "Absolute encoder",
  ]
}

test "a tighter limit drops the trips that don't fit, and says what's left behind" {
  tab = open_tab("/")
  tab.type("Minutes outside", "25")
  expect tab.texts(css(".selected .outside")) == ["21 min outside, 4 to spare"]
  expect tab.texts(css(".selected .shortfalls li")) == [
    "Servo amplifier, 20 A: left for another trip",
    "Absolute encoder: takes at least 30 min outside",
  ]
  tab.reload()
  expect tab.value("Minutes outside") == "25"
}

test "when nothing fits, the page says why, and doesn't blame what's indoors" {
  tab = open_with(["grease", "bearing", "bearing"])
  tab.type("Minutes outside", "10")
  expect tab.is_visible("No trip fits")
  expect tab.texts(css(".shortfalls li")) == ["2 × Pinion bearing: takes at least 50 min outside"]
}

test "what she favors changes the order" {
  tab = open_with(["DR-120", "DR-310", "DR-210"])
  tab.type("Minutes outside", "60")
  expect titles(tab)[0] == "Open F2"
  tab.type("Favor", "Least time out")
  expect titles(tab)[0] == "Open B3 and B2"
  tab.type("Favor", "Ready soonest")
  expect titles(tab)[0] == "Open B2 and C2"
}

test "a part that was stored too cold is a last resort, and is never called dependable" {
  tab = open_with(["DR-120"])
  tab.type("Minutes outside", "15")
  expect titles(tab).is_empty()
  tab.click("Risk parts stored too cold")
  expect titles(tab) == ["Open A3"]
  expect tab.texts(css(".trip .verdict")) == ["Stored too cold"]
  tab.type("Minutes outside", "20")
  expect titles(tab) == ["Open C2", "Open A3"]
}

test "her choice of trip lasts until it's off the shortlist" {
  tab = open_tab("/")
  tab.click("Trip 2")
  tab.type("Minutes outside", "45")
  expect tab.texts(css(".selected h2")) == ["Open A2 and C2"]
  tab.type("Minutes outside", "25")
  expect tab.texts(css(".selected h2")) == ["Open B3"]
}

test "an empty list says what to do" {
  expect open_with([]).has_text(css(".trips"), "Add the parts that the repair needs")
}

test "a trip's bar is drawn against the limit, and its alternatives are marked" {
  tab = open_tab("/")
  for (effort, width) in [("walking", 16), ("digging", 10), ("unstacking", 20), ("searching", 34)] {
    expect style_of(tab, ".selected [data-effort={effort}]").contains("width: {width}%")
  }

  expect tab.texts(css(".selected .part:not(.alternative)")) == ["Absolute encoder"]
}

test "a need that's partly met says how many are left, and why" {
  tab = open_with(["RO-500", "RO-500", "RO-500"])
  tab.type("Minutes outside", "120")
  expect tab.texts(css(".selected .shortfalls li"))
    == ["1 × GPS clock module: all that's left was stored too cold"]
}

// One clock is in A1, one is out of reach in G1, and the third once froze.
test "missing pieces that have different reasons are each given their own" {
  tab = open_with(["RO-500", "RO-500", "RO-500", "RO-500"])
  expect tab.texts(css(".selected .shortfalls li")) == [
    "1 × GPS clock module: takes at least 54 min outside",
    "1 × GPS clock module: all that's left was stored too cold",
    "1 × GPS clock module: no more on record",
  ]
}

fn open_with_frozen_belt_inside() -> BrowserTab {
  tab = open_with(["Drive belt, neoprene"])
  move(tab, "Summer leftovers", "Look in crate A3", "Indoors")
  tab
}

test "a too-cold part that's inside can be fitted, though three trips are better" {
  tab = open_with_frozen_belt_inside()
  expect titles(tab) == ["Open C2", "Open B3", "Open E2"]
  expect tab.texts(css(".outside strong")) == ["17 min", "19 min", "23 min"]
  three = tab.texts(css(".trip"))

  tab.click("Risk parts stored too cold")
  expect titles(tab) == ["Open C2", "Open B3", "Open E2", "Stay indoors"]
  expect tab.texts(css(".trip"))[..3] == three
  expect tab.texts(css(".trip:nth-of-type(4) :is(.pieces, .verdict, .ready)"))
    == ["1 of 1", "Stored too cold", "Warm in 40 min"]
  expect tab.is_disabled("Fit the parts")

  tab.click("Wait")
  expect clock(tab) == "Day 129, 09:40"
  tab.click("Fit the parts")
  expect tab.count(css(".need")) == 0
  expect in_box(tab, "Look indoors", "Summer leftovers", "li small").map(line => Text(line[..4]))
    == ["#112", "#114", "#115"]
}

test "four cards go two by two on a desktop, and one under another on a phone" {
  tab = open_with_frozen_belt_inside()
  tab.click("Risk parts stored too cold")
  for (width, columns) in [(1920, 2), (1280, 2), (360, 1)] {
    tab.resize(width, 800)
    cards = tab.bounding_boxes(css(".trip"))
    expect cards.map(card => cards.count(other => other.y == card.y)) == List.filled(4, columns)
    expect not tab.overflows_horizontally(css("html, .trip"))
  }
}
