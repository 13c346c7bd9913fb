import test_tabs { BrowserTab, becomes_true, css, open_tab, wait }
import ./helpers { open_snowed_in, open_with, style_of }

with test_tabs

fn caption(tab: BrowserTab) -> Text { tab.texts(css(".caption"))[0] }

// The trip walks for minutes 1 to 4, lifts B4 by 6, empties B3 by 15, lifts it by 18, digs until
// 23, empties B2 by 31, restacks by 36, and is home at 40.
test "dragging through the trip shows each minute's work" {
  tab = open_tab("/")
  cases: List<(Int, Text, List<Text>, List<Text>, Int)> = [
    (4, "Walk out to stack B", [], [], 0),
    (5, "Lift off B4", ["B4"], [], 0),
    (13, "Find #125: Drive belt, silicone", ["B4"], ["B3"], 1),
    (23, "Dig 40 cm, down to the lid of B2", ["B3", "B4"], [], 3),
    (24, "Open B2", ["B3", "B4"], ["B2"], 3),
    (34, "Put back B3", ["B4"], [], 5),
    (40, "Walk back to the station", [], [], 5),
  ]

  for (minute, doing, aside, open, parcels) in cases {
    tab.type("Minute of the trip", "{minute}")
    expect caption(tab) == "Min {minute} · {doing}"
    expect tab.texts(css(".crate.aside")) == aside and tab.texts(css(".crate.ajar")) == open
    expect tab.count(css(".parcel")) == parcels
  }
}

test "a rehearsal can be paused, ends by itself, and changes no records" {
  tab = open_tab("/")
  tab.click("Rehearse")
  wait(9s)
  tab.click("Pause")
  wait(9s)
  expect caption(tab).starts_with("Min 23 ")
  expect tab.texts(css(".depth"))[1] == "160 cm of snow"
  tab.click("Rehearse")
  wait(9s)
  expect caption(tab) == "Watch the trip, or drag through it"
  expect tab.texts(css(".depth"))[1] == "200 cm of snow" and tab.is_disabled("Undo")
}

test "choosing another trip stops a rehearsal" {
  tab = open_tab("/")
  tab.click("Rehearse")
  wait(15s)
  tab.click("Trip 2")
  wait(2s)
  expect caption(tab) == "Watch the trip, or drag through it"
}

test "there's nothing to rehearse if she stays indoors" {
  expect open_tab("/").is_visible("Rehearse")
  expect not open_with(["grease"]).is_visible("Rehearse")
}

test "she stands by the stack that she's at, and ends at the door" {
  tab = open_tab("/")
  for (minute, x) in [(3, 192), (20, 312), (37, 192), (40, 150)] {
    tab.type("Minute of the trip", "{minute}")
    expect style_of(tab, ".technician").contains("{x}px")
  }
}

test "each step of the timeline is as wide as it's long" {
  tab = open_with(["DR-310"])  // The trip walks three legs to C2, which is on top.
  for i, minutes in [3, 1, 1, 4, 2, 1, 1, 1, 3] {
    expect style_of(tab, ".steps span:nth-child({i + 1})").contains("flex-grow: {minutes}")
  }
}

fn snow_at_d(tab: BrowserTab) -> Text { tab.texts(css(".depth"))[3] }

test "each scheduled trip is rehearsed through the snow that it will meet" {
  tab = open_snowed_in()
  desk = tab.stored(:local, "desk")
  tab.click("Rehearse scheduled trip 2")
  expect tab.texts(css(".subject")) == ["The trip on Day 129, 09:50"]
  expect snow_at_d(tab) == "222 cm of snow"
  expect [".pit", ".route", ".crate.opened"].map(mark => tab.count(css(mark))) == [1, 1, 0]
  wait(3s)
  expect caption(tab) == "Min 8 · Dig 62 cm, until the snow is 160 cm deep"
  expect snow_at_d(tab) == "160 cm of snow"

  tab.click("Rehearse scheduled trip 3")
  expect snow_at_d(tab) == "160 cm of snow" and tab.texts(css(".crate.opened")) == ["D2"]
  wait(3s)
  expect caption(tab) == "Min 8 · Lift off D3"

  // That one has now ended, and is about to rewind, which mustn't stop the next.
  wait(8s)
  expect caption(tab).starts_with("Min 27 ")
  tab.click("Rehearse scheduled trip 1")
  expect snow_at_d(tab) == "350 cm of snow"
  wait(3s)
  expect caption(tab).starts_with("Min 8 ") and tab.stored(:local, "desk") == desk
}

test "the picture goes back to the shortlist when she picks from that, or the trip is rescheduled" {
  tab = open_tab("/")
  tab.click("Cryostat warms")
  tab.click("Rehearse scheduled trip 1")
  expect tab.texts(css(".crate.opened")) == ["D3"] and tab.count(css(".selected")) == 0
  tab.click("Trip 1")
  expect tab.texts(css(".crate.opened, .subject")) == ["C1", "A single trip"]
  expect caption(tab) == "Watch the trip, or drag through it"

  tab.click("Rehearse scheduled trip 2")
  tab.type("Rest between trips", "30")
  expect tab.texts(css(".selected h2")) == ["Open C1"] and tab.is_visible("A single trip")
}

test "the picture goes back to the single trip that she picked, and not to the first" {
  tab = open_tab("/")
  for step in ["Cryostat warms", "Trip 2", "Rehearse scheduled trip 2"] { tab.click(step) }
  expect tab.texts(css(".subject")) == ["The trip on Day 129, 09:45"]
  tab.type("Rest between trips", "30")
  expect tab.texts(css(".subject, .selected h2")) == ["A single trip", "Open C2 and D3"]
}

test "on a phone, rehearsing a scheduled trip brings the picture into view" {
  tab = open_snowed_in()
  tab.resize(360, 640)
  expect tab.bounding_box("Rehearse scheduled trip 3").y
    > tab.bounding_box(css(".theater")).y + 640.0
  tab.click("Rehearse scheduled trip 3")
  expect becomes_true(5s, () => -1.0 <= tab.bounding_box(css(".theater")).y < 300.0)
}
