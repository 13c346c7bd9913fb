import test_tabs { css }
import ./helpers { open_with }

with test_tabs

test "each copy shows what's in its way, its time, its sighting and its verdict" {
  tab = open_with(["DR-120"])
  expect tab.texts(css(".copy .home"))
    == ["Crate C2", "Crate B2", "Crate E1", "Crate F2", "Crate A3"]
  expect tab.texts(css(".copy .obstacles")) == [
    "Nothing in the way",
    "Dig 40 cm, move B4 and B3",
    "Dig 20 cm, move E2",
    "Dig 130 cm, move F3",
    "Nothing in the way",
  ]
  expect tab.texts(css(".copy .time strong"))
    == ["1 h 17 min", "3 h 6 min", "3 h 13 min", "3 h 26 min", "2 h 53 min"]
  expect tab.texts(css(".copy .time small"))[1] == "30 min out, 2 h 36 min to warm"
  expect tab.texts(css(".copy .seen"))[2] == "Seen 501 days ago"
  expect tab.texts(css(".copy .verdict"))
    == ["Dependable", "Dependable", "Unconfirmed", "Dependable", "Stored too cold"]
}

test "a copy's bar is drawn to the scale of the slowest" {
  tab = open_with(["DR-120"])
  segment = ".copy:nth-child(2) [data-effort"
  for (effort, tip) in [
    ("walking", "Walk 8 min"), ("digging", "Dig 5 min"), ("unstacking", "Unstack 10 min"),
    ("searching", "Search 7 min"),
  ] {
    expect tab.attribute(css("{segment}={effort}]"), "data-tip") == tip
  }

  // That's 156 of 206.
  expect tab.attribute(css("{segment}=warming]"), "style")?.contains("75.7%") == true
}

test "turning down an alternative takes its copies off the ranking" {
  tab = open_with(["DR-120"])
  expect tab.count(css(".copy .alternative")) == 3
  expect tab.texts(css(".ranking h3 small"))
    == ["DR-120 (rated to −40 °C) or DR-130 (rated to −55 °C)"]
  tab.click("or Servo amplifier, 30 A")
  expect tab.texts(css(".ranking h3 small")) == ["DR-120 (rated to −40 °C)"]
  expect tab.texts(css(".copy .home")) == ["Crate C2", "Crate A3"]
}

test "two copies in one box are told apart by their serials" {
  tab = open_with(["Fuse, 20 A glass"])
  expect tab.texts(css(".copy > :first-child > *"))[..6]
    == ["Crate A2", "#108", "Fuse tin", "Crate A2", "#109", "Fuse tin"]
}
