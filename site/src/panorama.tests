import test_tabs { becomes_true, css, open_tab, wait }
import ./helpers { open_with }

with test_tabs

test "the picture marks what the selected trip opens, lifts and digs" {
  tab = open_tab("/")
  expect tab.texts(css(".crate.opened")) == ["B2", "B3"]
  expect tab.texts(css(".crate.lifted")) == ["B3", "B4"]
  expect tab.attribute(css(".pit"), "height") == "23"  // That's 40 cm, where a crate's 80 are 46.

  tab.click("Trip 2")
  expect tab.texts(css(".crate.opened")) == ["A2", "C2"]
  expect tab.texts(css(".crate.lifted")) == ["A3"]
  expect tab.count(css(".pit")) == 0
  expect tab.attribute(css(".route"), "d")?.ends_with("H480") == true  // That's at stack C.
}

test "a crate has a dot for each copy that the repair could use" {
  tab = open_with(["DR-901"])
  expect tab.texts(css(".crate:has(.copy-dot)")) == ["A2", "B3", "C1", "E2", "F2"]
  expect tab.count(css(".copy-dot")) == 9
  tab.click("or Fuse, 20 A ceramic")
  expect tab.count(css(".copy-dot")) == 5
}

test "with nothing to fetch, the picture shows only the berm and its snow" {
  tab = open_with([])
  expect tab.count(css(".crate")) == 19 and tab.count(css(".crate.opened, .route")) == 0
  expect tab.texts(css(".depth"))[..2] == ["60 cm of snow", "200 cm of snow"]
}

test "the snow is drawn as deep as the records say" {
  tab = open_tab("/")
  outline = tab.attribute(css(".bank"), "d") else ""
  expect outline.contains(" 320 161 H400 ")  // Stack B has 200 cm, which is 115 above the ground.
}

test "on a phone, the picture follows her to a far stack" {
  tab = open_tab("/")
  tab.resize(360, 740)
  tab.click("Cabin freezes")
  tab.type("Minute of the trip", "25")
  wait(2s)
  expect becomes_true(5s, () => 0.0 < tab.bounding_box("Look in crate E1").x < 300.0)
}
