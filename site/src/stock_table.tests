import test_tabs { BrowserTab, css, open_tab }

with test_tabs

fn open_stock() -> BrowserTab {
  tab = open_tab("/")
  tab.click("All stock")
  tab
}

fn serials(tab: BrowserTab) -> List<Int> {
  tags = tab.texts(css("tbody td:nth-child(2)"))
  tags.map(tag => tag.strip_prefix("#")?.to_int() else panic("it isn't a serial")).sorted()
}

fn search(tab: BrowserTab, typed: Str) -> List<Int> {
  tab.type(css(".stock input[type=search]"), typed)
  serials(tab)
}

test "a search shows the copies of what “Add a part” offers, and the rows that have its words" {
  tab = open_stock()
  expect search(tab, "fuses") == [108, 109, 125, 126, 127, 135, 136, 162, 170, 171]
  expect search(tab, "DR120") == [112, 137]
  expect search(tab, "oring") == [105, 115, 132, 140, 148]
  expect search(tab, "batteries") == [103, 158, 178, 179]
  expect search(tab, "#137") == [137]
}

test "a filter narrows those copies" {
  tab = open_stock()
  _ = search(tab, "fuses")
  tab.click("Filter by Place")
  tab.click("Crate C1")
  expect serials(tab) == [135, 136]
}

// "Add a part" offers both thermostats for A2, which is in CA-210 and CA-211.
test "a crate's name finds only the rows that have the words" {
  tab = open_stock()
  for typed in ["A2", " a2 ", "crate A2"] { expect search(tab, typed) == [108, 109, 110, 111] }
  expect search(tab, "thermostat A2").is_empty()
}
