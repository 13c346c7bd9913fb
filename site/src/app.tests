import test_tabs { css, open_tab, role }

with test_tabs

test "the stock can be searched, and a row leads to its crate" {
  tab = open_tab("/")
  tab.click("All stock")
  tab.type(css(".stock input[type=search]"), "RO-500")
  expect tab.texts(css("tbody .verdict")) == ["Dependable", "Dependable", "Stored too cold"]
  expect tab.texts(css("tbody tr:has(.danger) td")) == [
    "GPS clock module RO-500",
    "#182",
    "Readout",
    "Indoors",
    "Rescued from A3",
    "−20 °C",
    "−70 °C",
    "7 days ago",
    "Stored too cold",
  ]

  tab.click("Look at #104 in crate A1")
  tab.click("#104 isn't there")
  tab.click("Close")
  expect tab.count(css("tbody .verdict")) == 2
}

test "resetting the station can be undone" {
  tab = open_tab("/")
  tab.click("Head out on trip 1")
  tab.click("Log the trip")
  tab.click("How it works")
  tab.click("Reset the station")
  expect tab.texts(css(".clock")) == ["Day 129, 09:00"]
  tab.click(css(".toast button", text: "Undo"))
  expect tab.texts(css(".clock")) == ["Day 129, 09:40"]
}
