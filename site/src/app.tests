import test_tabs { becomes_true, css, open_tab, wait }
import ./helpers {
  clock, head_out, mark_missing, move_in_open_sheet, reset, saved_text, stock_search, toast_undo,
}

with test_tabs

test "the stock can be searched, and a row leads to its crate" {
  tab = open_tab("/")
  tab.click("All stock")
  tab.type(stock_search, "RO-500")
  expect tab.texts(css("tbody .verdict")) == ["Dependable", "Dependable", "Stored too cold"]
  expect tab.texts(css("tbody tr:has(.danger) td")) == [
    "GPS clock module RO-500",
    "#182",
    "Readout",
    "Indoors",
    "Rescued from A3",
    "−20 °C",
    "−70 °C",
    "7 days ago",
    "Stored too cold",
  ]

  mark_missing(tab, 104, "Look at #104 in crate A1")
  expect tab.count(css("tbody .verdict")) == 2
}

test "a copy is found by its number, as the page writes it" {
  tab = open_tab("/")
  tab.click("All stock")
  tab.type(stock_search, "#104")
  expect tab.texts(css("tbody td:first-child")) == ["GPS clock module RO-500"]
}

test "a row is found by each name that it shows" {
  tab = open_tab("/")
  tab.click("All stock")
  cells = tab.texts(css("tbody tr:first-child td"))

  // The three columns that are left out are figures, which are for sorting.
  for shown in cells[..5] + cells[8..] {
    tab.type(stock_search, shown)
    expect tab.texts(css("tbody td")).has(cells[1])
  }
}

test "resetting the station can be undone" {
  tab = open_tab("/")
  tab.click("Head out on trip 1")
  tab.click("Log the trip")
  reset(tab, "Forget it all")
  expect clock(tab) == "Day 129, 09:00"
  tab.click(toast_undo)
  expect clock(tab) == "Day 129, 09:40"
}

test "the keyboard brings up an alternative's caveat, and the minutes behind a bar" {
  tab = open_tab("/")
  for (before, tip) in [
    ("One more Servo amplifier, 20 A", "Set its current limit to 20 A."),
    (head_out, "Walk 8 min, dig 5 min, unstack 10 min, search 17 min"),
    ("Head out on trip 3", "Walk 10 min, search 7 min"),  // Next is the ranking's first copy.
  ] {
    tab.focus(before)
    tab.press("tab")
    wait(1s)
    expect tab.texts(css("[role=tooltip]")) == [tip]
  }
}

test "no screen has a tooltip that only a mouse can bring up" {
  reachable = [
    "button, input, [tabindex='0']",
    "label:has(input[data-tip])",
    ".copy:has(button[data-tip]) .effort-bar > *, .trip:has(button[data-tip]) .effort-bar > *",
    ".copy [data-effort=warming]",  // The row spells this one out.
    ".verdict",                     // The sheet for the copy's place spells this one out.
  ].join(", ")

  tab = open_tab("/")
  for step in ["Head out on trip 1", "Log the trip", "Look indoors", "Close", "All stock"] {
    tab.click(step)
    expect tab.count(css("[data-tip]:not({reachable})")) == 0
  }
}

test "every screen fits a phone" {
  tab = open_tab("/")
  tab.resize(360, 740)
  for step in ["Cabin freezes", "Head out on trip 1", "Log the trip", "All stock"] {
    tab.click(step)
    expect not tab.overflows_horizontally(css("html"))
  }
}

test "on a phone, the picture follows her to a far stack" {
  tab = open_tab("/")
  tab.resize(360, 740)
  tab.click("Cabin freezes")
  tab.type("Minute of the trip", "25")
  wait(2s)
  expect becomes_true(5s, () => 0.0 < tab.bounding_box("Look in crate E1").x < 300.0)
}

test "records that can't be read give way to the opening stock" {
  tab = open_tab("/")
  tab.store(:local, "desk", `{"records":{"now":5,"drifts":{},"boxes":[],"entries":[]},"repair":{}}`)
  tab.store(:local, "terms", `{"limit_minutes":0}`)
  tab.reload()
  expect tab.texts(css(".selected .outside")) == ["40 min outside, 10 to spare"]
}

test "the page says so when it has set her records aside, and keeps their text" {
  tab = open_tab("/")
  tab.click("Look in crate A1")
  move_in_open_sheet(tab, "Cabin controls", "Crate B2, −55 °C")
  damaged = saved_text(tab, "desk").first_bytes(1000)
  tab.store(:local, "desk", damaged)
  tab.reload()
  expect tab.texts(css("main .alert p")) == [
    "Your saved records couldn't be read, so this is the opening stock. It doesn't know what you've moved, used or let freeze.",
  ]

  tab.click("Timing lost")
  expect tab.stored(:local, "desk.unread") == damaged
}

test "whatever was saved is either read back or said to be unreadable, on each screen" {
  (key, name) = each(("desk", "records"), ("terms", "limit"))
  tab = open_tab("/")
  tab.click("Clear list")
  tab.type("Minutes outside", "25")
  saved = saved_text(tab, key)
  out_of_range = saved.replace(":25", ":-25").replace(`"coldest":-70`, `"coldest":0`)

  for text in [saved.first_bytes(9), "[]", out_of_range, saved] {
    tab.store(:local, key, text)
    for screen in ["All stock", "Plan a trip"] {
      tab.click(screen)
      expect tab.texts(css("main .alert")).map(alert => alert.starts_with("Your saved {name}"))
        == if text == saved { [] } else { [true] }
    }
  }
}

test "saved records in which two copies share a serial give way too" {
  tab = open_tab("/")
  tab.click("Head out on trip 1")
  tab.click("Log the trip")
  saved = saved_text(tab, "desk")
  for (serial, time) in [(999, "Day 129, 09:40"), (101, "Day 129, 09:00")] {
    tab.store(:local, "desk", saved.replace(`"serial":102`, "\"serial\":{serial}"))
    tab.reload()
    expect clock(tab) == time
  }
}

test "clicking and typing at random breaks nothing" {
  set_time_limit(120s)
  tab = open_tab("/")
  tab.run_random_steps(150)
  expect tab.count(css(".masthead")) == 1
}

test "“How it works” explains rests and digging trips" {
  tab = open_tab("/")
  tab.click("How it works")
  expect tab.texts(css(".about dt"))[5..] == ["Rests", "Digging trips"]
  expect tab.has_text(css(".about"), "For up to 5 pieces it's the best schedule there is.")
}

test "“How it works” explains lost copies" {
  tab = open_tab("/")
  tab.click("How it works")
  expect tab.has_text(css(".about"), "Lost copies are those that you unticked on a trip card")
  expect tab.has_text(css(".about"), "the coldest place that this box has been in, from the loss")
  expect tab.has_text(css(".about"), "it misses any cold that the copy met outside that box")
}
