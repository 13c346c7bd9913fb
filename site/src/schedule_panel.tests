import test_tabs { BrowserTab, css, open_tab }
import ./helpers {
  add_part, clock, open_snowed_in, open_with, pass_on, saved_text, scheduled_head_out, set_snow,
}

with test_tabs

// Each row of the schedule on a line, and then what's left out and how it ends.
fn rows(tab: BrowserTab) -> List<Text> {
  lines = List.filled_by(tab.count(css(".schedule ol > li")), at => {
    row = ".schedule ol > li:nth-child({at + 1})"
    parts = tab.texts(css("{row}:not(.rest) :is(.when, h3, .minutes, .serial), {row}.rest > *"))
    parts.join(" | ").replace("Day 129, ", "")
  })

  lines + tab.texts(css(".left-out li, .outcome"))
}

fn open_at(fault: Str, limit: Int) -> BrowserTab {
  tab = open_tab("/")
  tab.click(fault)
  tab.type("Minutes outside", "{limit}")
  tab
}

const cryostat: List<Text> = [
  "09:00 | Open D3 | 25 min | #150 | #152",
  "09:25 | Rest for 20 min",
  "09:45 | Open C1 | 37 min | #131 | #132",
  "Back in service Day 129, 14:13",
]

test "a repair that follows its schedule is back in service when that said" {
  tab = open_at("Cryostat warms", 50)
  expect rows(tab) == cryostat
  expect tab.texts(css(".totals")) == ["2 trips, 1 h 2 min outside"]
  expect tab.texts(css(".schedule dt")) == ["D3", "C1"]
  expect tab.texts(css(".schedule .verdict")) == List.filled(4, "Dependable")
  expect tab.texts(css(".schedule .primary")) == ["Head out"]
  expect tab.texts(css(".trips .heading h2, .selected :is(h2, strong)"))
    == ["Single trips", "Open C1", "40 min"]

  tab.click(scheduled_head_out)
  tab.click("Log the trip")
  tab.reload()
  expect clock(tab) == "Day 129, 09:25"
  expect rows(tab) == ["Already inside | #150 | #152"] + cryostat[1..]
  expect tab.texts(css(".schedule .primary")) == ["Rest"]

  tab.click("Rest")
  expect clock(tab) == "Day 129, 09:45" and tab.count(css(".checklist, .rest")) == 0
  tab.press("enter")
  tab.click("Log the trip")
  expect rows(tab).last() == cryostat.last() and tab.count(css(".outing, .rest")) == 0
  tab.click("Wait")
  tab.click("Fit the parts")
  expect clock(tab) == "Day 129, 14:13" and tab.count(css(".schedule")) == 0
}

// README.md walks through this one.
test "“Timing lost” takes two trips and a wait, and leaves 79 copies in stock" {
  tab = open_tab("/")
  tab.click("Timing lost")
  expect rows(tab) == [
    "Already inside | #101",
    "09:00 | Open D2 | 43 min | #146 | #147",
    "09:43 | Rest for 20 min",
    "10:03 | Open A1 | 25 min | #104",
    "Back in service Day 129, 11:21",
  ]

  for step in [scheduled_head_out, "Log the trip", "Rest", scheduled_head_out, "Log the trip"] {
    tab.click(step)
  }

  expect clock(tab) == "Day 129, 10:28"
  tab.click("Wait")
  expect clock(tab) == "Day 129, 11:21"
  tab.click("Fit the parts")
  tab.click("All stock")
  expect tab.has_text(css(".stock"), "1–25 of 79")
}

test "a copy that wasn't there is scheduled again, and Undo takes back the rest that's owed" {
  tab = open_at("Cryostat warms", 50)
  tab.click(scheduled_head_out)
  tab.click("Found #152")
  tab.click("Log the trip")
  expect rows(tab) == [
    "Already inside | #150",
    "09:25 | Rest for 20 min",
    "09:45 | Open B1 | 50 min | #119",
    "10:35 | Rest for 20 min",
    "10:55 | Open C1 | 37 min | #131 | #132",
    "Back in service Day 129, 15:23",
  ]

  tab.click("Undo")
  expect rows(tab) == cryostat and tab.is_visible(scheduled_head_out)
}

test "a trip from the shortlist earns a rest too, which the shortlist doesn't make her take" {
  tab = open_at("Cryostat warms", 50)
  tab.click("Head out on trip 1")
  tab.click("Log the trip")
  expect tab.texts(css(".rest > *")) == ["Day 129, 09:40", "Rest for 20 min"]
  tab.click("Head out on trip 1")
  tab.click("Log the trip")
  expect clock(tab) == "Day 129, 10:04"
}

test "records from before there were rests owe none" {
  tab = open_at("Cryostat warms", 50)
  tab.click(scheduled_head_out)
  tab.click("Log the trip")
  expect tab.is_visible("Rest")
  saved = saved_text(tab, "desk")
  tab.store(:local, "desk", saved.replace(`,"came_in_at":186325`, ""))
  tab.reload()
  expect rows(tab)[1..] == ["09:25 | Open C1 | 37 min | #131 | #132", cryostat[3]]
}

test "a rest that's taken in one tab is taken in all, and a double click doesn't send her out" {
  (tab, other) = (open_at("Cryostat warms", 50), open_tab("/"))
  tab.click(scheduled_head_out)
  other.click("Log the trip")
  tab.double_click("Rest")
  expect clock(other) == "Day 129, 09:45" and other.is_visible(scheduled_head_out)
  expect other.count(css(".checklist")) == 0
}

test "a short limit brings a digging trip" {
  expect rows(open_at("Cryostat warms", 30)) == [
    "09:00 | Open D3 | 25 min | #150 | #152",
    "09:25 | Rest for 20 min",
    "09:45 | Dig stack C down to 80 cm | 17 min",
    "10:02 | Rest for 20 min",
    "10:22 | Open C1 | 30 min | #131 | #132",
    "Back in service Day 129, 14:13",
  ]
}

test "deep snow takes two digging trips, and the first one's card outlasts a reload" {
  tab = open_snowed_in()
  later: List<Text> = [
    "09:30 | Rest for 20 min",
    "09:50 | Dig stack D down to 160 cm | 22 min",
    "10:12 | Rest for 20 min",
    "10:32 | Open D2 | 27 min | #145",
    "Back in service Day 129, 13:22",
  ]
  expect rows(tab) == ["09:00 | Dig stack D down to 222 cm | 30 min"] + later

  tab.click(scheduled_head_out)
  tab.reload()
  expect tab.texts(css(".checklist :is(h2, p)"))
    == ["Trip card: 30 min outside", "Dig stack D down to 222 cm."]
  tab.click("Log the trip")
  expect clock(tab) == "Day 129, 09:30" and tab.texts(css(".depth"))[3] == "222 cm of snow"
  expect rows(tab) == later
}

test "a digging card keeps its depth as the snow changes, until the snow is that low" {
  (tab, other) = (open_snowed_in(), open_tab("/", browser: "other"))
  tab.click(scheduled_head_out)
  set_snow(other, "D", 300)
  pass_on("desk", from: other, to: tab)
  expect tab.texts(css(".checklist :is(h2, p)"))
    == ["Trip card: 24 min outside", "Dig stack D down to 222 cm."]

  set_snow(other, "D", 222)
  pass_on("desk", from: other, to: tab)
  expect tab.is_disabled("Log the trip")
  expect tab.texts(css(".checklist .alert"))
    == ["The snow on record is that low already, so this trip can't be logged."]
}

test "logging a digging trip schedules afresh, though her favor then prefers a later finish" {
  tab = open_with(["DR-310", "DR-311", "RO-290", "RO-310", "CA-210"])
  tab.type("Minutes outside", "40")
  expect rows(tab).last() == "Back in service Day 129, 12:40"
  expect tab.texts(css(".outing h3"))[0].starts_with("Dig stack")
  tab.click(scheduled_head_out)
  tab.click("Log the trip")
  expect rows(tab).last() == "Back in service Day 129, 12:47"
}

test "her favor and her rest schedule it again" {
  tab = open_tab("/")
  expect rows(tab) == [
    "09:00 | Open B3 and B2 | 40 min | #125 | #126 | #127 | #121 | #122",
    "Back in service Day 129, 12:16",
  ]
  tab.type("Favor", "Ready soonest")
  expect tab.texts(css(".minutes, .outcome strong")) == ["39 min", "29 min", "Day 129, 10:57"]
  tab.type("Rest between trips", "60")
  expect tab.texts(css(".minutes, .outcome strong")) == ["48 min", "Day 129, 11:06"]
}

test "with a piece out of reach, it says why, and only when the others are warm" {
  tab = open_with(["Pinion bearing", "Heater tape"])
  tab.type("Minutes outside", "30")
  expect rows(tab) == [
    "09:00 | Open B4 | 15 min | #128",
    "Pinion bearing: takes at least 33 min outside, even once dug out",
    "The other pieces are warm by Day 129, 09:39",
  ]

  tab.type("Minutes outside", "10")
  expect rows(tab) == [
    "Pinion bearing: takes at least 33 min outside, even once dug out",
    "Heater tape: takes at least 15 min outside, even once dug out",
    "Nothing on the list can be had on these terms.",
  ]
}

test "a short limit with no rest keeps what's inside and what's in reach, and leaves out the others" {
  tab = open_at("Timing lost", 20)
  tab.type("Rest between trips", "0")
  expect rows(tab) == [
    "Already inside | #101",
    "09:00 | Open C2 | 17 min | #139",
    "GPS clock module: takes at least 25 min outside, even once dug out",
    "Fiber transceiver: takes at least 27 min outside, even once dug out",
    "The other pieces are warm by Day 129, 10:02",
  ]
}

test "a part that was stored too cold is left out, unless she'll risk it" {
  tab = open_at("Cabin freezes", 50)
  expect tab.texts(css(".left-out li")) == ["Backup battery: all that's left was stored too cold"]
  expect not tab.has_text(css(".schedule"), "Back in service")

  tab.click("Risk parts stored too cold")
  expect tab.texts(css(".minutes, .outcome")) == ["48 min", "Back in service Day 129, 15:08"]
  expect tab.texts(css(".schedule dd:has(.danger) :is(.serial, .verdict)"))
    == ["#158", "Stored too cold"]
}

fn set_clock(tab: BrowserTab, day: Int, minute: Int) {
  saved = saved_text(tab, "desk")
  tab.store(:local, "desk", saved.replace(`"now":186300`, "\"now\":{day * 1440 + minute}"))
}

test "a trip after midnight is timed by the next day's sightings" {
  tab = open_with(["Absolute encoder", "Drive belt, neoprene"])
  tab.click("or Drive belt, silicone")
  tab.type("Minutes outside", "30")
  tab.type("Favor", "Ready soonest")
  set_clock(tab, 138, 23 * 60 + 30)
  expect rows(tab) == [
    "Day 138, 23:30 | Open B2 | 30 min | #122",
    "Day 139, 00:00 | Rest for 20 min",
    "Day 139, 00:20 | Open C2 | 19 min | #138",
    "Back in service Day 139, 01:18",
  ]
}

// #122 was seen on Day 80.
test "a copy has the verdict that it will have when its trip starts, and may be lost to its age" {
  tab = open_with(["Absolute encoder"])
  tab.type("Minutes outside", "30")
  set_clock(tab, 445, 23 * 60 + 50)
  expect tab.texts(css(".schedule h3")) == ["Dig stack B down to 160 cm", "Open B2"]
  expect tab.texts(css(".schedule .verdict")) == ["Unconfirmed"]

  tab.type("Minutes outside", "25")
  tab.store(:local, "desk", saved_text(tab, "desk").replace(":642230", ":246230"))
  expect clock(tab) == "Day 170, 23:50"
  expect tab.texts(css(".left-out li")) == [
    "Absolute encoder: takes at least 27 min outside, even once dug out, since its sighting will have aged before you can go",
  ]
}

test "a list of more than five pieces is said to be perhaps not the best, and ten are all had" {
  tab = open_tab("/")
  expect tab.count(css(".caveat")) == 0
  add_part(tab, "GPS clock module")
  expect tab.texts(css(".caveat"))
    == ["With more than 5 pieces, this may not be the best schedule there is."]

  for part in ["CR-100", "CR-203", "CR-410", "CR-300"] { add_part(tab, part) }
  expect tab.count(css(".schedule .serial")) == 10 and tab.count(css(".schedule .danger")) == 0
  expect tab.count(css(".outing")) <= 3 and tab.has_text(css(".outcome"), "Back in service")
}

test "the schedule is above the shortlist, and fits a desktop and a phone" {
  tab = open_at("Cryostat warms", 30)
  for width in [1440, 1000, 700, 360] {
    tab.resize(width, 800)
    schedule = tab.bounding_box(css(".schedule"))
    expect schedule.y + schedule.height <= tab.bounding_box(css(".trips")).y
    expect not tab.overflows_horizontally(css("html, .schedule, .outing"))
  }
}
