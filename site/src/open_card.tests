import random
import test_tabs { css, open_tab, wait }
import ./helpers { clock, in_box, move, open_with, saved_text, stock_search, toast_undo, unticked }

with test_tabs

test "the card and its ticks outlast a reload, until it's logged" {
  tab = open_tab("/")
  tab.click("Head out on trip 1")
  tab.click("Found #122")
  tab.reload()
  expect tab.texts(css(".checklist h2")) == ["Trip card: 40 min outside"]
  expect unticked(tab) == ["Find #122: Absolute encoder"]

  tab.click("Log the trip")
  expect clock(tab) == "Day 129, 09:40" and tab.is_focused(css(".trips"))
  tab.reload()
  expect tab.count(css(".checklist")) == 0
  expect in_box(tab, "Look indoors", "Workbench", "li small").map(line => Text(line[..4]))
    == ["#121", "#125", "#126", "#127"]
  tab.click("All stock")
  tab.type(stock_search, "DR-210")
  expect tab.texts(css("tbody td:nth-child(2)")) == ["#134", "#157", "#167"]
}

test "a second tab shows the same card, and undoing its trip doesn't reopen it" {
  first = open_tab("/")
  first.click("Head out on trip 1")
  second = open_tab("/")
  expect second.texts(css(".checklist li")) == first.texts(css(".checklist li"))

  second.click("Log the trip")
  for tab in [first, second] {
    expect tab.count(css(".checklist")) == 0 and clock(tab) == "Day 129, 09:40"
  }

  second.click("Undo")
  for tab in [first, second] {
    expect tab.count(css(".checklist")) == 0 and clock(tab) == "Day 129, 09:00"
  }
}

test "a trip that's open in two tabs is logged once" {
  (first, second) = (open_tab("/"), open_tab("/"))
  first.click("Head out on trip 1")
  card = first.stored(:local, "card")
  first.click("Log the trip")
  expect second.count(css(".checklist")) == 0

  // It's as if the browser had died between saving the records and clearing the card.
  second.store(:local, "card", card)
  expect second.is_disabled("Log the trip")
  expect second.has_text(css(".checklist"), "These copies have moved")
  expect clock(second) == "Day 129, 09:40"
}

type Ending = log | not_now | escape
type Happening = tick | reload | reopen | change_tab | wait_an_hour | other_records

// Each tab is on another screen. She ticks in either, and ends the trip in either.
test "whatever happens while she's out, every tab has her card as she left it, until she ends it" {
  set_time_limit(120s)
  (trip, ending) = (each(1..=3), each(Ending.all))
  var draws = random.new(u64(3 * trip + Int(ending)))
  var (tab, other) = (open_tab("/"), open_tab("/"))
  other.click("All stock")
  tab.click("Timing lost")
  tab.click("Drive stalls")
  tab.click("Head out on trip {trip}")
  (steps, copies) = (tab.texts(css(".checklist li")), tab.texts(css(".tick .task")))

  var missing = Set<Text>()
  for _ in 0..12 {
    match Happening.all[draws.below(Happening.all.size)] {
      :tick => {
        line = copies[draws.below(copies.size)]
        tab.click(css(".tick .task", text: line))
        if missing.has(line) { _ = missing.swap_remove(line) } else { _ = missing.add(line) }
      }
      :reload => tab.reload()
      :reopen => {
        tab.close()
        tab = open_tab("/")
      }
      :change_tab => (tab, other) = (other, tab)
      :wait_an_hour => wait(1h)
      :other_records => {
        saved = saved_text(tab, "desk")
        tab.store(:local, "desk", saved.replace(`"quantity":2`, `"quantity":3`))
      }
    }

    for shown in [tab, other] {
      expect shown.texts(css(".checklist li")) == steps
      expect Set.of(unticked(shown)) == missing
    }
  }

  match ending {
    :log => tab.click("Log the trip")
    :not_now => tab.click("Not now")
    :escape => tab.press("escape")
  }

  other.reload()
  minutes = if ending != :log { "00" } else if trip == 1 { "40" } else { "30" }
  for shown in [tab, other] {
    expect shown.count(css(".checklist")) == 0 and clock(shown) == "Day 129, 09:{minutes}"
  }
}

test "a saved card that can't be read is dropped and said to be, and the records are untouched" {
  tab = open_with(["DR-901", "DR-901"])
  tab.click("Head out on trip 1")
  desk = tab.stored(:local, "desk")
  saved = saved_text(tab, "card")
  damaged = [
    Text(saved.first_bytes(40)),
    "\{}",
    `{"copies":[]}`,
    saved.replace("glass_fuse", "penguin"),
    saved.replace(`"serial":109`, `"serial":108`),
    saved.replace(`{"crate":"a2"}`, `"indoors"`),
  ]

  for text in damaged {
    tab.store(:local, "card", text)
    tab.reload()
    expect tab.count(css(".checklist")) == 0 and tab.stored(:local, "desk") == desk
    expect tab.texts(css("main .alert"))
      == ["Your saved trip card couldn't be read, so it was dropped, and nothing on it was logged."]
  }

  tab.click("Timing lost")
  expect tab.count(css("main .alert")) == 0 and tab.stored(:local, "card") is none
}

test "a card for copies that have moved outlasts a reload too, until she closes it" {
  tab = open_tab("/")
  move(tab, "Drive electronics", "Look in crate B2", "Crate C2, −20 °C")
  tab.click("Head out on trip 1")

  // A toast is the one thing that the card doesn't cover.
  tab.click(toast_undo)
  tab.reload()
  expect tab.has_text(css(".checklist"), "These copies have moved")
  expect tab.is_disabled("Log the trip")
  tab.click("Not now")
  expect tab.count(css(".checklist")) == 0
}

test "a trip can be ticked and logged even if the browser can't save its card" {
  tab = open_tab("/")
  tab.set_storage_full(true)
  tab.click("Head out on trip 1")
  tab.click("Found #122")
  tab.click("Log the trip")
  expect clock(tab) == "Day 129, 09:40"
  expect tab.has_text(css(".toast"), "1 struck from the records")
}
