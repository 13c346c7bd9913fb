import random
import test_tabs { BrowserTab, css, open_tab }
import ./berm { Crate }
import ./helpers { mark_missing, stock_search }
import ./part_search
import ./parts { Part }
import ./stock

with test_tabs

fn open_stock() -> BrowserTab {
  tab = open_tab("/")
  tab.click("All stock")
  tab
}

fn serials(tab: BrowserTab) -> List<Int> {
  tags = tab.texts(css("tbody td:nth-child(2)"))
  tags.map(tag => tag.strip_prefix("#")?.to_int() else panic("it isn't a serial")).sorted()
}

fn search(tab: BrowserTab, typed: Str) -> List<Int> {
  tab.type(stock_search, typed)
  serials(tab)
}

test "the stock can be searched, and a row leads to its crate" {
  tab = open_stock()
  tab.type(stock_search, "RO-500")
  expect tab.texts(css("tbody .verdict")) == ["Dependable", "Dependable", "Stored too cold"]
  expect tab.texts(css("tbody tr:has(.danger) td")) == [
    "GPS clock module RO-500",
    "#182",
    "Readout",
    "Indoors",
    "Rescued from A3",
    "−20 °C",
    "−70 °C",
    "7 days ago",
    "Stored too cold",
  ]

  mark_missing(tab, 104, "Look at #104 in crate A1")
  expect tab.count(css("tbody .verdict")) == 2
}

test "a copy is found by its number, as the page writes it" {
  tab = open_stock()
  tab.type(stock_search, "#104")
  expect tab.texts(css("tbody td:first-child")) == ["GPS clock module RO-500"]
}

test "a row is found by each name that it shows" {
  tab = open_stock()
  cells = tab.texts(css("tbody tr:first-child td"))

  // The three columns that are left out are figures, which are for sorting.
  for shown in cells[..5] + cells[8..] {
    tab.type(stock_search, shown)
    expect tab.texts(css("tbody td")).has(cells[1])
  }
}

test "a search shows the copies of what “Add a part” offers, and the rows that have its words" {
  tab = open_stock()
  expect search(tab, "fuses") == [108, 109, 125, 126, 127, 135, 136, 162, 170, 171]
  expect search(tab, "DR120") == [112, 137]
  expect search(tab, "oring") == [105, 115, 132, 140, 148]
  expect search(tab, "batteries") == [103, 158, 178, 179]
  expect search(tab, "#137") == [137]
}

test "a filter narrows those copies" {
  tab = open_stock()
  _ = search(tab, "fuses")
  tab.click("Filter by Place")
  tab.click("Crate C1")
  expect serials(tab) == [135, 136]
  tab.press("escape")
  tab.click("Reset")
  expect tab.has_text(css(".stock"), "1–25 of 83")
}

// "Add a part" offers both thermostats for A2, which is in CA-210 and CA-211.
test "a crate's name finds only the rows that have the words" {
  tab = open_stock()
  for typed in ["A2", " a2 ", "crate A2"] { expect search(tab, typed) == [108, 109, 110, 111] }
  expect search(tab, "thermostat A2").is_empty()
}

// One or two pieces of a copy's names, each of which may be run together or made plural.
fn draw_search(edit draws: random.Rng, part: Part, box: Str) -> Text {
  names = [part.label, part.number, part.system.label, box]
  var typed = List<Text>()
  for _ in 0..=draws.below(2) {
    name = names[draws.below(names.size)].replace(",", "")
    joined = if draws.below(2) == 0 { name.replace(" ", "").replace("-", "") } else { name }
    own = joined.words().list().map(word => Text(word))
    word = own[draws.below(own.size)]
    typed.push(match draws.below(3) {
      0 => word
      1 => "{word}s"
      else => Text(word.first_bytes(2 + draws.below(4)))
    })
  }

  typed.join(" ")
}

test "whatever she types, the table has just the rows with those words and the parts on offer" {
  set_time_limit(120s)
  var draws = random.new(u64(each(1..=3)))
  (tab, records) = (open_stock(), stock.opening_records())
  tab.type("Rows per page", "100")
  spares = records.spares()
  for _ in 0..25 {
    sample = spares[draws.below(spares.size)]
    typed = draw_search(edit draws, sample.part, records.boxes[sample.box].label)
    asked = typed.lower_ascii().words().list().map(word => Text(word))
    names_crate = Crate.all.any(crate => asked.has(crate.label().lower_ascii()))
    expected = spares.filter(spare => {
      Spare { serial, part, box, place, .. } = spare
      cells = "{part.label} {part.number} #{serial} {part.system.label} {words.place(place)} "
        + "{records.boxes[box].label} {spare.verdict().label}"
      asked.all(word => cells.lower_ascii().contains(word))
        or (not names_crate and part_search.search(typed).has(part))
    })

    expect (typed, search(tab, typed)) == (typed, expected.map(spare => spare.serial))
  }
}
