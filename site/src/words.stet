// How times, places and temperatures are written on the page.
import ./berm { Place }
import ./plan { Shortfall }
import ./records { Records, minutes_a_day }
import ./spare { Spare }
import ./trip { Trip }
import ./work { Digging, Effort, Step }

pub fn duration(minutes: Int) -> Text {
  if minutes < 60 { return "{minutes} min" }
  if minutes % 60 == 0 { "{minutes / 60} h" } else { "{minutes / 60} h {minutes % 60} min" }
}

pub fn clock(now: Int) -> Text {
  minute = now.floor_mod(minutes_a_day)
  "Day {now.floor_div(minutes_a_day)}, {(minute / 60).zero_pad(2)}:{(minute % 60).zero_pad(2)}"
}

pub fn days_ago(days: Int) -> Text {
  if days == 0 { "today" } else { "{days.with_noun("day", "days")} ago" }
}

pub fn celsius(degrees: Int) -> Text {
  if degrees < 0 { "−{-degrees} °C" } else { "{degrees} °C" }
}

pub fn place(place: Place) -> Text {
  match place {
    :indoors => "Indoors"
    :crate(crate) => "Crate {crate.label()}"
  }
}

pub fn in_place(place: Place) -> Text {
  if place is :crate(crate) { "in crate {crate.label()}" } else { "indoors" }
}

pub fn cold_history(spare: Spare) -> Text {
  "Rated to {celsius(spare.part.rating)}, stored down to {celsius(spare.coldest)}"
}

// How a warning about these copies ends, before a move or a find that would mark them.
pub fn too_cold_for(serials: [Int]) -> Text {
  copies = series(serials.map(serial => "#{serial}"))
  "too cold for {copies}, which would never count as dependable again."
}

// Joins names as a sentence does: "A", "A and B", or "A, B and C".
pub fn series(names: [Text]) -> Text {
  last = names.last() else return ""
  if names.size == 1 { last } else { "{names[..names.size - 1].join(", ")} and {last}" }
}

pub fn openings(trip: Trip) -> Text { "Open {series(trip.opened().map(crate => crate.label()))}" }

pub fn shortfall(missing: Shortfall) -> Text {
  Shortfall { need, pieces, reason } = missing
  why = match reason {
    :none_left => "no more on record"
    :only_too_cold => "all that's left was stored too cold"
    :over_limit(minutes) => "takes at least {minutes} min outside"
    :another_trip => "left for another trip"
  }

  if need.quantity == 1 {
    "{need.part.label}: {why}"
  } else {
    "{pieces} × {need.part.label}: {why}"
  }
}

// What stands between her and a trip's crates, such as "Dig 40 cm, move B4 and B3".
pub fn obstacles(trip: Trip) -> Text {
  if trip.steps.is_empty() { return "No trip needed" }

  crates = series(trip.lifted().map(crate => crate.label()))
  match (trip.dug_cm(), crates.is_empty()) {
    (0, true) => "Nothing in the way"
    (0, false) => "Move {crates}"
    (centimeters, true) => "Dig {centimeters} cm"
    (centimeters, false) => "Dig {centimeters} cm, move {crates}"
  }
}

// Where a trip's time goes, such as "Walk 8 min, dig 5 min, search 7 min".
pub fn efforts(trip: Trip) -> Text? {
  spent = Effort.all.filter(effort => trip.minutes_of(effort) > 0)
  if spent.is_empty() { return none }

  List
    .filled_by(spent.size, i => {
      label = if i == 0 { Text(spent[i].label) } else { spent[i].label.lower_ascii() }
      "{label} {duration(trip.minutes_of(spent[i]))}"
    })
    .join(", ")
}

pub fn digging(goal: Digging) -> Text { "Dig stack {goal.stack.letter} down to {goal.down_to} cm" }

pub fn step(step: Step, records: Records) -> Text {
  match step {
    :walk_out(stack) => "Walk out to stack {stack.letter}"
    :dig(crate, centimeters) => "Dig {centimeters} cm, down to the lid of {crate.label()}"
    :shovel(goal, centimeters) => "Dig {centimeters} cm, until the snow is {goal.down_to} cm deep"
    :open(crate) => "Open {crate.label()}"
    :unpack(_, box) => "Unpack “{records.boxes[box].label}”"
    :collect(_, spare) => "Find #{spare.serial}: {spare.part.label}"
    :lift(crate) => "Lift off {crate.label()}"
    :put_back(crate) => "Put back {crate.label()}"
    :walk_back(_) => "Walk back to the station"
  }
}

expect [0, 59, 60, 156].map(duration) == ["0 min", "59 min", "1 h", "2 h 36 min"]
expect clock(3 * minutes_a_day + 65) == "Day 3, 01:05"
expect [0, 1, 2].map(days_ago) == ["today", "1 day ago", "2 days ago"]
expect series(["A"]) == "A" and series(["A", "B", "C"]) == "A, B and C"
