import ./records { minutes_a_day }
import ./stock { opening_records }
import ./words

// Each trip as its start, its minutes, and its copies or the depth that it digs down to.
pub fn outline(schedule: Schedule) -> List<Text> {
  schedule.itinerary.outings.map(outing => {
    serials = outing.trip.spares.map(spare => spare.serial).sorted().map(serial => "#{serial}")
    job = if outing.card.digging is some(digging) {
      "{digging.stack.letter} to {digging.down_to}"
    } else {
      serials.join(" ")
    }

    "{time_of(outing.starts_at())} {outing.trip.outside_minutes} {job}"
  })
}

pub fn time_of(now: Int) -> Text {
  words.clock(now).cut_text(", ").1 else panic("it has a time")
}

pub fn opening_at(day: Int, hour: Int, minute: Int) -> Records {
  var records = opening_records()
  records.pass_time(day * minutes_a_day + 60 * hour + minute - records.now)
  records
}

fn pick_of(serial: Int, records: Records) -> Pick {
  spare = records.spares().first_where(spare => spare.serial == serial) else panic("no such copy")
  Pick { need: Need { part: spare.part }, spare }
}

// Lays out trips for these copies, for a list that has just their parts.
fn lay_out(loads: [List<Int>], records: Records, terms: Terms) -> Schedule? {
  picks = loads.map(load => load.map(serial => pick_of(serial, records)))
  needs = picks.flat_map(load => load.map(pick => pick.need))
  Schedule.from(Proposal { loads: picks }, needs, records, terms)
}

fn outline_of(loads: [List<Int>], records: Records, terms: Terms) -> List<Text>? {
  lay_out(loads, records, terms).map(schedule => outline(schedule))
}

test "a trip meets the snow that the one before leaves, and its parts warm from its own end" {
  schedule = lay_out([[152], [145]], opening_records(), Terms {}) else panic("they fit")

  // By itself, the second would dig 100 cm and take 40 minutes.
  expect outline(schedule) == ["09:00 24 #152", "09:44 37 #145"]
  expect time_of(schedule.warm_at) == "14:12"  // The adsorber takes 288 minutes, from 09:24.
}

test "the first trip waits for the rest that's owed" {
  var records = opening_records()
  records.come_in_after(10)
  records.pass_time(5)
  for (rest_minutes, start) in [(0, "09:15"), (5, "09:15"), (60, "10:10")] {
    expect outline_of([[128]], records, Terms { rest_minutes }) == ["{start} 15 #128"]
  }
}

test "there are as few digging trips as will do, and each digs as far as it may" {
  cases: List<(Int, Int, List<Text>)> = [
    (184, 30, ["09:00 30 #145"]),
    (185, 30, ["09:00 18 D to 160", "09:38 27 #145"]),
    (312, 30, ["09:00 30 D to 184", "09:50 30 #145"]),
    (313, 30, ["09:00 30 D to 185", "09:50 18 D to 160", "10:28 27 #145"]),
  ]

  for (depth, limit_minutes, expected) in cases {
    var records = opening_records()
    records.set_drift(:d, depth)
    expect outline_of([[145]], records, Terms { limit_minutes }) == expected
  }
}

test "no digging is done for a trip to two stacks, nor for one that it can't bring within the limit" {
  records = opening_records()
  expect outline_of([[128, 152]], records, Terms { limit_minutes: 31 }) == ["09:00 31 #128 #152"]
  expect outline_of([[128, 152]], records, Terms { limit_minutes: 30 }) is none
  expect outline_of([[145]], records, Terms { limit_minutes: 26 }) is none
}

test "a trip is timed by the sightings as they'll be when it starts" {
  terms = Terms { limit_minutes: 30 }
  expect outline_of([[122], [138]], opening_at(138, 23, 9), terms)
    == ["23:09 30 #122", "23:59 17 #138"]
  expect outline_of([[122], [138]], opening_at(138, 23, 10), terms)
    == ["23:10 30 #122", "00:00 19 #138"]
}

test "a proposal is refused if it fetches a copy twice, or one that was too cold without her leave" {
  records = opening_records()
  expect lay_out([[128], [128]], records, Terms {}) is none
  expect lay_out([[112]], records, Terms {}) is none
  expect lay_out([[112]], records, Terms { allows_too_cold: true }) is not none
}

fn reasons(part: Need, records: Records, terms: Terms) -> List<(Shortfall, Bool)> {
  nothing = Schedule.from(Proposal {}, [part], records, terms) else panic("it breaks no terms")
  nothing.left_out([part]).map(piece => (piece.shortfall, piece.is_too_late))
}

test "a piece that's out of reach is given its minutes once dug out" {
  need = Need { part: :bearing }
  expect reasons(need, opening_records(), Terms { limit_minutes: 30 })
    == [(Shortfall { need, pieces: 1, reason: :over_limit(33) }, false)]
}

// The handiest encoder takes 25 minutes once it's dug out, for as long as its sighting is fresh.
test "a piece that's left out for the age of its sighting is given the minutes that it will take then" {
  need = Need { part: :encoder }
  expect reasons(need, opening_at(170, 23, 50), Terms { limit_minutes: 25 })
    == [(Shortfall { need, pieces: 1, reason: :over_limit(27) }, true)]
}
