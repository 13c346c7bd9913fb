import random
import ./berm { Crate, Depth, Drifts, Place, Stack }
import ./card { Card }
import ./logbook
import ./parts { Part }
import ./plan { Favor, Pick, Rest }
import ./planner
import ./records { minutes_a_day }
import ./repair { Fault }
import ./schedule { opening_at, outline, time_of }
import ./spare { Spare }
import ./stock { opening_records }
import ./trip { Trip }

fn summary(needs: [Need], records: Records, terms: Terms) -> List<Text> {
  schedule = best_schedule(needs, records, terms)
  outline(schedule) + ["warm at {time_of(schedule.warm_at)}"]
}

const cryostat = Fault.cryostat_warms.repair().needs
const drive = Fault.drive_stalls.repair().needs

test "the slow part is fetched first, though the shortlist begins with another trip" {
  expect summary(cryostat, opening_records(), Terms {})
    == ["09:00 25 #150 #152", "09:45 37 #131 #132", "warm at 14:13"]
}

test "on a short limit she digs first" {
  terms = Terms { limit_minutes: 30 }
  expect summary(cryostat, opening_records(), terms)
    == ["09:00 25 #150 #152", "09:45 17 C to 80", "10:22 30 #131 #132", "warm at 14:13"]

  var records = opening_records()
  records.set_drift(:d, 350)
  expect summary([Need { part: :supply_1000 }], records, terms)
    == ["09:00 30 D to 222", "09:50 22 D to 160", "10:32 27 #145", "warm at 13:22"]
}

test "her favor and her rest decide how the trips are split" {
  records = opening_records()
  expect summary(drive, records, Terms {}) == ["09:00 40 #121 #122 #125 #126 #127", "warm at 12:16"]
  expect summary(drive, records, Terms { favor: :ready_soonest })
    == ["09:00 39 #122 #137", "09:59 29 #108 #109 #138", "warm at 10:57"]
  expect summary(drive, records, Terms { favor: :ready_soonest, rest_minutes: 60 })
    == ["09:00 48 #122 #126 #127 #137 #138", "warm at 11:06"]
}

test "a sighting that ages at midnight slows the trip after it" {
  needs = [Need { part: :encoder }, Need { part: :rubber_belt, takes_alternative: false }]
  expect summary(needs, opening_at(138, 23, 30), Terms { limit_minutes: 30, favor: :ready_soonest })
    == ["23:30 30 #122", "00:20 19 #138", "warm at 01:18"]
}

// Alone, the trip to both stacks takes 44 minutes, and no digging trip may come before it.
test "a trip to two stacks can count on the snow that an earlier one digs" {
  var records = Records(0, Drifts {})
  records.set_drift(:c, 320)
  records.add_box("Near", :crate(:a3), [:fan], days_unseen: 0)
  records.add_box("Top", :crate(:c2), [:grease], days_unseen: 0)
  records.add_box("Other", :crate(:c2), [:adsorber], days_unseen: 0)
  needs = [Need { part: :adsorber }, Need { part: :grease }, Need { part: :fan }]
  terms = Terms { limit_minutes: 37, allows_too_cold: true }
  expect summary(needs, records, terms) == ["00:00 37 #103", "00:57 24 #101 #102", "warm at 02:33"]
}

// The slow model follows the ticket's words. It lists every way to choose copies and to share them
// among trips, and times each trip by its steps. It uses neither the drafts nor the layout.
fn every_choice(needs: [Need], records: Records, terms: Terms) -> List<List<Pick>> {
  var ways: List<List<Pick>> = [[]]
  for spare in records.spares() {
    if spare.coldest < spare.part.rating and not terms.allows_too_cold { continue }
    takers = needs.filter(need => need.accepts(spare.part))
    ways += ways.flat_map(way => {
      unmet = takers.filter(need => way.count(pick => pick.need == need) < need.quantity)
      unmet.map(need => way + [Pick { need, spare }])
    })
  }

  ways
}

fn every_split(spares: [Spare]) -> List<List<List<Spare>>> {
  if spares.is_empty() { return [[]] }

  var splits = List<List<List<Spare>>>()
  for mask in 1..2.pow(spares.size) {
    var first = List<Spare>(), others = List<Spare>()
    for i, spare in spares {
      if (mask >> i) % 2 == 1 { first.push(spare) } else { others.push(spare) }
    }

    for rest in every_split(others) { splits.push([first] + rest) }
  }

  splits
}

data Made { trips: Int = 0, openings: Int = 0, outside: Int = 0, warm_at: Int }

table round_trip(stack: Stack) -> Int {
  :a => 6
  :b => 8
  :c => 10
  :d => 14
  :e => 16
  :f => 20
  :g => 24
}

fn make_trips(split: [List<Spare>], records: Records, terms: Terms) -> Made? {
  (limit, rest) = (terms.limit_minutes, terms.rest_minutes)
  var made = Made { warm_at: records.now }, drifts = records.drifts
  var clock = max(records.now, records.came_in_at.map(at => at + rest) else records.now)
  for load in split {
    crates = Trip(load, drifts).opened()
    (stack, lid) = (crates[0].stack, crates.map(crate => crate.lid_height_cm()).min() else 0)
    loop {
      days = clock / minutes_a_day - records.today()
      aged = load.map(spare => Spare { ..spare, days_unseen: spare.days_unseen + days })
      var minutes = Trip(aged, drifts).outside_minutes
      is_fetching = minutes <= limit
      if is_fetching {
        for crate in crates { drifts.dig_to(crate) }
        for spare in load {
          made.warm_at = max(made.warm_at, clock + minutes + spare.part.warm_minutes(spare.place))
        }
      } else {
        dug = min(drifts.at(stack) - lid, 8 * (limit - round_trip(stack)))
        if dug <= 0 or crates.any(crate => crate.stack != stack) { return none }
        drifts.depths[stack] = Depth(drifts.at(stack) - dug)
        minutes = round_trip(stack) + dug.ceil_div(8)
      }

      made.trips += 1
      made.outside += minutes
      clock += minutes + rest
      if is_fetching { break }
    }

    made.openings += crates.size
  }

  made
}

fn merit(picks: [Pick], made: Made, records: Records, favor: Favor) -> List<Int> {
  warm_at = max(made.warm_at, records.now + (picks.map(it => it.spare.warm_minutes).max() else 0))
  favored: List<Int> = match favor {
    :shared_crates => [made.trips, made.openings, made.outside, warm_at]
    :least_outside => [made.outside, made.trips, made.openings, warm_at]
    :ready_soonest => [warm_at, made.trips, made.openings, made.outside]
  }

  frozen = picks.count(pick => pick.spare.coldest < pick.spare.part.rating)
  [-picks.size, frozen] + favored + [picks.count(pick => pick.spare.part != pick.need.part)]
}

fn best_merit(needs: [Need], records: Records, terms: Terms) -> List<Int>? {
  every_choice(needs, records, terms)
    .flat_map(picks => {
      outdoors = picks.map(pick => pick.spare).filter(spare => spare.place != :indoors)
      made = every_split(outdoors).filter_map(split => make_trips(split, records, terms))
      made.map(trips => merit(picks, trips, records, terms.favor))
    })
    .min()
}

fn merit_of(schedule: Schedule) -> List<Int> {
  trips = schedule.itinerary.outings.map(outing => outing.trip)
  made = Made {
    trips: trips.size,
    openings: trips.sum(trip => trip.opened().size),
    outside: trips.sum(trip => trip.outside_minutes),
    warm_at: schedule.warm_at,
  }

  merit(schedule.picks, made, schedule.itinerary.start, schedule.itinerary.terms.favor)
}

// She logs each card as the page would, on records of her own, and then fits what she has.
fn follow(schedule: Schedule, needs: [Need], start: Records, terms: Terms) {
  var records = start
  for outing in schedule.itinerary.outings {
    records.pass_time(records.rest_owed(terms.rest_minutes))
    left_at = records.now
    expect left_at == outing.starts_at() and logbook.log_card(edit records, outing.card)
    expect records.now - left_at == outing.trip.outside_minutes <= terms.limit_minutes
  }

  records.pass_time(schedule.warm_at - records.now)
  warm = records.spares().filter(spare => spare.place == :indoors and spare.warm_minutes == 0)
  expect planner.without_going_out(needs, warm, terms).picks.size == schedule.picks.size

  left_out = schedule.left_out(needs).map(piece => piece.shortfall)
  expect schedule.picks.size + left_out.sum(it => it.pieces) == needs.sum(need => need.quantity)
  for shortfall in left_out {
    expect shortfall.reason != :another_trip
    if shortfall.reason is :over_limit(minutes) { expect minutes > terms.limit_minutes }
  }
}

fn compare_with_every_schedule(needs: [Need], records: Records, terms: Terms) {
  schedule = best_schedule(needs, records, terms)
  expect merit_of(schedule) == best_merit(needs, records, terms)
  follow(schedule, needs, records, terms)
}

type OneOfThree = Int where 0 <= it <= 2
type OneOfFive = Int where 0 <= it <= 4

// Most limits in this range call for several trips, or for digging.
type TightLimit = Int where 15 <= it <= 55

data Stocked { part: OneOfThree, place: Place, is_pair: Bool, age: OneOfFive, came_in: OneOfFive }

data Situation {
  depths: [Depth; 7],
  minutes_to_midnight: u8,
  has_just_come_in: Bool,
  limit_minutes: TightLimit,
  rest_minutes: Rest,
  favor: Favor,
  allows_too_cold: Bool,
}

fn Situation.terms(self) -> Terms {
  Terms {
    limit_minutes: @limit_minutes,
    rest_minutes: @rest_minutes,
    favor: @favor,
    allows_too_cold: @allows_too_cold,
  }
}

// Runs the clock on to the evening, and lays the snow.
fn Situation.bring_about(self, edit records: Records) {
  evening = (records.today() + 1) * minutes_a_day - 1 - Int(@minutes_to_midnight)
  records.pass_time(evening - records.now)
  if @has_just_come_in { records.come_in_after(0) }
  for i, stack in Stack.all { records.set_drift(stack, @depths[i]) }
}

const few_parts: List<Part> = [:servo_20, :servo_30, :fan]

// Two of these age at the next midnight.
const ages: List<Int> = [0, 90, 200, 365, 400]

test "up to five pieces get the best of all schedules, which she can then follow" (
  rows: [Stocked; 4],
  pieces: [OneOfThree; 5],
  situation: Situation,
) {
  set_time_limit(120s)
  var records = Records(0, Drifts {})
  situation.bring_about(edit records)
  for i, row in rows {
    contents = List.filled(if row.is_pair and i < 2 { 2 } else { 1 }, few_parts[row.part])
    records.add_box("Box", row.place, contents, ages[row.age])
    if row.came_in == 4 { records.move_box(records.boxes.size - 1, :indoors) }
  }

  compare_with_every_schedule(
    needs_for(pieces.map(at => few_parts[at])),
    records,
    situation.terms(),
  )
}

fn needs_for(parts: [Part]) -> List<Need> {
  listed = Part.all.filter(part => parts.has(part))
  listed.map(part => Need { part, quantity: parts.count(other => other == part) })
}

test "any three pieces get the best schedule from the whole stock" (
  parts: [Part; 3],
  situation: Situation,
) {
  set_time_limit(120s)
  var records = opening_at(138, 9, 0)
  situation.bring_about(edit records)
  compare_with_every_schedule(needs_for(parts), records, situation.terms())
}

test "each fault of four pieces gets the best schedule from the opening stock" {
  set_time_limit(120s)
  fault = each(Fault.cryostat_warms, Fault.timing_lost, Fault.cabin_freezes)
  terms = Terms { favor: each(Favor.all), limit_minutes: each(30, 50) }
  compare_with_every_schedule(fault.repair().needs, opening_records(), terms)
}

test "ten pieces are all had, none of them too cold, in three trips at most" {
  (needs, records) = (drive + cryostat + [Need { part: :gps_clock }], opening_records())
  schedule = best_schedule(needs, records, Terms {})
  expect merit_of(schedule)[..2] == [-10, 0] and schedule.itinerary.outings.size <= 3
  follow(schedule, needs, records, Terms {})
}

const top_crates: List<Crate> = [:a3, :a2, :b4, :b3, :c2, :d3, :e2, :b2]

const hardy_parts: List<Part> = [
  :bearing, :grease, :glass_fuse, :ceramic_fuse, :adsorber, :heater_tape, :patch_cable, :fan,
]

// Seven pieces on a short limit, late on a day at whose end most sightings age.
fn late_evening(seed: u64) -> (List<Need>, Records, Terms) {
  var draws = random.new(seed)
  opening = opening_at(138, 24, -1 - draws.below(240))
  limit_minutes = 15 + draws.below(20)
  var records = Records(opening.now, opening.drifts)
  for _ in 0..14 {
    (crate, part) = (top_crates[draws.below(8)], hardy_parts[draws.below(8)])
    records.add_box("Box", :crate(crate), [part], [90, 90, 365, 0][draws.below(4)])
  }

  if draws.below(2) == 0 {
    for stack in Stack.all { records.set_drift(stack, Depth(draws.below(351))) }
  }

  (favor, rest_minutes) = (Favor.all[draws.below(3)], 5 * draws.below(13))
  terms = Terms { limit_minutes, favor, rest_minutes, allows_too_cold: draws.below(2) == 0 }
  (needs_for(List.filled_by(7, _ => records.entries[draws.below(14)].part)), records, terms)
}

// The slow model is too slow for seven pieces, so this goes by the search that it checks on five.
fn expect_least_lack(seed: u64) {
  (needs, records, terms) = late_evening(seed)
  search = Search(pieces_of(needs, records, terms), Outset(records, terms))
  best = search.best_draft(Draft(records.now)).draft.untimed
  schedule = best_schedule(needs, records, terms)
  expect merit_of(schedule)[..2] == [best.missing - 7, best.too_cold]
  follow(schedule, needs, records, terms)
}

test "a long list lacks no more than it must, though sightings age under it" (seed: u64) {
  set_time_limit(120s)
  expect_least_lack(seed)
}

// On these evenings, the most promising drafts all lose a piece or a sound copy.
test "a long list's first trips are for the copies that can't wait" {
  set_time_limit(120s)
  expect_least_lack(u64(each(7, 367, 679, 745)))
}

// She rests, heads out on the real shortlist's first trip and logs it, until that has her stay in.
fn merit_by_shortlist(needs: [Need], start: Records, terms: Terms) -> List<Int> {
  var records = start, made = Made { warm_at: start.now }
  loop {
    records.pass_time(records.rest_owed(terms.rest_minutes))
    plan = planner.shortlist(needs, records.spares(), records.drifts, terms).first() else break
    if plan.stays_indoors() { break }
    expect logbook.log_card(edit records, Card(plan))
    made.trips += 1
    made.openings += plan.trip.opened().size
    made.outside += plan.trip.outside_minutes
  }

  picks = planner.without_going_out(needs, records.spares(), terms).picks
  for entry in records.entries {
    if picks.any(pick => pick.spare.serial == entry.serial) {
      made.warm_at = max(made.warm_at, entry.warm_at)
    }
  }

  merit(
    picks.map(pick => Pick { ..pick, spare: Spare { ..pick.spare, warm_minutes: 0 } }),
    made,
    start,
    terms.favor,
  )
}

test "a long list is no worse off than by the shortlist, and lacks only what's out of reach" (
  parts: [Part; 10],
  fewer: OneOfFive,
  moves: List<(u8, Place)>,
  situation: Situation,
) {
  set_time_limit(120s)
  var records = opening_at(138, 9, 0)
  for (box, place) in moves {
    records.move_box(1 + Int(box) % (records.boxes.size - 1), place)
  }

  situation.bring_about(edit records)
  (needs, terms) = (needs_for(parts[fewer..]), situation.terms())
  schedule = best_schedule(needs, records, terms)
  expect merit_of(schedule) <= merit_by_shortlist(needs, records, terms)
  follow(schedule, needs, records, terms)

  // No copy that's left could be fetched afterward, for a piece that's missing or too cold.
  end = schedule.itinerary.end
  for need in needs {
    picks = schedule.picks.filter(pick => pick.need == need)
    for spare in end.spares() {
      if not need.accepts(spare.part) or not terms.allows(spare) { continue }
      if schedule.picks.any(pick => pick.spare.serial == spare.serial) { continue }
      is_sounder = spare.verdict() != :too_cold and picks.any(it => it.spare.verdict() == :too_cold)
      if picks.size < need.quantity or is_sounder {
        expect spare.place != :indoors and make_trips([[spare]], end, terms) is none
      }
    }
  }
}

// There are 1,024 ways to get the first five from A3, which all look better until the last piece.
test "a long list takes the shortlist's trip, where its most promising drafts all miss that" {
  near: List<Part> = [:adsorber, :bearing, :long_hose, :grease, :heater_tape]
  var records = Records(0, Drifts {})
  for _ in 0..4 { records.add_box("Near", :crate(:a3), near, days_unseen: 0) }
  records.add_box("All", :crate(:e2), near + [Part.glass_fuse], days_unseen: 0)
  expect summary(needs_for(near + [Part.glass_fuse]), records, Terms {})
    == ["00:00 28 #121 #122 #123 #124 #125 #126", "warm at 05:16"]
}

// These are hard cases for the search for the shortlist's first trip, since so many plans tie.
test "a full list is scheduled even with the stock in one crate, and one part far off or gone" {
  var records = opening_records()
  for box in 1..records.boxes.size { records.move_box(box, :crate(:a3)) }
  records.set_drift(:f, 350)
  for entry in opening_records().entries {
    if entry.part is :glass_fuse | :ceramic_fuse { records.remove_fitted(entry.serial) }
  }

  is_far = each(true, false)
  if is_far {
    records.add_box("Far", :crate(:f1), List.filled(9, Part.glass_fuse), days_unseen: 0)
  }

  needs = needs_for([
    :servo_20, :rubber_belt, :encoder, :glass_fuse, :short_hose, :viton_seal, :board_c, :supply_600,
    :thermostat, :transceiver,
  ])
  terms = Terms { limit_minutes: 80, favor: each(Favor.all), allows_too_cold: true }
  schedule = best_schedule(needs, records, terms)
  expect schedule.picks.size == if is_far { 10 } else { 9 }
  follow(schedule, needs, records, terms)
}
