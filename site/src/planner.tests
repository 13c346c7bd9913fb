import ./berm { Depth, Place, Stack }
import ./logbook
import ./parts { Part }
import ./plan { Favor, Limit, Reason, Shortfall }
import ./records { Records }
import ./repair { Fault, Repair }
import ./stock { opening_records }

fn plans_for(records: Records, needs: [Need], terms: Terms) -> List<Plan> {
  shortlist(needs, records.spares(), records.drifts, terms)
}

fn summary(records: Records, needs: [Need], terms: Terms) -> List<Text> {
  plans_for(records, needs, terms).map(plan => {
    crates = plan.trip.opened().map(crate => crate.label()).join("+")
    "{plan.picks.size} from {crates} in {plan.trip.outside_minutes}"
  })
}

// A fan and a hose are near the door in two crates, and together in one crate that's farther out.
fn near_or_together() -> Records {
  var records = Records(0, Drifts {})
  records.add_box("Fan", :crate(:c2), [:fan], days_unseen: 0)
  records.add_box("Hose", :crate(:a3), [:long_hose], days_unseen: 0)
  records.add_box("Both", :crate(:f3), [:fan, :long_hose], days_unseen: 0)
  records
}

const fan_and_hose: List<Need> = [Need { part: :fan }, Need { part: :long_hose }]

test "parts that share a crate come first, unless she favors something else" {
  (together, near) = ("2 from F3 in 28", "2 from A3+C2 in 24")
  records = near_or_together()
  expect summary(records, fan_and_hose, Terms {}) == [together, near, "1 from A3 in 13"]
  expect summary(records, fan_and_hose, Terms { favor: :least_outside })[..2] == [near, together]
  expect summary(records, fan_and_hose, Terms { favor: :ready_soonest })[..2] == [together, near]
}

test "a trip may take the whole limit, but not a minute more" {
  records = near_or_together()
  expect summary(records, fan_and_hose, Terms { limit_minutes: 28 })[0] == "2 from F3 in 28"
  expect summary(records, fan_and_hose, Terms { limit_minutes: 27 })[0] == "2 from A3+C2 in 24"
  expect summary(records, fan_and_hose, Terms { limit_minutes: 12 }).is_empty()
}

test "one copy doesn't meet two needs, and goes to the need that has no other" {
  var records = Records(0, Drifts {})
  records.add_box("Long", :crate(:a3), [:long_hose], days_unseen: 0)
  records.add_box("Short", :crate(:c2), [:short_hose], days_unseen: 0)
  best = plans_for(records, [Need { part: :short_hose }, Need { part: :long_hose }], Terms {})[0]
  expect best.picks.map(pick => (pick.need.part, pick.spare.part))
    == [(:long_hose, :long_hose), (:short_hose, :short_hose)]
}

test "staying in is offered only when everything is indoors" {
  records = opening_records()
  expect summary(records, [Need { part: :grease }], Terms {}) == ["1 from  in 0"]
  expect summary(records, [Need { part: :grease }, Need { part: :fan }], Terms {
    limit_minutes: 10,
  }).is_empty()

  expect summary(records, [], Terms {}).is_empty()
}

test "a plan says why it leaves a need short" {
  records = opening_records()
  nothing = Plan([], records.drifts)
  clock = Need { part: :gps_clock }
  cases: List<(List<Spare>, Limit, Reason)> = [
    (records.spares(), 50, :another_trip),
    (records.spares(), 24, :over_limit(25)),
    (records.spares().filter(spare => spare.place == :indoors), 50, :only_too_cold),
    ([], 50, :none_left),
  ]

  for (spares, limit_minutes, reason) in cases {
    expect nothing.shortfalls([clock], spares, records.drifts, Terms { limit_minutes })
      == [Shortfall { need: clock, pieces: 1, reason }]
  }
}

// The slow model lists every plan there is, and measures each by its finished trip. It doesn't call
// `is_sound`, on which the shortlist's claims rest.
fn every_plan(records: Records, needs: [Need], terms: Terms) -> List<Plan> {
  var ways: List<List<Pick>> = [[]]
  for spare in records.spares() {
    if spare.coldest < spare.part.rating and not terms.allows_too_cold { continue }
    takers = needs.filter(need => need.accepts(spare.part))
    ways += ways.flat_map(way => {
      unmet = takers.filter(need => way.count(pick => pick.need == need) < need.quantity)
      unmet.map(need => way + [Pick { need, spare }])
    })
  }

  plans = ways.map(way => Plan(way, records.drifts))
  plans.filter(plan => plan.trip.outside_minutes <= terms.limit_minutes)
}

fn merit(plan: Plan, favor: Favor) -> List<Int> {
  (crates, outside, ready) =
    (plan.trip.opened().size, plan.trip.outside_minutes, plan.trip.ready_minutes())
  favored: List<Int> = match favor {
    :shared_crates => [crates, outside, ready]
    :least_outside => [outside, crates, ready]
    :ready_soonest => [ready, crates, outside]
  }

  frozen = plan.picks.count(pick => pick.spare.coldest < pick.spare.part.rating)
  [-plan.picks.size, frozen]
    + favored
    + [plan.picks.count(pick => pick.spare.part != pick.need.part)]
}

type FewParts = Int where 0 <= it <= 2
type Few = Int where 1 <= it <= 2
data Stocked { part: FewParts, place: Place, shares_box: Bool, days_unseen: u16, came_in: Bool }

const few_parts: List<Part> = [:servo_20, :servo_30, :fan]

fn stocked(rows: [Stocked], depths: [(Stack, Depth)]) -> Records {
  var records = Records(0, Drifts { depths: Map.of(depths, row => row) })
  for row in rows {
    contents = List.filled(if row.shares_box { 2 } else { 1 }, few_parts[row.part])
    records.add_box("Box", row.place, contents, row.days_unseen % 500)
    if row.came_in and row.days_unseen % 3 == 0 {
      records.move_box(records.boxes.size - 1, :indoors)
    }
  }

  records
}

fn compare_with_every_plan(records: Records, needs: [Need], terms: Terms) {
  var left = every_plan(records, needs, terms)
  indoors = left.filter(other => other.stays_indoors() and other.missing(needs) == 0)
  plans = plans_for(records, needs, terms)

  // Staying in is offered once if the whole list is inside, and nothing else follows the best
  // three.
  offered = plans.filter(plan => plan.stays_indoors())
  expect offered.size == min(indoors.size, 1)
  expect offered.map(plan => merit(plan, terms.favor)).min()
    == indoors.map(other => merit(other, terms.favor)).min()
  expect offered.all(plan => indoors.any(other => Set.of(other.picks) == Set.of(plan.picks)))
  expect plans.size <= 3 or plans[3..] == offered

  for plan in plans[..min(plans.size, 3)] {
    expect left.any(other => Set.of(other.picks) == Set.of(plan.picks))
    expect merit(plan, terms.favor) == left.map(other => merit(other, terms.favor)).min()
    crates = plan.trip.opened()
    left.retain(other => not crates.all(crate => other.trip.opened().has(crate)))
  }

  // The list only ends early if there's nothing left that beats staying in with pieces missing.
  if plans.size < 3 and left.min_by(other => merit(other, terms.favor)) is some(best) {
    ties = left.filter(other => merit(other, terms.favor) == merit(best, terms.favor))
    expect ties.any(other => other.stays_indoors() and other.missing(needs) > 0)
  }
}

test "each plan on the shortlist is the best of all that are left" (
  rows: [Stocked; 5],
  depths: List<(Stack, Depth)>,
  quantities: [Few; 3],
  terms: Terms,
) {
  set_time_limit(120s)
  needs = List.filled_by(3, i => Need { part: few_parts[i], quantity: quantities[i] })
  compare_with_every_plan(stocked(rows, depths), needs, terms)
}

// The most pieces of the list that these copies could meet, however many trips that took.
fn most_pieces(needs: [Need], spares: [Spare]) -> Int {
  var ways: List<List<Need>> = [[]]
  for spare in spares {
    ways += ways.flat_map(way => {
      unmet = needs.filter(need => way.count(met => met == need) < need.quantity)
      unmet.filter(need => need.accepts(spare.part)).map(need => way + [need])
    })
  }

  ways.map(way => way.size).max() else 0
}

test "the reasons for missing pieces promise just as many as could really be had" (
  rows: [Stocked; 4],
  depths: List<(Stack, Depth)>,
  quantities: [Few; 3],
  terms: Terms,
) {
  set_time_limit(120s)
  needs = List.filled_by(3, i => Need { part: few_parts[i], quantity: quantities[i] })
  records = stocked(rows, depths)
  (spares, drifts) = (records.spares(), records.drifts)
  allowed = spares.filter(spare => terms.allows_too_cold or spare.coldest >= spare.part.rating)
  in_reach = allowed.filter(spare => Trip([spare], drifts).outside_minutes <= terms.limit_minutes)

  for plan in plans_for(records, needs, terms) + [without_going_out(needs, spares, terms)] {
    shortfalls = plan.shortfalls(needs, spares, drifts, terms)
    reasons = shortfalls.flat_map(shortfall => List.filled(shortfall.pieces, shortfall.reason))
    expect plan.picks.size + reasons.size == quantities.sum(quantity => Int(quantity))

    soon = plan.picks.size + reasons.count(reason => reason == :another_trip)
    expect soon == most_pieces(needs, in_reach)
    with_longer = soon + reasons.count(reason => reason is :over_limit(_))
    expect with_longer == most_pieces(needs, allowed)
    with_risk = with_longer + reasons.count(reason => reason == :only_too_cold)
    expect with_risk == most_pieces(needs, spares)
  }
}

test "each example repair gets the best trips from the whole opening stock" {
  set_time_limit(120s)
  terms = Terms { favor: each(Favor.all) }
  compare_with_every_plan(opening_records(), each(Fault.all).repair().needs, terms)
}

test "any three pieces get the best trips, however the whole stock has been moved about" (
  pieces: [(Part, Bool); 3],
  moves: List<(u8, Place, u8)>,
  depths: List<(Stack, Depth)>,
  terms: Terms,
) {
  set_time_limit(120s)
  var repair = Repair.empty(), records = opening_records()
  for (part, takes_alternative) in pieces {
    repair.add_one(part)
    repair.allow_alternative(part, takes_alternative)
  }

  // Only boxes with a wanted part are moved, since no other makes a difference.
  wanted = records.entries.filter(entry => repair.needs.any(need => need.accepts(entry.part)))
  for (choice, place, minutes) in moves {
    records.move_box(wanted[Int(choice) % wanted.size].box, place)
    records.pass_time(minutes)
  }

  for (stack, depth) in depths { records.set_drift(stack, depth) }
  compare_with_every_plan(records, repair.needs, terms)
}

// One box of each piece is brought in from a crate that may have frozen it, and the rest stay out.
test "with the whole list inside, she can wait for it and fit it, whatever trips there are" (
  pieces: [(Part, u8, Crate); 2],
  favor: Favor,
  limit_minutes: Limit,
) {
  set_time_limit(120s)
  var repair = Repair.empty(), records = opening_records()
  for (part, choice, crate) in pieces {
    if repair.needs.any(need => need.part == part) { continue }
    repair.add_one(part)
    copies = records.entries.filter(entry => entry.part == part)
    box = copies[Int(choice) % copies.size].box
    for place in [Place.crate(crate), :indoors] { records.move_box(box, place) }
  }

  terms = Terms { limit_minutes, favor, allows_too_cold: true }
  compare_with_every_plan(records, repair.needs, terms)
  records.pass_time(staying_in(records, repair.needs, terms).trip.ready_minutes())
  warm = staying_in(records, repair.needs, terms)
  expect logbook.fit(edit records, warm, repair.needs)
}

fn staying_in(records: Records, needs: [Need], terms: Terms) -> Plan {
  plans_for(records, needs, terms).first_where(plan => plan.stays_indoors())
    else panic("not offered")
}

test "sound parts that are still warming can be waited for, though three trips are sooner" {
  var records = Records(0, Drifts {})
  for crate in [Crate.a1, :c2, :g1] {
    records.add_box("Out", :crate(crate), [:adsorber], days_unseen: 0)
  }

  records.add_box("In", :crate(:a3), [:adsorber], days_unseen: 0)
  records.move_box(4, :indoors)
  expect summary(records, [Need { part: :adsorber }], Terms { favor: :ready_soonest })
    == ["1 from C2 in 17", "1 from A1 in 23", "1 from G1 in 37", "1 from  in 0"]
}

test "every example repair gets a trip from the opening stock" (fault: Fault, favor: Favor) {
  expect not plans_for(opening_records(), fault.repair().needs, Terms { favor }).is_empty()
}

// This is a hard case for the search, since the limit and the crates rule nothing out.
test "a full list is planned even with all the stock in one crate" (favor: Favor) {
  set_time_limit(120s)
  var records = opening_records()
  for box in 1..records.boxes.size { records.move_box(box, :crate(:a3)) }
  parts: List<Part> = [
    :servo_20, :rubber_belt, :encoder, :glass_fuse, :short_hose, :viton_seal, :board_c, :supply_600,
    :thermostat, :transceiver,
  ]
  terms = Terms { limit_minutes: 120, favor, allows_too_cold: true }
  expect plans_for(records, parts.map(part => Need { part }), terms).map(plan => plan.picks.size)
    == [10]
}
