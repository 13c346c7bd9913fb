// A schedule of the trips for a whole repair. The scheduler only proposes which copies to fetch
// together, and in what order. This adds the rests and the digging, and gives all the times.
import ./berm { Drifts }
import ./card { Card }
import ./logbook { is_on_bench }
import ./outing { Outing, digging_for }
import ./plan { Pick, Plan, Shortfall, Terms, are_wanted }
import ./records { Records }
import ./repair { Need }
import ./spare { Spare, aging_days, fresh_days }
import ./trip { Trip }

// The copies to use that are inside already, and those to fetch on each trip.
pub data Proposal { indoors: List<Pick> = [], loads: List<List<Pick>> = [] }

// The records when her next trip can start.
pub fn rested(take records: Records, terms: Terms) -> Records {
  claim result.entries == records.entries and result.boxes == records.boxes
  claim identical(result.drifts, records.drifts) and result.came_in_at == records.came_in_at
  claim result.now
    == if records.came_in_at is some(at) {
      max(records.now, at + terms.rest_minutes)
    } else {
      records.now
    }

  var later = records
  later.pass_time(later.rest_owed(terms.rest_minutes))
  later
}

// The trips that she makes one after another, which take the records from `start` to `end`.
pub type Itinerary {
  pub readonly start: Records,
  pub readonly terms: Terms,
  pub readonly outings: List<Outing> = [],
  pub readonly end: Records,
}
  // Each trip meets the records that the one before leaves, as soon as she has rested.
  claim every at, outing in @outings {
    identical(outing.before, rested(if at == 0 { @start } else { @outings[at - 1].after }, @terms))
  }
  claim identical(@end, if @outings.last() is some(last) { last.after } else { @start })

  // She's never out for longer than her limit, nor sent out again before she has rested.
  claim every outing in @outings {
    outing.ends_at() - outing.starts_at() <= @terms.limit_minutes
  }
  claim every at in 1..@outings.size {
    @outings[at].starts_at() == @outings[at - 1].ends_at() + @terms.rest_minutes
  }
  claim if @outings.first() is some(first) and @start.came_in_at is some(came_in_at) {
    first.starts_at() >= came_in_at + @terms.rest_minutes
  }

  // What a trip fetches stays on the workbench, and no other trip goes for it.
  claim every outing in @outings {
    every sought in outing.card.copies { is_on_bench(sought.pick.spare.serial, @end) }
  }
  claim every later in 0..@outings.size {
    every earlier in 0..later { are_apart(@outings[earlier].card, @outings[later].card) }
  }

spec fn Itinerary.fetches_only(self, picks: [Pick]) -> Bool {
  every outing in @outings {
    every sought in outing.card.copies { picks.has(sought.pick) }
  }
}

spec fn are_apart(one: Card, other: Card) -> Bool {
  every mine in one.copies {
    every theirs in other.copies { mine.pick.spare.serial != theirs.pick.spare.serial }
  }
}

// Adds a trip, unless it couldn't be logged or would be over her limit.
fn Itinerary.add(edit self, card: Card) -> Bool {
  claim identical(@start, old @start) and @terms == old @terms
  claim every outing in @outings { outing.card == card or (old @outings).has(outing) }

  outing = Outing.on(card, rested(@end, @terms)) else return false
  if outing.trip.outside_minutes > @terms.limit_minutes { return false }
  @end = outing.after
  @outings.push(outing)
  true
}

// Adds a trip for these copies, after as few digging trips as bring it within her limit. It returns
// false if no digging would.
fn Itinerary.fetch(edit self, load: [Pick]) -> Bool {
  claim identical(@start, old @start) and @terms == old @terms
  claim every outing in @outings {
    (old @outings).has(outing) or every sought in outing.card.copies { load.has(sought.pick) }
  }

  plan = Plan(load, @end.drifts)
  card = Card(plan)
  while not @add(card) {
    digging = digging_for(plan.trip, @end.drifts, @terms.limit_minutes) else return false
    if not @add(Card.to_dig(digging)) { return false }
  }

  true
}

// `picks` has every copy that the repair will use, and `warm_at` is when the last of them is warm.
pub type Schedule {
  pub readonly itinerary: Itinerary,
  pub readonly picks: List<Pick>,
  pub readonly warm_at: Int,
}
  claim every pick in @picks { is_warm_by(@warm_at, pick.spare.serial, @itinerary.end) }
  claim @itinerary.fetches_only(@picks)

spec fn is_warm_by(time: Int, serial: Int, records: Records) -> Bool {
  any entry in records.entries {
    entry.serial == serial
      and records.boxes[entry.box].place == :indoors
      and records.now + records.warming_left(entry) <= time
  }
}

// There's none if the proposal breaks her terms, or has a trip that can't be made.
pub fn Schedule.from(
  proposal: Proposal,
  needs: [Need],
  records: Records,
  terms: Terms,
) -> Schedule? {
  claim if result is some(schedule) {
    identical(schedule.itinerary.start, records)
      and schedule.itinerary.terms == terms
      and are_wanted(schedule.picks, needs, records.spares(), terms)
  }

  picks = proposal.indoors + proposal.loads.flat_map(load => load)
  if not are_wanted(picks, needs, records.spares(), terms) { return none }

  var itinerary = Itinerary { start: records, terms, end: records }
  for load in proposal.loads {
    invariant itinerary.fetches_only(picks)

    prove every pick in load { picks.has(pick) }
    if not itinerary.fetch(load) { return none }
  }

  warm_at = try all_warm_at(picks, itinerary.end)
  Schedule { itinerary, picks, warm_at }
}

// There's no such time unless they're all indoors.
fn all_warm_at(picks: [Pick], records: Records) -> Int? {
  claim if result is some(time) {
    every pick in picks { is_warm_by(time, pick.spare.serial, records) }
  }

  inside = records.spares().filter(spare => spare.place == :indoors)
  var latest = records.now
  for pick in picks {
    spare = try inside.first_where(spare => spare.serial == pick.spare.serial)
    latest = max(latest, records.now + spare.warm_minutes)
  }

  latest
}

// `is_too_late` says that a copy is within her limit now, but that its sighting will have aged by
// the time that she could go for it.
pub data LeftOut { shortfall: Shortfall, is_too_late: Bool }

// The pieces that it leaves out. The minutes for one that's out of reach are those once it's dug
// out.
pub fn Schedule.left_out(self, needs: [Need]) -> List<LeftOut> {
  Itinerary { start, terms, .. } = @itinerary
  (plan, no_snow) = (Plan(@picks, start.drifts), Drifts {})
  if plan.missing(needs) == 0 { return [] }

  unused = rested(start, terms).spares().filter(spare => {
    needs.any(need => need.accepts(spare.part))
      and not @picks.any(pick => pick.spare.serial == spare.serial)
  })

  at_first = plan.shortfalls(needs, unused, no_snow, terms)
  aged = unused.map(spare => aged_out_of_reach(spare, terms))
  plan.shortfalls(needs, aged, no_snow, terms).map(shortfall => LeftOut {
    shortfall,
    is_too_late: shortfall.reason is :over_limit(_)
      and at_first.any(first => first.need == shortfall.need and first.reason == :another_trip),
  })
}

// The copy with the least stale sighting that would put it over her limit, if any would.
fn aged_out_of_reach(spare: Spare, terms: Terms) -> Spare {
  for days in [spare.days_unseen, fresh_days + 1, aging_days + 1] {
    aged = Spare { ..spare, days_unseen: max(days, spare.days_unseen) }
    if Trip([aged], Drifts {}).outside_minutes > terms.limit_minutes { return aged }
  }

  spare
}
