// The scheduler's quick arithmetic. It weighs far too many schedules to work out their steps, so it
// times these drafts, and only the best is laid out in full.
import ./berm { Stack, crate_height_cm }
import ./plan { Favor, Pick, Terms }
import ./ranking { rank_copies }
import ./records { Records, minutes_a_day }
import ./repair { Need }
import ./schedule { Proposal }
import ./spare { Sighting, aging_days, fresh_days }
import ./work { dug_cm_a_minute, open_minutes, unpack_minutes }

// Snow is measured here in the minutes that it would take to dig to the ground. That loses nothing,
// since each lid is a whole number of minutes high.
expect crate_height_cm % dug_cm_a_minute == 0

// How far down a stack has to be dug.
pub data Pit { stack: Int, lid: Int }

// A copy that a need could take. One that's indoors has no pit.
pub data Choice {
  pick: Pick,
  pit: Pit?,
  walking: Int,
  unstacking: Int,
  warming: Int,
  warm_no_sooner: Int,
  fresh_until: Int,
  aging_until: Int,
  is_too_cold: Bool,
}

pub type Choices = List<Frozen<Choice>>

// The copies that her terms allow for a need, in the ranking's order.
pub fn choices_for(need: Need, records: Records, terms: Terms) -> Choices {
  rows = rank_copies(need, records.spares(), records.drifts)
  rows.filter(row => terms.allows(row.spare)).map(row => {
    spare = row.spare
    seen_on = records.today() - spare.days_unseen
    pit = row.trip.opened()
      .first()
      .map(crate => Pit { stack: Int(crate.stack), lid: crate.lid_height_cm() / dug_cm_a_minute })

    Frozen.of(Choice {
      pick: Pick { need, spare },
      pit,
      walking: row.trip.minutes_of(:walking),
      unstacking: row.trip.minutes_of(:unstacking),
      warming: spare.part.warm_minutes(spare.place),
      warm_no_sooner: records.now + spare.warm_minutes,
      fresh_until: (seen_on + fresh_days + 1) * minutes_a_day,
      aging_until: (seen_on + aging_days + 1) * minutes_a_day,
      is_too_cold: row.is_too_cold(),
    })
  })
}

pub fn Choice.serial(self) -> Int { @pick.spare.serial }

pub fn Choice.search_minutes(self, clock: Int) -> Int {
  if clock < @fresh_until { return Sighting.fresh.search_minutes }
  if clock < @aging_until { Sighting.aging.search_minutes } else { Sighting.stale.search_minutes }
}

// Whether a trip that starts then could fetch it, if it were dug out.
pub fn Choice.is_in_reach(self, clock: Int, terms: Terms) -> Bool {
  alone = @walking + @unstacking + open_minutes + unpack_minutes + @search_minutes(clock)
  @pit is none or alone <= terms.limit_minutes
}

// The copies that one trip fetches. `handling` is all its work at the crates but digging and
// searching, which depend on the trips before it.
pub data Load {
  members: Choices = [],
  pits: List<Pit> = [],
  walking: Int = 0,
  handling: Int = 0,
  openings: Int = 0,
  warming: Int = 0,
}

pub fn Load.plus(self, choice: Frozen<Choice>) -> Load {
  pit = choice.pit else panic("only what's outdoors is fetched")
  var shared_unstacking = 0, is_open = false, is_unpacked = false
  for member in @members {
    other = member.pit else continue
    if other.stack != pit.stack { continue }
    shared_unstacking = max(shared_unstacking, min(member.unstacking, choice.unstacking))
    if other.lid == pit.lid { is_open = true }
    if member.pick.spare.box == choice.pick.spare.box { is_unpacked = true }
  }

  var more = copy self
  more.members.push(choice)
  match more.pits.find_where(other => other.stack == pit.stack) {
    some(at) => more.pits[at].lid = min(more.pits[at].lid, pit.lid)
    none => more.pits.push(pit)
  }

  more.walking = max(@walking, choice.walking)
  more.warming = max(@warming, choice.warming)
  more.handling += choice.unstacking - shared_unstacking
  if not is_unpacked { more.handling += unpack_minutes }
  if not is_open {
    more.handling += open_minutes
    more.openings += 1
  }

  more
}

// Its minutes outside if it starts then, with no digging to do.
pub fn Load.dug_out_minutes(self, clock: Int) -> Int {
  @walking + @handling + @members.sum(member => member.search_minutes(clock))
}

pub fn Load.digging_minutes(self, snow: [Int]) -> Int {
  @pits.sum(pit => max(0, snow[pit.stack] - pit.lid))
}

// What a schedule is judged by. Less is better.
pub data Tally {
  missing: Int = 0,
  too_cold: Int = 0,
  trips: Int = 0,
  openings: Int = 0,
  outside: Int = 0,
  warm_at: Int,
  alternatives: Int = 0,
}

// Adds what a copy counts for, whichever trip fetches it.
pub fn Tally.with_copy(self, choice: Choice) -> Tally {
  var more = self
  more.warm_at = max(@warm_at, choice.warm_no_sooner)
  if choice.is_too_cold { more.too_cold += 1 }
  if choice.pick.spare.part != choice.pick.need.part { more.alternatives += 1 }
  more
}

pub type Rank = (Int, Int, Int, Int, Int, Int, Int)

// This is the shortlist's order, with trips and then openings in place of its crates.
pub fn Tally.rank(self, favor: Favor) -> Rank {
  match favor {
    :shared_crates => (@missing, @too_cold, @trips, @openings, @outside, @warm_at, @alternatives)
    :least_outside => (@missing, @too_cold, @outside, @trips, @openings, @warm_at, @alternatives)
    :ready_soonest => (@missing, @too_cold, @warm_at, @trips, @openings, @outside, @alternatives)
  }
}

// A schedule for some of the list. `taken` has all its copies, and `untimed` has what they add to
// its tally, whichever trips fetch them.
pub data Draft { taken: Choices = [], loads: List<Frozen<Load>> = [], untimed: Tally }

pub fn Draft.new(now: Int) -> Draft { Draft { untimed: Tally { warm_at: now } } }

pub fn Draft.has(self, choice: Choice) -> Bool {
  @taken.any(other => other.serial() == choice.serial())
}

pub fn Draft.without(self, pieces: Int) -> Draft {
  var less = copy self
  less.untimed.missing += pieces
  less
}

// Takes a copy, and leaves it to the caller to put an outdoor one in a load.
fn Draft.add(edit self, choice: Frozen<Choice>) {
  @taken.push(choice)
  @untimed = @untimed.with_copy(choice)
}

// Visits each draft that has this copy as well: on any of its trips, or on a new one at any point.
pub fn Draft.each_with(self, choice: Frozen<Choice>, visit: fn(Draft)) {
  var more = copy self
  more.add(choice)
  if choice.pit is none { return visit(more) }

  for at, load in @loads {
    more.loads[at] = Frozen.of(load.plus(choice))
    visit(more)
    more.loads[at] = load
  }

  more.loads.push(Frozen.of(Load {}.plus(choice)))
  for at in reverse 0..more.loads.size {
    visit(more)
    if at > 0 { more.loads.swap(at - 1, at) }
  }
}

// Takes a copy that's indoors, and so goes on no trip. The next two take one that's outdoors.
pub fn Draft.with_from_indoors(self, choice: Frozen<Choice>) -> Draft {
  var more = copy self
  more.add(choice)
  more
}

pub fn Draft.with_on_new_trip(self, choice: Frozen<Choice>) -> Draft {
  var more = copy self
  more.add(choice)
  more.loads.push(Frozen.of(Load {}.plus(choice)))
  more
}

pub fn Draft.with_on_last_trip(self, choice: Frozen<Choice>) -> Draft {
  if @loads.is_empty() { return @with_on_new_trip(choice) }

  var more = copy self
  more.add(choice)
  more.loads[@loads.size - 1] = Frozen.of(@loads[@loads.size - 1].plus(choice))
  more
}

// The serials of all its copies and of each trip's, in an order that doesn't depend on its own.
pub fn Draft.groups(self) -> List<List<Int>> {
  ([serials_of(@taken)] + @loads.map(load => serials_of(load.members))).sorted()
}

pub fn serials_of(choices: Choices) -> List<Int> { choices.map(choice => choice.serial()).sorted() }

pub fn Draft.proposal(self) -> Proposal {
  Proposal {
    indoors: @taken.filter(choice => choice.pit is none).map(choice => choice.pick),
    loads: @loads.map(load => load.members.map(choice => choice.pick)),
  }
}

// How things stand when her first trip can start.
pub data Outset { clock: Int, snow: List<Int>, terms: Terms }

pub fn Outset.new(records: Records, terms: Terms) -> Outset {
  Outset {
    clock: records.now + records.rest_owed(terms.rest_minutes),
    snow: Stack.all.map(stack => records.drifts.at(stack).ceil_div(dug_cm_a_minute)),
    terms,
  }
}

// The draft's tally as it stands, with its digging trips. There's none if a trip can't be made.
pub fn Outset.tally(self, draft: Draft) -> Tally? { @follow(draft, is_hopeful: false) }

// No figure of this is higher than that of any draft which this one could grow into. Another
// piece's trip might yet dig for these, so it takes it that digging never puts a trip over the
// limit.
pub fn Outset.bound(self, draft: Draft) -> Tally? { @follow(draft, is_hopeful: true) }

fn Outset.follow(self, draft: Draft, is_hopeful: Bool) -> Tally? {
  Terms { limit_minutes, rest_minutes, .. } = @terms
  var tally = draft.untimed, snow = @snow, clock = @clock
  for load in draft.loads {
    var minutes = 0
    loop {
      (dug_out, digging) = (load.dug_out_minutes(clock), load.digging_minutes(snow))
      if dug_out > limit_minutes { return none }
      minutes = dug_out + digging
      if minutes <= limit_minutes or is_hopeful { break }

      [pit] = load.pits else return none
      dug = min(digging, limit_minutes - load.walking)
      snow[pit.stack] -= dug
      tally.trips += 1
      tally.outside += load.walking + dug
      clock += load.walking + dug + rest_minutes
    }

    for pit in load.pits { snow[pit.stack] = min(snow[pit.stack], pit.lid) }
    tally.trips += 1
    tally.openings += load.openings
    tally.outside += minutes
    tally.warm_at = max(tally.warm_at, clock + minutes + load.warming)
    clock += minutes + rest_minutes
  }

  tally
}
