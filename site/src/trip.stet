// One trip outside, to fetch some copies or just to dig.
import ./berm { Crate, Drifts }
import ./spare { Spare }
import ./work { Digging, Effort, Step, is_needed, steps_to_fetch, walk_to }

// Whether `crate` is off its stack when step number `at` begins.
spec fn is_lifted_off(crate: Crate, steps: [Step], at: Int) -> Bool {
  steps[..at].has(:lift(crate)) and not steps[..at].has(:put_back(crate))
}

// `spares` may include copies that are indoors, which add no steps.
pub type Trip {
  pub readonly spares: List<Spare>,
  pub readonly steps: List<Step>,
  pub readonly outside_minutes: Int,
}
  // A crate is only opened, or lifted, while everything on top of it is off the stack.
  claim every at, step in @steps {
    if step is :open(crate) | :lift(crate) {
      every other: Crate {
        if other.stack == crate.stack and other.level > crate.level {
          is_lifted_off(other, @steps, at)
        }
      }
    }
  }
  // Nothing is taken from a crate that hasn't been opened.
  claim every at, step in @steps {
    if step is :collect(crate, _) { @steps[..at].has(:open(crate)) }
  }
  // All the snow that she digs over a crate is gone before that crate is opened or lifted.
  claim every at, step in @steps {
    if step is :open(crate) | :lift(crate) {
      every later in @steps[at..] {
        not (later is :dig(layer, _) and layer.stack == crate.stack and layer.level >= crate.level)
      }
    }
  }
  // Every crate that's lifted off is put back later.
  claim every at, step in @steps {
    if step is :lift(crate) { @steps[at..].has(:put_back(crate)) }
  }
  // Work that several copies share is done once, and counted once.
  claim @steps.all_distinct(step => step)
  claim @outside_minutes == @steps.sum(step => step.minutes())

// Whether the trip has all the work that any of its copies needs under this snow, and no other.
pub spec fn Trip.is_worked_out_for(self, drifts: Drifts) -> Bool {
  every step: Step {
    @steps.has(step) == any spare in @spares { is_needed(step, spare, drifts) }
  }
}

pub fn Trip.new(take spares: List<Spare>, drifts: Drifts) -> Trip {
  claim result.spares == spares
  claim result.is_worked_out_for(drifts)

  var steps = List<Step>()
  for at, spare in spares {
    invariant steps.all_distinct(step => step)
    invariant every step: Step {
      steps.has(step) == any done in spares[..at] { is_needed(step, done, drifts) }
    }

    add_missing(edit steps, steps_to_fetch(spare, drifts))
  }

  put_in_order(edit steps)
  Trip { spares, outside_minutes: steps.sum(step => step.minutes()), steps }
}

// There's no trip to make if the snow is that low already.
pub fn Trip.to_dig(digging: Digging, drifts: Drifts) -> Trip? {
  spec snow = drifts.at(digging.stack) - digging.down_to
  claim (result is none) == (snow <= 0)

  // She walks there, digs and walks back. She lifts, opens and fetches nothing.
  claim if result is some(trip) {
    trip.spares.is_empty() and every step: Step {
      trip.steps.has(step) == match step {
        :walk_out(stack) | :walk_back(stack) => Int(stack) <= Int(digging.stack)
        :shovel(done, centimeters) => done == digging and centimeters == snow
        else => false
      }
    }
  }

  centimeters = drifts.at(digging.stack) - digging.down_to
  if centimeters <= 0 { return none }

  var steps: List<Step> = [:shovel(digging, centimeters)]
  add_missing(edit steps, walk_to(digging.stack))
  put_in_order(edit steps)
  Trip { spares: [], outside_minutes: steps.sum(step => step.minutes()), steps }
}

fn add_missing(edit steps: List<Step>, more: [Step]) {
  proved require steps.all_distinct(step => step)
  claim steps.all_distinct(step => step)
  claim every step: Step { steps.has(step) == ((old steps).has(step) or more.has(step)) }

  for added in more {
    if not steps.has(added) { steps.push(added) }
  }
}

fn put_in_order(edit steps: List<Step>) {
  proved require steps.all_distinct(step => step)
  claim steps.all_distinct(step => step)
  claim every step: Step { steps.has(step) == (old steps).has(step) }
  claim every later in 0..steps.size {
    every earlier in 0..later { steps[earlier].turn() <= steps[later].turn() }
  }

  steps.sort_by(step => step.turn())
}

pub fn Trip.opened(self) -> List<Crate> {
  claim every crate: Crate { result.has(crate) == @steps.has(:open(crate)) }

  @steps.filter_map(step => if step is :open(crate) { crate } else { none })
}

pub fn Trip.lifted(self) -> List<Crate> {
  @steps.filter_map(step => if step is :lift(crate) { crate } else { none })
}

// What it's for, if it's a digging trip.
pub fn Trip.digging(self) -> Digging? {
  @steps.filter_map(step => if step is :shovel(digging, _) { digging } else { none }).first()
}

pub fn Trip.dug_cm(self) -> Int {
  @steps.sum(step => if step is :dig(_, centimeters) | :shovel(_, centimeters) {
    centimeters
  } else {
    0
  })
}

pub fn Trip.minutes_of(self, effort: Effort) -> Int {
  @steps.sum(step => if step.effort() == effort { step.minutes() } else { 0 })
}

pub fn Trip.fetched(self) -> List<Spare> {
  claim every spare: Spare {
    result.has(spare) == (@spares.has(spare) and spare.place != :indoors)
  }

  @spares.filter(spare => spare.place != :indoors)
}

// How long after she sets out a copy can be fitted. The warming that its place calls for begins
// when she's back, but what it has left from an earlier place runs down while she's away.
pub spec fn ready_after(spare: Spare, outside_minutes: Int) -> Int {
  max(outside_minutes + spare.part.warm_minutes(spare.place), spare.warm_minutes)
}

pub fn ready_minutes(spare: Spare, outside_minutes: Int) -> Int {
  claim result == ready_after(spare, outside_minutes)

  max(outside_minutes + spare.part.warm_minutes(spare.place), spare.warm_minutes)
}

// How long after she sets out all of the trip's copies can be fitted.
pub fn Trip.ready_minutes(self) -> Int {
  claim every spare in @spares { ready_after(spare, @outside_minutes) <= result }
  claim result == 0 or any spare in @spares { ready_after(spare, @outside_minutes) == result }

  @spares.map(spare => ready_minutes(spare, @outside_minutes)).max() else 0
}

// How much less time outside this takes than a trip for each copy would.
pub fn Trip.minutes_saved(self, drifts: Drifts) -> Int {
  @spares.sum(spare => Trip([spare], drifts).outside_minutes) - @outside_minutes
}
