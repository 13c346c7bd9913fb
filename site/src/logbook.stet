// Carries what she has done into the records.
import ./berm { Crate, Drifts, Stack }
import ./card { Card }
import ./plan { Plan }
import ./records { Entry, Records, bench }
import ./repair { Need }
import ./spare { Spare }
import ./trip { Trip, ready_after }
import ./work { Digging }

spec fn is_as_planned(spare: Spare, entry: Entry, records: Records) -> Bool {
  entry.serial == spare.serial
    and entry.part == spare.part
    and entry.coldest == spare.coldest
    and records.boxes[entry.box].place == spare.place
}

spec fn is_among(spares: [Spare], entry: Entry) -> Bool {
  any spare in spares { spare.serial == entry.serial }
}

// Whether the records still have these copies where a plan found them, and no colder for it.
// Another tab may have moved one, or moved it into the cold and back.
fn are_in_place(spares: [Spare], records: Records) -> Bool {
  claim result == every spare in spares {
    any entry in records.entries { is_as_planned(spare, entry, records) }
  }

  current = records.spares()
  spares.all(
    spare => current.any(
      now => now.serial == spare.serial
        and now.part == spare.part
        and now.place == spare.place
        and now.coldest == spare.coldest
    )
  )
}

// Whether the trip is for these copies, by the sightings and the snow that the records have now.
spec fn is_current(trip: Trip, wanted: [Spare], records: Records) -> Bool {
  trip.is_worked_out_for(records.drifts)
    and trip.spares.size == wanted.size
    and every i, spare in trip.spares {
      spare.serial == wanted[i].serial and records.describes(spare)
    }
}

// The trip worked out afresh, since the snow or a sighting may have changed after it was planned.
// There's none if its copies are no longer in place.
pub fn bring_up_to_date(planned: Trip, records: Records) -> Trip? {
  claim (result is not none) == are_in_place(planned.fetched(), records)
  claim if result is some(trip) { is_current(trip, planned.fetched(), records) }

  (wanted, current) = (planned.fetched(), records.spares())
  if not are_in_place(wanted, records) { return none }

  spares = wanted.map(
    was => current.first_where(now => now.serial == was.serial) else panic("it's in place")
  )
  Trip(spares, records.drifts)
}

spec fn is_dug_to(crates: [Crate], before: Drifts, after: Drifts) -> Bool {
  every crate in crates { after.at(crate.stack) <= crate.lid_height_cm() } and every stack: Stack {
    after.at(stack) == before.at(stack)
      or (after.at(stack) < before.at(stack) and any crate in crates {
        crate.stack == stack and after.at(stack) == crate.lid_height_cm()
      })
  }
}

// Whether `entry` is `was` on the bench: seen today, as cold on record as before, and with all the
// warming ahead of it that its crate calls for.
spec fn is_brought_in(was: Entry, before: Records, entry: Entry, after: Records) -> Bool {
  warm_at = after.now + was.part.warm_minutes(before.boxes[was.box].place)
  entry == Entry { ..was, box: bench, seen_on: after.today(), warm_at: entry.warm_at }
    and entry.warm_at == max(warm_at, was.warm_at)
}

spec fn is_logged(fetched: [Spare], not_found: [Int], before: Records, after: Records) -> Bool {
  every was in before.entries {
    (is_among(fetched, was) and not_found.has(was.serial))
      != any entry in after.entries { entry.serial == was.serial }
  }
    and every entry in after.entries {
      any was in before.entries {
        if is_among(fetched, was) { is_brought_in(was, before, entry, after) } else { entry == was }
      }
    }
}

spec fn is_warm_as_forecast(spare: Spare, before: Records, after: Records) -> Bool {
  outside = after.now - before.now
  every entry in after.entries {
    if entry.serial == spare.serial {
      outside + after.warming_left(entry) == ready_after(spare, outside)
    }
  }
}

fn missed(fetched: [Spare], not_found: [Int]) -> List<Int> {
  claim every serial: Int {
    result.has(serial)
      == (not_found.has(serial) and any spare in fetched { spare.serial == serial })
  }

  fetched.map(spare => spare.serial).filter(serial => not_found.has(serial))
}

// The copies that she found begin to warm as she comes in, and the others are lost. The snow that
// she dug stays dug. This returns false, and changes nothing, if its copies have moved.
pub fn log_trip(edit records: Records, trip: Trip, not_found: [Int]) -> Bool {
  spec before = old records
  claim result or identical(records, before)
  claim records.remembers_cold(before)
  claim result == every spare in trip.spares {
    spare.place == :indoors or any entry in before.entries { is_as_planned(spare, entry, before) }
  }

  // A trip that has been logged would be refused a second time.
  claim if result {
    every spare in trip.fetched() {
      every entry in records.entries { not is_as_planned(spare, entry, records) }
    }
  }

  // The trip takes the time that the records now call for, however long ago it was planned.
  claim if bring_up_to_date(trip, before) is some(done) {
    is_current(done, trip.fetched(), before) and records.now == before.now + done.outside_minutes
  } else {
    not result
  }

  claim records.boxes == before.boxes
  claim if result { records.came_in_at == records.now }

  // The snow is down to the lowest lid that she opened, and no further.
  claim if result { is_dug_to(trip.opened(), before.drifts, records.drifts) }

  // What she didn't find is lost. What she found is on the bench, and the rest is as it was.
  claim if result { is_logged(trip.fetched(), not_found, before, records) }
  claim if result {
    records.has_just_lost(missed(trip.fetched(), not_found), before)
  }

  // Each copy is warm just when the page said that it would be.
  claim if result {
    every spare in trip.spares {
      if before.describes(spare) { is_warm_as_forecast(spare, before, records) }
    }
  }

  current = bring_up_to_date(trip, records) else return false
  records.come_in_after(current.outside_minutes)
  for crate in trip.opened() { records.dig_to(crate) }

  fetched = trip.fetched()
  found = fetched.filter(spare => not not_found.has(spare.serial))
  for at, spare in found {
    invariant is_logged(found[..at], [], before, records)

    records.bring_in(spare.serial)
  }

  records.lose(missed(fetched, not_found))

  // This follows from what has been logged. The prover needs it stated before the return.
  prove every spare in trip.spares {
    if before.describes(spare) { is_warm_as_forecast(spare, before, records) }
  }

  true
}

// This returns false, and changes nothing, if the snow is that low already.
pub fn log_digging(edit records: Records, digging: Digging) -> Bool {
  spec before = old records
  claim result == (before.drifts.at(digging.stack) > digging.down_to)
  claim result or identical(records, before)
  claim records.entries == before.entries and records.boxes == before.boxes
  claim records.lost == before.lost
  claim if Trip.to_dig(digging, before.drifts) is some(trip) {
    records.now == before.now + trip.outside_minutes and records.came_in_at == records.now
  }

  claim every stack: Stack {
    records.drifts.at(stack)
      == if result and stack == digging.stack { digging.down_to } else { before.drifts.at(stack) }
  }

  trip = Trip.to_dig(digging, records.drifts) else return false
  records.come_in_after(trip.outside_minutes)
  records.set_drift(digging.stack, digging.down_to)
  true
}

// The trip that a card stands for, by the records as they are now. There's none if it can't be
// logged.
pub fn trip_on(card: Card, records: Records) -> Trip? {
  if card.digging is some(digging) { return Trip.to_dig(digging, records.drifts) }
  bring_up_to_date(card.trip(records.drifts), records)
}

// Whether each of the card's copies was still to be fetched and no longer is, and no copy has gone
// anywhere but to the workbench.
pub spec fn has_fetched(card: Card, before: Records, after: Records) -> Bool {
  every sought in card.copies {
    not is_on_bench(sought.pick.spare.serial, before)
      and is_on_bench(sought.pick.spare.serial, after)
  } and every entry in after.entries { entry.box == bench or before.entries.has(entry) }
}

// A copy that has been lost or fitted counts too.
pub spec fn is_on_bench(serial: Int, records: Records) -> Bool {
  every entry in records.entries { entry.serial != serial or entry.box == bench }
}

pub fn log_card(edit records: Records, card: Card) -> Bool {
  spec before = old records
  claim result == (trip_on(card, before) is not none)
  claim if result { has_fetched(card, before, records) } else { identical(records, before) }

  // It takes just the minutes that the card shows, and then her rest begins.
  claim if trip_on(card, before) is some(trip) {
    records.now == before.now + trip.outside_minutes and records.came_in_at == records.now
  }

  if card.digging is some(digging) { return log_digging(edit records, digging) }
  log_trip(edit records, card.trip(records.drifts), card.not_found())
}

// Whether the plan has a different copy for each piece on the list, and takes them all to be ready.
pub fn can_fit(plan: Plan, needs: [Need]) -> Bool {
  needs.all(need => plan.picks.count(pick => pick.need == need) == need.quantity)
    and plan.picks.all(pick => {
      needs.has(pick.need)
        and pick.need.accepts(pick.spare.part)
        and plan.picks.count(other => other.spare.serial == pick.spare.serial) == 1
        and is_ready(pick.spare)
    })
}

fn is_ready(spare: Spare) -> Bool { spare.place == :indoors and spare.warm_minutes == 0 }

// Uses up the plan's copies. This returns false, and changes nothing, unless they're all ready.
pub fn fit(edit records: Records, plan: Plan, needs: [Need]) -> Bool {
  spec before = old records
  claim result or identical(records, before)
  claim records.remembers_cold(before)

  // A part is never put into service while it's outdoors or still cold.
  claim if result {
    every pick in plan.picks {
      pick.spare.place == :indoors and pick.spare.warm_minutes == 0
    }
  }

  // That goes by the records too, and not only by what the plan remembers of them.
  claim result
    == (can_fit(plan, needs) and every pick in plan.picks {
      any entry in before.entries {
        is_as_planned(pick.spare, entry, before) and entry.warm_at <= before.now
      }
    })

  // Each need gets its quantity of parts that it accepts, and no copy counts twice.
  claim if result {
    every need in needs { plan.picks.count(pick => pick.need == need) == need.quantity }
      and every pick in plan.picks {
        needs.has(pick.need)
          and pick.need.accepts(pick.spare.part)
          and plan.picks.count(other => other.spare.serial == pick.spare.serial) == 1
      }
  }

  // The copies that were fitted are gone from the records, and nothing else has changed.
  claim records.has_changed_only_stock(before)
  claim if result {
    every entry: Entry {
      records.entries.has(entry)
        == (before.entries.has(entry) and not is_among(plan.trip.spares, entry))
    }
  }

  // Nor are they on the lost list, from which they could turn up.
  claim if result {
    every loss in records.lost { not is_among(plan.trip.spares, loss.entry) }
  }

  if not can_fit(plan, needs) or not are_in_place(plan.trip.spares, records) { return false }

  // Since the plan was made, another tab may have taken one of its boxes outside and back.
  cold = records.spares().filter(spare => not is_ready(spare))
  if cold.any(spare => plan.picks.any(pick => pick.spare.serial == spare.serial)) { return false }

  for pick in plan.picks { records.remove_fitted(pick.spare.serial) }
  true
}
