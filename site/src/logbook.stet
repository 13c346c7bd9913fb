// Carries what she has done into the records.
import ./plan { Plan }
import ./records { Records }
import ./repair { Need }
import ./spare { Spare }
import ./trip { Trip }

// Whether the records still have these copies where a plan found them, and no colder for it.
// Another tab may have moved one, or moved it into the cold and back.
pub fn are_in_place(spares: [Spare], records: Records) -> Bool {
  current = records.spares()
  spares.all(
    spare => current.any(
      now => now.serial == spare.serial
        and now.place == spare.place
        and now.coldest == spare.coldest
    )
  )
}

// The copies that she found begin to warm as she comes in, and the others are struck off. The snow
// that she dug stays dug. This returns false, and changes nothing, if the trip is out of date.
pub fn log_trip(edit records: Records, trip: Trip, not_found: [Int]) -> Bool {
  claim result or identical(records, old records)

  if not are_in_place(trip.fetched(), records) { return false }
  records.pass_time(trip.outside_minutes)
  for crate in trip.opened() { records.dig_to(crate) }
  for spare in trip.fetched() {
    if not_found.has(spare.serial) {
      records.strike(spare.serial)
    } else {
      records.bring_in(spare.serial)
    }
  }

  true
}

pub fn can_fit(plan: Plan, needs: [Need]) -> Bool {
  plan.missing(needs) == 0
    and plan.picks.all(pick => pick.spare.place == :indoors and pick.spare.warm_minutes == 0)
}

// Strikes off the plan's copies. This returns false, and changes nothing, unless they're all ready.
pub fn fit(edit records: Records, plan: Plan, needs: [Need]) -> Bool {
  claim result or identical(records, old records)

  // A part is never put into service while it's outdoors or still cold.
  claim if result {
    every pick in plan.picks {
      pick.spare.place == :indoors and pick.spare.warm_minutes == 0
    }
  }

  if not can_fit(plan, needs) or not are_in_place(plan.trip.spares, records) { return false }
  for pick in plan.picks { records.strike(pick.spare.serial) }
  true
}
