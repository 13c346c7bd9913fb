// Ranks the copies that could meet a need, by how long each would take to get into service.
import ./berm { Drifts }
import ./repair { Need }
import ./spare { Spare }
import ./trip { Trip, ready_after, ready_minutes }

// A copy, with the trip that would fetch it and nothing else.
pub data Ranked { spare: Spare, trip: Trip }

// The minutes of walking, digging, unstacking, searching and warming, from the door to the
// telescope.
pub fn Ranked.service_minutes(self) -> Int {
  claim result == ready_after(@spare, @trip.steps.sum(step => step.minutes()))

  ready_minutes(@spare, @trip.outside_minutes)
}

// The warming that's left when she gets back with it.
pub fn Ranked.warm_minutes(self) -> Int { @service_minutes() - @trip.outside_minutes }

pub fn Ranked.is_too_cold(self) -> Bool {
  claim result == (@spare.coldest < @spare.part.rating)

  @spare.verdict() == :too_cold
}

pub fn rank_copies(need: Need, spares: [Spare], drifts: Drifts) -> List<Ranked> {
  // It lists just the copies that the need accepts, each with a trip of its own.
  claim every spare in spares {
    need.accepts(spare.part) == any row in result { row.spare == spare }
  }

  claim every row in result { spares.has(row.spare) and row.trip.spares == [row.spare] }

  // No copy is listed twice, and each trip digs through the snow that's really there.
  claim is_permutation(
    result.map(row => row.spare),
    spares.filter(spare => need.accepts(spare.part)),
  )
  claim every row in result { row.trip.is_worked_out_for(drifts) }

  // Sound copies come before any that were stored too cold. Within each group, the quickest is
  // first.
  claim every later in 0..result.size {
    every earlier in 0..later {
      if result[earlier].is_too_cold() == result[later].is_too_cold() {
        result[earlier].service_minutes() <= result[later].service_minutes()
      } else {
        result[later].is_too_cold()
      }
    }
  }

  var rows = List<Ranked>()
  for spare in spares {
    if need.accepts(spare.part) { rows.push(Ranked { spare, trip: Trip([spare], drifts) }) }
  }

  rows.sorted_by(row => (row.is_too_cold(), row.service_minutes(), row.spare.days_unseen))
}
