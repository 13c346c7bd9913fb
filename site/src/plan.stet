// A plan is a trip that's proposed for a repair. This says which plans may be offered, and which of
// two is the better.
import json { Json }
import ./berm { Drifts }
import ./repair { Need }
import ./spare { Spare }
import ./trip { Trip }

pub const shortest_limit = 10
pub const longest_limit = 120

pub type Limit = Int where shortest_limit <= it <= longest_limit

pub table Favor | label: Str {
  shared_crates | "Shared crates"
  least_outside | "Least time out"
  ready_soonest | "Ready soonest"
}

// What the technician will put up with.
pub data Terms {
  limit_minutes: Limit = 50,
  favor: Favor = :shared_crates,
  allows_too_cold: Bool = false,
}

pub Terms is Json

pub fn Terms.allows(self, spare: Spare) -> Bool {
  claim result == (@allows_too_cold or spare.coldest >= spare.part.rating)

  @allows_too_cold or spare.verdict() != :too_cold
}

// A copy, and the need that it's for.
pub data Pick { need: Need, spare: Spare }

pub type Plan { pub readonly picks: List<Pick>, pub readonly trip: Trip }
  claim @trip.spares == @picks.map(pick => pick.spare)

pub fn Plan.new(take picks: List<Pick>, drifts: Drifts) -> Plan {
  claim result.picks == picks and result.trip.is_worked_out_for(drifts)

  Plan { trip: Trip(picks.map(pick => pick.spare), drifts), picks }
}

pub fn Plan.spares_for(self, need: Need) -> List<Spare> {
  @picks.filter(pick => pick.need == need).map(pick => pick.spare)
}

pub fn Plan.missing(self, needs: [Need]) -> Int { needs.sum(need => need.quantity) - @picks.size }

pub fn Plan.stays_indoors(self) -> Bool { @trip.steps.is_empty() }

// Whether the plan fits the limit, and has only copies that she asked for, each of them once.
pub fn Plan.is_sound(self, needs: [Need], spares: [Spare], terms: Terms) -> Bool {
  @trip.outside_minutes <= terms.limit_minutes and @picks.all(pick => {
    needs.has(pick.need)
      and spares.has(pick.spare)
      and pick.need.accepts(pick.spare.part)
      and terms.allows(pick.spare)
      and @picks.count(other => other.spare.serial == pick.spare.serial) == 1
      and @picks.count(other => other.need == pick.need) <= pick.need.quantity
  })
}

// What a plan is judged by. Less is better, and no figure falls as the planner works down the list.
pub data Score {
  missing: Int = 0,
  too_cold: Int = 0,
  crates: Int = 0,
  outside_minutes: Int = 0,
  ready_minutes: Int = 0,
  alternatives: Int = 0,
}

// Getting more of the list comes first, then getting sound parts, and only then what she favors.
pub fn Score.rank(self, favor: Favor) -> (Int, Int, Int, Int, Int, Int) {
  (first, second, third) = match favor {
    :shared_crates => (@crates, @outside_minutes, @ready_minutes)
    :least_outside => (@outside_minutes, @crates, @ready_minutes)
    :ready_soonest => (@ready_minutes, @crates, @outside_minutes)
  }

  (@missing, @too_cold, first, second, third, @alternatives)
}

// Why a plan leaves a need short.
pub type Shortfall = none_left | only_too_cold | over_limit(minutes: Int) | another_trip

pub fn Plan.shortfall(
  self,
  need: Need,
  spares: [Spare],
  drifts: Drifts,
  terms: Terms,
) -> Shortfall? {
  if @spares_for(need).size >= need.quantity { return none }

  left = spares.filter(spare => need.accepts(spare.part) and not @trip.spares.has(spare))
  if left.is_empty() { return :none_left }

  trips = left.filter(spare => terms.allows(spare)).map(spare => Trip([spare], drifts))
  shortest = trips.map(trip => trip.outside_minutes).min() else return :only_too_cold
  if shortest > terms.limit_minutes { :over_limit(shortest) } else { :another_trip }
}
