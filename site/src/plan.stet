// A plan is a trip that's proposed for a repair. This says which plans may be offered, and which of
// two is the better.
import json { Json }
import ./berm { Drifts }
import ./ranking { Ranked, rank_copies }
import ./repair { Need }
import ./spare { Spare }
import ./trip { Trip }

pub const shortest_limit = 10
pub const longest_limit = 120

pub type Limit = Int where shortest_limit <= it <= longest_limit

pub const longest_rest = 60
pub const rest_step = 5

pub type Rest = Int where 0 <= it <= longest_rest and it % rest_step == 0

pub table Favor | label: Str {
  shared_crates | "Shared crates"
  least_outside | "Least time out"
  ready_soonest | "Ready soonest"
}

// What the technician will put up with.
pub data Terms {
  limit_minutes: Limit = 50,
  favor: Favor = :shared_crates,
  allows_too_cold: Bool = false,
  rest_minutes: Rest = 20,
}

pub Terms is Json

pub fn Terms.allows(self, spare: Spare) -> Bool {
  claim result == (@allows_too_cold or spare.coldest >= spare.part.rating)

  @allows_too_cold or spare.verdict() != :too_cold
}

// A copy, and the need that it's for.
pub data Pick { need: Need, spare: Spare }

pub type Plan { pub readonly picks: List<Pick>, pub readonly trip: Trip }
  claim @trip.spares == @picks.map(pick => pick.spare)

pub fn Plan.new(take picks: List<Pick>, drifts: Drifts) -> Plan {
  claim result.picks == picks and result.trip.is_worked_out_for(drifts)

  Plan { trip: Trip(picks.map(pick => pick.spare), drifts), picks }
}

pub fn Plan.spares_for(self, need: Need) -> List<Spare> {
  @picks.filter(pick => pick.need == need).map(pick => pick.spare)
}

pub fn Plan.missing(self, needs: [Need]) -> Int { needs.sum(need => need.quantity) - @picks.size }

pub fn Plan.stays_indoors(self) -> Bool { @trip.steps.is_empty() }

// Whether she could make this trip, and would want what it brings.
pub fn Plan.is_sound(self, needs: [Need], spares: [Spare], terms: Terms) -> Bool {
  @trip.outside_minutes <= terms.limit_minutes and are_wanted(@picks, needs, spares, terms)
}

// Whether these are all copies that she asked for and allows, each of them once, and no more
// than the list needs.
pub fn are_wanted(picks: [Pick], needs: [Need], spares: [Spare], terms: Terms) -> Bool {
  picks.all(pick => {
    needs.has(pick.need)
      and spares.has(pick.spare)
      and pick.need.accepts(pick.spare.part)
      and terms.allows(pick.spare)
      and picks.count(other => other.spare.serial == pick.spare.serial) == 1
      and picks.count(other => other.need == pick.need) <= pick.need.quantity
  })
}

// What a plan is judged by. Less is better, and no figure falls as the planner works down the list.
pub data Score {
  missing: Int = 0,
  too_cold: Int = 0,
  crates: Int = 0,
  outside_minutes: Int = 0,
  ready_minutes: Int = 0,
  alternatives: Int = 0,
}

// Getting more of the list comes first, then getting sound parts, and only then what she favors.
pub fn Score.rank(self, favor: Favor) -> (Int, Int, Int, Int, Int, Int) {
  (first, second, third) = match favor {
    :shared_crates => (@crates, @outside_minutes, @ready_minutes)
    :least_outside => (@outside_minutes, @crates, @ready_minutes)
    :ready_soonest => (@ready_minutes, @crates, @outside_minutes)
  }

  (@missing, @too_cold, first, second, third, @alternatives)
}

// Why a plan goes without a piece.
pub type Reason = another_trip | over_limit(minutes: Int) | only_too_cold | none_left

pub data Shortfall { need: Need, pieces: Int, reason: Reason }

// The pieces that the plan leaves out, in the list's order. Each copy that's left explains only
// one.
pub fn Plan.shortfalls(
  self,
  needs: [Need],
  spares: [Spare],
  drifts: Drifts,
  terms: Terms,
) -> List<Shortfall> {
  var left = spares.filter(spare => not @trip.spares.has(spare)), found = List<Shortfall>()

  // A need that has an alternative goes last, so that it doesn't take the only copy for another.
  for need in needs.sorted_by(need => need.part.alternative() is not none) {
    rows = rank_copies(need, left, drifts)
    handiest = rows.sorted_by(row => (not terms.allows(row.spare), row.trip.outside_minutes))
    for at in 0..need.quantity - @spares_for(need).size {
      if handiest.get(at) is some(row) {
        left.retain(spare => spare != row.spare)
        add_piece(edit found, need, terms.reason_to_leave(row))
      } else {
        add_piece(edit found, need, :none_left)
      }
    }
  }

  needs.flat_map(need => found.filter(shortfall => shortfall.need == need))
}

fn Terms.reason_to_leave(self, row: Ranked) -> Reason {
  minutes = row.trip.outside_minutes
  if not @allows(row.spare) { return :only_too_cold }
  if minutes > @limit_minutes { :over_limit(minutes) } else { :another_trip }
}

// A need's pieces that are over the limit share a line, which has the first one's minutes.
fn add_piece(edit shortfalls: List<Shortfall>, need: Need, reason: Reason) {
  if edit shortfalls.last() is some(last)
      and last.need == need
      and (last.reason == reason or (last.reason is :over_limit(_) and reason is :over_limit(_))) {
    last.pieces += 1
  } else {
    shortfalls.push(Shortfall { need, pieces: 1, reason })
  }
}
