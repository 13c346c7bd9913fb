// One copy of a part, and how far it can be trusted.
import ./berm { Place }
import ./parts { Part }

// How stale a sighting is. The staler it is, the longer she should expect to rummage.
pub table Sighting | search_minutes: Int {
  fresh            | 1
  aging            | 3
  stale            | 6
}

pub const fresh_days = 90
pub const aging_days = 365

pub table Verdict | label: Str {
  dependable      | "Dependable"
  unconfirmed     | "Unconfirmed"
  too_cold        | "Stored too cold"
}

// A copy as the records describe it right now. `coldest` is the coldest that it has ever been
// stored, and `warm_minutes` is the warming that it has still to do indoors.
pub data Spare {
  key serial: Int,
  part: Part,
  box: Size,
  place: Place,
  coldest: Int,
  days_unseen: Int,
  warm_minutes: Int,
} where coldest <= place.low() and warm_minutes >= 0

pub fn Spare.sighting(self) -> Sighting {
  claim (result == :fresh) == (@days_unseen <= 90)
  claim (result == :stale) == (@days_unseen > 365)

  if @days_unseen <= fresh_days { return :fresh }
  if @days_unseen <= aging_days { :aging } else { :stale }
}

pub fn Spare.verdict(self) -> Verdict {
  claim (result == :too_cold) == (@coldest < @part.rating)
  claim (result == :dependable) == (@coldest >= @part.rating and @days_unseen <= 365)

  // Nobody is told to count on a part that's freezing right now.
  claim if @place.low() < @part.rating { result != :dependable }

  if @coldest < @part.rating { return :too_cold }
  if @sighting() == :stale { :unconfirmed } else { :dependable }
}
