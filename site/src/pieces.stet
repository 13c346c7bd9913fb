// The pieces of a repair as the scheduler sees them: which copies each could take, and for how
// long.
import ./draft { Choice, Choices, Draft, Outset, choices_for }
import ./parts { Part }
import ./plan { Terms }
import ./records { Records, minutes_a_day }
import ./repair { Need }

// No schedule takes as long as this.
pub const most_days = 7

// One piece of the list, and the copies for it that are in reach.
pub data Piece { need: Need, choices: Choices }

pub fn pieces_of(needs: [Need], records: Records, terms: Terms) -> List<Piece> {
  pieces = needs.flat_map(need => List.filled(need.quantity, Piece {
    need,
    choices: choices_for(need, records, terms),
  }))

  days_later(pieces, 0, Outset(records, terms))
}

// The pieces without the copies whose sightings would by then put them out of reach.
pub fn days_later(pieces: [Piece], days: Int, outset: Outset) -> List<Piece> {
  clock = outset.clock + days * minutes_a_day
  pieces.map(piece => Piece {
    need: piece.need,
    choices: piece.choices.filter(choice => choice.is_in_reach(clock, outset.terms)),
  })
}

// The pieces that the draft has no copy for.
pub fn unmet_by(draft: Draft, pieces: [Piece]) -> List<Piece> {
  var unmet: List<Piece> = pieces
  for choice in draft.taken {
    at = unmet.find_where(piece => piece.need == choice.pick.need) else panic("it wasn't listed")
    _ = unmet.remove(at)
  }

  unmet
}

// Pieces can only want the same copy if they have the same family.
pub fn Piece.family(self) -> Part { @need.part.alternative()?.part else @need.part }

fn Piece.has_alternative(self) -> Bool { @need.part != @family() }

// Pieces whose copies will age out of reach come first, while there's most room for them. Next is
// the part that's slowest to warm, since that decides when a schedule ends.
pub fn scheduling_order(pieces: [Piece], outset: Outset) -> List<Piece> {
  days_left = Map.of(pieces, piece => {
    kin = pieces.filter(other => other.family() == piece.family())
    (piece.need, days_to_get(kin, outset))
  })

  pieces.sorted_by(piece => {
    family = piece.family()
    (days_left[piece.need], -family.inertia, Int(family), piece.has_alternative())
  })
}

// The days until fewer of these pieces can be had, or fewer sound ones.
fn days_to_get(pieces: [Piece], outset: Outset) -> Int {
  for days in 1..most_days {
    if least_lack(days_later(pieces, days, outset)) != least_lack(pieces) { return days }
  }

  most_days
}

// How many pieces have no copy, and how many have one that was stored too cold.
pub data Lack { missing: Int = 0, too_cold: Int = 0 }
pub Lack is Ordered

// The least that these pieces could lack, along with the copies that others have taken. Each can
// take the first copy that's left, since sound ones come first, so long as a piece that has an
// alternative chooses after those that need that very part.
pub fn least_lack(pieces: [Piece], taken: [Frozen<Choice>] = []) -> Lack {
  var lack = Lack { too_cold: taken.count(choice => choice.is_too_cold) }
  var serials = taken.map(choice => choice.serial())
  for has_alternative in [false, true] {
    for piece in pieces {
      if piece.has_alternative() != has_alternative { continue }
      if piece.choices.first_where(choice => not serials.has(choice.serial())) is some(choice) {
        serials.push(choice.serial())
        if choice.is_too_cold { lack.too_cold += 1 }
      } else {
        lack.missing += 1
      }
    }
  }

  lack
}
