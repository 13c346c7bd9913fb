// Some copies only just fit her limit, and won't once their sightings have aged at midnight. This
// finds the trips to begin with, so that she gets as many as she can of those that she can't do
// without.
import ./draft { Draft, Outset, serials_of }
import ./pieces { Lack, Piece, days_later, least_lack, most_days, unmet_by }

const starts_kept = 300

// `lack` is what the repair would lack if, after these trips, she took only copies that can wait.
data Start { draft: Draft, lack: Lack, minutes: Int }

pub fn race_the_clock(pieces: [Piece], empty: Draft, outset: Outset) -> Draft {
  can_wait = days_later(pieces, most_days, outset)
  var best = Start { draft: empty, lack: least_lack(can_wait), minutes: 0 }
  var starts: List<Start> = [best]
  while not starts.is_empty() {
    longer = starts.flat_map(start => one_copy_further(start, pieces, can_wait, outset))
    starts = quickest(longer)
    if starts.first() is some(start) and start.lack < best.lack { best = start }
  }

  best.draft
}

// Each way to go on that leaves the repair lacking less.
fn one_copy_further(
  start: Start,
  pieces: [Piece],
  can_wait: [Piece],
  outset: Outset,
) -> List<Start> {
  (unmet, waiting) = (unmet_by(start.draft, pieces), unmet_by(start.draft, can_wait))
  var longer = List<Start>()
  for at, piece in unmet {
    if at > 0 and unmet[at - 1].need == piece.need { continue }
    others = waiting[..at] + waiting[at + 1..]
    for choice in piece.choices {
      // A copy that's indoors can always wait, so those that are left all need a trip.
      if start.draft.has(choice) or waiting[at].choices.has(choice) { continue }
      alone = start.draft.with_on_new_trip(choice)
      lack = least_lack(others, taken: alone.taken)
      if lack >= start.lack { continue }

      for draft in [start.draft.with_on_last_trip(choice), alone] {
        tally = outset.tally(draft) else continue
        minutes = tally.outside + tally.trips * outset.terms.rest_minutes
        longer.push(Start { draft, lack, minutes })
      }
    }
  }

  longer
}

// Trips for the same copies leave the same snow, so of those that end alike only the quickest
// counts.
fn quickest(take starts: List<Start>) -> List<Start> {
  var sorted = starts, kept = List<Start>(), seen = Set<(List<Int>, List<Int>)>()
  sorted.sort_by(start => (start.lack, start.minutes))
  for start in take sorted {
    if kept.size == starts_kept { break }
    last = start.draft.loads.last() else panic("it has a copy that's outdoors")
    if seen.add((serials_of(start.draft.taken), serials_of(last.members))) { kept.push(start) }
  }

  kept
}
