// What she'd get by taking the shortlist's first trip each time, which a schedule has to match.
import ./card { Card }
import ./draft { Choices, Draft, Outset, Rank, Tally }
import ./logbook
import ./pieces { Lack, Piece, least_lack, pieces_of }
import ./plan { Plan, Terms }
import ./records { Records }
import ./repair { Need }
import ./schedule { rested }

// A copy that she'd fetch and then pass over for a better one is left where it is.
pub fn trip_by_trip(needs: [Need], records: Records, terms: Terms) -> Draft {
  var later = rested(records, terms), fetched = List<Choices>()
  var first = first_on_shortlist(needs, later, terms)
  while first.loads is [load] {
    card = Card(Plan(load.members.map(choice => choice.pick), later.drifts))
    if not logbook.log_card(edit later, card) { panic("it was planned from these records") }
    fetched.push(load.members)
    later = rested(later, terms)
    first = first_on_shortlist(needs, later, terms)
  }

  // These are the copies that she ends up with, as the records have them before she sets out.
  choices = pieces_of(needs, records, terms).flat_map(piece => piece.choices)
  used = first.taken.map(last => {
    choices.first_where(it => it.serial() == last.serial() and it.pick.need == last.pick.need)
      else panic("it was in reach")
  })

  var draft = Draft(records.now).without(first.untimed.missing)
  for choice in used {
    if choice.pit is none { draft = draft.with_on_new_trip(choice) }
  }

  for load in fetched {
    for at, choice in used.filter(it => load.any(member => member.serial() == it.serial())) {
      draft = if at == 0 { draft.with_on_new_trip(choice) } else { draft.with_on_last_trip(choice) }
    }
  }

  draft
}

// The planner can take seconds to find this, which is too long to spend again for each trip. So
// this search gives up sooner. It tries the copies in the planner's order, to settle ties as that
// does.
fn first_on_shortlist(needs: [Need], records: Records, terms: Terms) -> Draft {
  (outset, empty) = (Outset(records, terms), Draft(records.now))
  listed = pieces_of(needs.sorted_by(need => -need.part.inertia), records, terms)
  pieces = listed.map(piece => Piece {
    need: piece.need,
    choices: piece.choices.filter(
      choice => as_one_trip(empty.with_on_new_trip(choice), outset) is not none
    ),
  })

  lacks = List.filled_by(pieces.size + 1, at => least_lack(pieces[at..]))
  var best: (Draft, Rank)? = none
  OneTrip { pieces, lacks, outset }.explore(empty, at: 0, from: 0, edit best)
  (best else panic("taking nothing is always a plan")).0
}

// `lacks` has the least that the pieces from each one on could lack.
data OneTrip { pieces: List<Piece>, lacks: List<Lack>, outset: Outset }

fn OneTrip.explore(self, draft: Draft, at: Size, from: Size, edit best: (Draft, Rank)?) {
  var bound = as_one_trip(draft, @outset) else return
  bound.missing += @lacks[at].missing
  bound.too_cold += @lacks[at].too_cold
  rank = bound.rank(@outset.terms.favor)
  if best is some(found) and found.1 <= rank { return }
  if at == @pieces.size {
    best = (draft, rank)
    return
  }

  Piece { need, choices } = @pieces[at]
  is_repeated = @pieces.get(at + 1)?.need == need
  for i in from..choices.size {
    if draft.has(choices[i]) { continue }
    @explore(
      draft.with_on_last_trip(choices[i]),
      at + 1,
      if is_repeated { i + 1 } else { 0 },
      edit best,
    )
  }

  @explore(draft.without(1), at + 1, if is_repeated { choices.size } else { 0 }, edit best)
}

// The tally of a draft that has one trip at most, if that fits the limit with all its digging.
fn as_one_trip(draft: Draft, outset: Outset) -> Tally? {
  tally = try outset.bound(draft)
  if tally.outside <= outset.terms.limit_minutes { tally } else { none }
}
