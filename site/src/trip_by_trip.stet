// A draft of what she'd get by taking the shortlist's first trip each time. For a long list, the
// scheduler takes it if it beats the search's own.
import ./card { Card }
import ./draft { Choices, Draft }
import ./first_trip { first_on_shortlist }
import ./logbook
import ./pieces { pieces_of }
import ./plan { Plan, Terms }
import ./records { Records }
import ./repair { Need }
import ./schedule { rested }

// A schedule uses all that it fetches, so a copy that she'd fetch and then pass over for a better
// one is left where it is. So is the snow over it, which can make the draft worse than those trips.
pub fn trip_by_trip(needs: [Need], records: Records, terms: Terms) -> Draft {
  var later = rested(records, terms), fetched = List<Choices>()
  var first = first_on_shortlist(needs, later, terms)
  while first.loads is [load] {
    card = Card(Plan(load.members.map(choice => choice.pick), later.drifts))
    if not logbook.log_card(edit later, card) { panic("it was planned from these records") }
    fetched.push(load.members)
    later = rested(later, terms)
    first = first_on_shortlist(needs, later, terms)
  }

  // These are the copies that she ends up with, as the records have them before she sets out.
  choices = pieces_of(needs, records, terms).flat_map(piece => piece.choices)
  used = first.taken.map(last => {
    choices.first_where(it => it.serial() == last.serial() and it.pick.need == last.pick.need)
      else panic("it was in reach")
  })

  var draft = Draft(records.now).without(first.untimed.missing)
  for choice in used {
    if choice.pit is none { draft = draft.with_from_indoors(choice) }
  }

  for load in fetched {
    for at, choice in used.filter(it => load.any(member => member.serial() == it.serial())) {
      draft = if at == 0 { draft.with_on_new_trip(choice) } else { draft.with_on_last_trip(choice) }
    }
  }

  draft
}
