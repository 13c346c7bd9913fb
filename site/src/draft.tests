import ./berm { Depth, Place }
import ./parts { Part }
import ./schedule { Schedule, opening_at }

data Wanted { part: Part, copy_number: u8, spot: u8 }

test "a draft's tally has the figures of the schedule that it's laid out as" (
  pieces: [Wanted; 4],
  moves: List<(u8, Place)>,
  depths: List<(Stack, Depth)>,
  minutes_to_midnight: u8,
  terms: Terms,
) {
  // Several sightings age at this midnight.
  var records = opening_at(138, 24, -Int(minutes_to_midnight))
  records.come_in_after(0)
  for (box, place) in moves {
    records.move_box(1 + Int(box) % (records.boxes.size - 1), place)
  }

  for (stack, depth) in depths { records.set_drift(stack, depth) }

  outset = Outset(records, terms)
  var draft = Draft(records.now)
  for piece in pieces {
    choices = choices_for(Need { part: piece.part, quantity: 4 }, records, terms)
    choice = choices.get(Int(piece.copy_number) % max(1, choices.size)) else continue
    if draft.has(choice) { continue }

    var grown = List<Draft>()
    draft.each_with(choice, more => grown.push(more))
    next = grown[Int(piece.spot) % grown.size]
    needs = next.taken.map(taken => taken.pick.need)
    laid_out = Schedule.from(next.proposal(), needs, records, terms)
    expect outset.tally(next).map(figures) == laid_out.map(schedule => {
      trips = schedule.itinerary.outings.map(outing => outing.trip)
      openings = trips.sum(trip => trip.opened().size)
      [trips.size, openings, trips.sum(trip => trip.outside_minutes), schedule.warm_at]
    })

    tally = outset.tally(next) else continue
    bound = outset.bound(draft) else panic("it could grow")
    for i, figure in figures(bound) { expect figure <= figures(tally)[i] }
    draft = next
  }
}

fn figures(tally: Tally) -> List<Int> {
  [tally.trips, tally.openings, tally.outside, tally.warm_at]
}
