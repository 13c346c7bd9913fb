import ./berm { Depth, Place }
import ./parts { Part }
import ./planner
import ./repair { Repair }
import ./stock { opening_records }

test "its first trip has the very copies of the shortlist's first" (
  pieces: [(Part, Bool); 7],
  heap: Crate?,
  moves: List<(u8, Place, u8)>,
  depths: List<(Stack, Depth)>,
  terms: Terms,
) {
  set_time_limit(120s)
  var repair = Repair.empty(), records = opening_records()
  for (part, takes_alternative) in pieces {
    repair.add_one(part)
    repair.allow_alternative(part, takes_alternative)
  }

  // With most of the stock in one crate, many plans tie.
  if heap is some(crate) {
    for box in 1..records.boxes.size { records.move_box(box, :crate(crate)) }
  }

  for (box, place, minutes) in moves {
    records.move_box(1 + Int(box) % (records.boxes.size - 1), place)
    records.pass_time(minutes)
  }

  for (stack, depth) in depths { records.set_drift(stack, depth) }
  first = first_on_shortlist(repair.needs, records, terms)
  match planner.shortlist(repair.needs, records.spares(), records.drifts, terms).first() {
    some(plan) => expect first.taken.map(choice => choice.pick) == plan.picks
    none => expect first.loads.is_empty()
  }
}
