// One trip of a schedule. It's timed by logging its card in a copy of the records, so that it goes
// by the same rules as the trip that she'll really log.
import ./berm { Depth, Drifts }
import ./card { Card }
import ./logbook { has_fetched, log_card, trip_on }
import ./plan { Limit, Pick }
import ./records { Records }
import ./trip { Trip }
import ./work { Digging, dug_cm_a_minute, walk_minutes }

// `before` is the records as they'll be when she heads out, and `after` as she'll leave them if she
// finds everything.
pub type Outing {
  pub readonly card: Card,
  pub readonly trip: Trip,
  pub readonly before: Records,
  pub readonly after: Records,
}
  claim trip_on(@card, @before) == @trip and identical(@after, logged(@before, @card))
  claim @after.now == @before.now + @trip.outside_minutes and @after.came_in_at == @after.now
  claim has_fetched(@card, @before, @after)

// There's none if the card couldn't be logged.
pub fn Outing.on(take card: Card, take before: Records) -> Outing? {
  claim (result is none) == (trip_on(card, before) is none)
  claim if result is some(outing) { outing.card == card and identical(outing.before, before) }

  trip = try trip_on(card, before)
  after = logged(before, card)
  Outing { card, trip, before, after }
}

fn logged(before: Records, card: Card) -> Records {
  var records = copy before
  _ = log_card(edit records, card)
  records
}

pub fn Outing.starts_at(self) -> Int { @before.now }

pub fn Outing.ends_at(self) -> Int { @after.now }

// Its copies, with their sightings as they'll be when it starts.
pub fn Outing.picks(self) -> List<Pick> {
  List.filled_by(@trip.spares.size, at => Pick { ..@card.copies[at].pick, spare: @trip.spares[at] })
}

// The digging trip that would bring this trip nearer to the limit. There's none if the trip works
// on several stacks, or if she can't dig any more for it.
pub fn digging_for(trip: Trip, drifts: Drifts, limit: Limit) -> Digging? {
  claim if result is some(digging) {
    digging.down_to < drifts.at(digging.stack)
      and every crate in trip.opened() { crate.stack == digging.stack }
      and any crate in trip.opened() { crate.lid_height_cm() <= digging.down_to }
  }

  crates = trip.opened()
  lowest = try crates.min_by(crate => crate.level)
  stack = lowest.stack
  if crates.any(crate => crate.stack != stack) { return none }

  in_time = drifts.at(stack) - (limit - walk_minutes(stack)) * dug_cm_a_minute
  down_to = max(in_time, lowest.lid_height_cm())
  if down_to >= drifts.at(stack) { return none }
  Digging { stack, down_to: Depth(down_to) }
}
