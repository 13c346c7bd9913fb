// The schedule for the whole repair.
import icons { Icon }
import ./commands
import ./copies_by_place { CopiesByPlace }
import ./open_card
import ./outing { Outing }
import ./plan { Pick }
import ./planning
import ./schedule { LeftOut, Schedule }
import ./scheduler { most_pieces_for_best }
import ./station
import ./theater
import ./words

pub view SchedulePanel() {
  schedule = planning.schedule
  outings = schedule.itinerary.outings
  indoors = schedule.picks.filter(pick => pick.spare.place == :indoors)

  <section class="panel schedule" aria-labelledby="schedule-title" tabindex="-1">
    <header>
      <h2 id="schedule-title">"The whole repair"</h2>
      if not outings.is_empty() {
        outside = outings.sum(outing => outing.trip.outside_minutes)
        <span class="totals muted">
          "{outings.size.with_noun("trip", "trips")}, {words.duration(outside)} outside"
        </span>
      }
    </header>
    if station.repair.pieces() > most_pieces_for_best {
      <p class="caveat muted">
        "With more than {most_pieces_for_best} pieces, this may not be the best schedule there is."
      </p>
    }
    <ol>
      if not indoors.is_empty() {
        <li class="inside">
          <span class="when">"Already inside"</span>
          <div class="copies">
            <CopiesByPlace crates={[]} picks={by_serial(indoors)} shows_serials/>
          </div>
        </li>
      }
      for at, outing in outings key at {
        rests_from = if at == 0 { station.records.now } else { outings[at - 1].ends_at() }
        if rests_from < outing.starts_at() {
          <li class="rest">
            <span class="when number">{words.clock(rests_from)}</span>
            <span>"Rest for {outing.starts_at() - rests_from} min"</span>
          </li>
        }
        <ScheduledTrip outing={outing} number={at + 1}/>
      }
    </ol>
    <Outcome schedule={schedule}/>
  </section>
}

view ScheduledTrip(outing: Outing, number: Int) {
  trip = outing.trip

  <li
    class="outing"
    class.showing={planning.selected_outing == outing}
    data-effort={if trip.spares.is_empty() { "digging" } else { "searching" }}
  >
    <span class="when number">{words.clock(outing.starts_at())}</span>
    <div class="job">
      <h3>
        if outing.card.digging is some(digging) {
          {words.digging(digging)}
        } else {
          {words.openings(trip)}
        }
      </h3>
      <p class="muted">
        <strong class="minutes">"{trip.outside_minutes} min"</strong>
        " outside. {words.obstacles(trip)}."
      </p>
    </div>
    if outing.card.digging is none {
      <div class="copies">
        <CopiesByPlace crates={trip.opened()} picks={by_serial(outing.picks())} shows_serials/>
      </div>
    }
    <div class="actions">
      <button
        class="small"
        aria-label="Rehearse scheduled trip {number}"
        on.click={theater.rehearse(outing)}
      >
        <Icon name={icons.play}/>"Rehearse"
      </button>
      if number == 1 { <Begin outing={outing}/> }
    </div>
  </li>
}

fn by_serial(picks: [Pick]) -> List<Pick> { picks.sorted_by(pick => pick.spare.serial) }

// One button does for both, so that it keeps the focus from a rest to the trip and on to the next.
view Begin(outing: Outing) {
  is_rested = outing.starts_at() == station.records.now

  <button
    class="small primary"
    aria-label={if is_rested { "Head out on the first scheduled trip" } else { "Rest" }}
    on.click={
      // The second click of a double click on "Rest" shouldn't send her out.
      if event.click_count > 1 { return }
      if is_rested {
        open_card.head_out(outing.card)
      } else {
        commands.rest(planning.terms.rest_minutes)
      }
    }
  >
    if is_rested { "Head out" } else { "Rest" }
  </button>
}

view Outcome(schedule: Schedule) {
  left_out = schedule.left_out(station.repair.needs)
  warm_at = words.clock(schedule.warm_at)

  if left_out.is_empty() {
    <p class="outcome">"Back in service " <strong class="number">{warm_at}</strong></p>
    if schedule.itinerary.outings.is_empty() {
      <p class="caveat muted">
        "There's no trip to make. Fit the parts from “Stay indoors”, below."
      </p>
    }
  } else {
    <ul class="left-out" aria-label="Left out">
      for i, piece in left_out key i {
        <li><Icon name={icons.circle_dashed}/><span>{explain(piece)}</span></li>
      }
    </ul>
    <p class="outcome partial">
      if schedule.picks.is_empty() {
        "Nothing on the list can be had on these terms."
      } else {
        "The other pieces are warm by " <strong class="number">{warm_at}</strong>
      }
    </p>
  }
}

fn explain(piece: LeftOut) -> Text {
  reason = words.shortfall(piece.shortfall)
  if piece.shortfall.reason is not :over_limit(_) { return reason }
  if not piece.is_too_late { return "{reason}, even once dug out" }
  "{reason}, even once dug out, since its sighting will have aged before you can go"
}
