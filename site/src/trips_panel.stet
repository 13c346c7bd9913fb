// The shortlist of single trips.
import icons { Icon }
import ./card { Card }
import ./checklist { OpenCard }
import ./commands
import ./copies_by_place { CopiesByPlace }
import ./logbook
import ./marks { EffortBar }
import ./open_card
import ./plan { Plan }
import ./planner
import ./planning
import ./station
import ./words

pub view TripsPanel() {
  <section class="trips" aria-label="Shortlist of single trips" tabindex="-1">
    if not station.repair.needs.is_empty() {
      <header class="heading">
        <h2>"Single trips"</h2>
        <p class="muted">"Each is planned by itself, as if you left now, rested or not."</p>
      </header>
    }
    if station.repair.needs.is_empty() {
      <p class="empty">
        "Add the parts that the repair needs, or start from a fault, to get a shortlist of trips."
      </p>
    } else if planning.plans.is_empty() {
      <div class="panel no-trip">
        <h2>"No trip fits"</h2>
        <Shortfalls
          plan={planner.without_going_out(station.repair.needs, station.spares, planning.terms)}
        />
      </div>
    }
    for i, plan in planning.plans key i {
      <TripCard plan={plan} number={i + 1}/>
    }
    <OpenCard/>
  </section>
}

view TripCard(plan: Plan, number: Int) {
  trip = plan.trip
  limit = planning.terms.limit_minutes
  saved = trip.minutes_saved(station.records.drifts)
  is_selected = planning.selected == plan

  <article class="trip" class.selected={is_selected} on.click={planning.select(plan)}>
    <header>
      <h2>
        <button
          class="plain"
          aria-label="Trip {number}"
          aria-pressed={is_selected}
          data-tip={words.efforts(trip)}
        >
          {title(plan)}
        </button>
      </h2>
      <span class="badge pieces" class.primary={plan.picks.size == station.repair.pieces()}>
        "{plan.picks.size} of {station.repair.pieces()}"
      </span>
    </header>
    if plan.stays_indoors() {
      <p class="obstacles">
        "It's all inside. A part stays sealed until it's warm, or frost would form in it."
      </p>
    } else {
      <p class="outside">
        <strong>"{trip.outside_minutes} min"</strong>
        " outside, {limit - trip.outside_minutes} to spare"
      </p>
      <EffortBar trip={trip} scale={limit}/>
      <p class="obstacles">
        "{words.obstacles(trip)}."
        if saved > 0 { " Sharing the work saves {words.duration(saved)}." }
      </p>
    }
    <CopiesByPlace crates={trip.opened()} picks={plan.picks}/>
    <Shortfalls plan={plan}/>
    <footer>
      <span class="ready">
        if trip.ready_minutes() == 0 {
          "Warm now"
        } else {
          "Warm in {words.duration(trip.ready_minutes())}"
        }
      </span>
      if plan.stays_indoors() {
        <Finish plan={plan}/>
      } else {
        <button
          class="small"
          class.primary={is_selected}
          aria-label="Head out on trip {number}"
          on.click={open_card.head_out(Card(plan))}
        >
          "Head out"
        </button>
      }
    </footer>
  </article>
}

// What's left to do once everything is indoors.
view Finish(plan: Plan) {
  warming = plan.trip.ready_minutes()
  can_fit = logbook.can_fit(plan, station.repair.needs)

  <div class="finish">
    <button
      class="small"
      class.primary={not can_fit}
      disabled={warming == 0}
      on.click={commands.wait(warming)}
    >
      "Wait"
    </button>
    <button
      class="small"
      class.primary={can_fit}
      disabled={not can_fit}
      on.click={commands.fit(plan)}
    >
      "Fit the parts"
    </button>
  </div>
}

fn title(plan: Plan) -> Text {
  if plan.stays_indoors() { "Stay indoors" } else { words.openings(plan.trip) }
}

view Shortfalls(plan: Plan) {
  shortfalls =
    plan.shortfalls(station.repair.needs, station.spares, station.records.drifts, planning.terms)

  <ul class="shortfalls">
    for i, shortfall in shortfalls key i {
      <li><Icon name={icons.circle_dashed}/><span>{words.shortfall(shortfall)}</span></li>
    }
  </ul>
}
