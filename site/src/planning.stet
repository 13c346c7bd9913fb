// Her terms for going outside, the schedule and the shortlist that they give, and the trip that
// she's looking at.
import storage
import ./outing { Outing }
import ./plan { Favor, Limit, Plan, Rest, Terms }
import ./planner
import ./scheduler
import ./station

live saved_terms = storage.slot("terms", Terms {})
var chosen: Plan? = none
var chosen_outing: Outing? = none

pub live terms = @saved_terms.value
pub live is_unreadable = @saved_terms.is_unreadable

pub live schedule = scheduler.best_schedule(station.repair.needs, station.records, @terms)

pub live plans =
  planner.shortlist(station.repair.needs, station.spares, station.records.drifts, @terms)

// Her choice stands for as long as it's in the schedule, or on the shortlist.
pub live selected_outing: Outing? = if @chosen_outing is some(outing)
    and @schedule.itinerary.outings.has(outing) {
  outing
} else {
  none
}

pub live selected: Plan? = if @selected_outing is not none {
  none
} else if @chosen is some(plan) and @plans.has(plan) {
  plan
} else {
  @plans.first()
}

pub fn select(plan: Plan) {
  @chosen = plan
  @chosen_outing = none
}

pub fn select_outing(outing: Outing) { @chosen_outing = outing }

pub fn set_limit(minutes: Limit) { @saved_terms.change(terms => terms.limit_minutes = minutes) }

pub fn set_rest(minutes: Rest) { @saved_terms.change(terms => terms.rest_minutes = minutes) }

pub fn set_favor(favor: Favor) {
  @saved_terms.change(terms => terms.favor = favor)
  @chosen = none
  @chosen_outing = none
}

pub fn allow_too_cold(is_allowed: Bool) {
  @saved_terms.change(terms => terms.allows_too_cold = is_allowed)
}
