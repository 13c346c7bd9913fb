// The words in which the shortlist's claims are stated. They say what a best plan is, without
// regard to how it's found, so keep them apart from the search's own `Score`. Nothing here runs.
part of planner

// How a plan that lacks this many pieces stands in README's order of trips. Less is better.
spec fn standing(
  missing: Int,
  picks: [Pick],
  steps: [Step],
  favor: Favor,
) -> (Int, Int, Int, Int, Int, Int) {
  (crates, outside) = (crates_opened(steps), minutes_of(steps))
  (frozen, ready, stand_ins) = (frozen_in(picks), all_ready(picks, outside), stand_ins_in(picks))
  match favor {
    :shared_crates => (missing, frozen, crates, outside, ready, stand_ins)
    :least_outside => (missing, frozen, outside, crates, ready, stand_ins)
    :ready_soonest => (missing, frozen, ready, crates, outside, stand_ins)
  }
}

spec fn crates_opened(steps: [Step]) -> Int { Crate.all.count(crate => steps.has(:open(crate))) }

spec fn minutes_of(steps: [Step]) -> Int { steps.sum(step => step.minutes()) }

spec fn frozen_in(picks: [Pick]) -> Int {
  picks.count(pick => pick.spare.coldest < pick.spare.part.rating)
}

spec fn stand_ins_in(picks: [Pick]) -> Int {
  picks.count(pick => pick.spare.part != pick.need.part)
}

// How long after she sets out the last of these copies is warm.
spec fn all_ready(picks: [Pick], outside: Int) -> Int {
  claim result >= 0 and every pick in picks { ready_after(pick.spare, outside) <= result }
  claim result == 0 or any pick in picks { ready_after(pick.spare, outside) == result }

  last = picks.last() else return 0
  max(all_ready(picks[..picks.size - 1], outside), ready_after(last.spare, outside))
}

spec fn pieces_in(needs: [Need]) -> Int { needs.sum(need => need.quantity) }

spec fn standing_of(plan: Plan, needs: [Need], favor: Favor) -> (Int, Int, Int, Int, Int, Int) {
  standing(pieces_in(needs) - plan.picks.size, plan.picks, plan.trip.steps, favor)
}

// Whether she could carry out this plan, on her terms.
spec fn is_possible(
  plan: Plan,
  needs: [Need],
  spares: [Spare],
  drifts: Drifts,
  terms: Terms,
) -> Bool {
  plan.is_sound(needs, spares, terms) and plan.trip.is_worked_out_for(drifts)
}

// Whether the plan leaves shut at least one crate of each of the others.
spec fn differs_from(others: [Plan], plan: Plan) -> Bool {
  every other in others {
    any crate: Crate {
      other.trip.steps.has(:open(crate)) and not plan.trip.steps.has(:open(crate))
    }
  }
}

// Whether the plan has her stay in, though that doesn't give her a repair to finish.
spec fn is_idle(plan: Plan, needs: [Need]) -> Bool {
  plan.picks.size == 0 or (plan.stays_indoors() and plan.picks.size < pieces_in(needs))
}

// Whether the plan has the whole list, and all of it is indoors.
spec fn finishes_indoors(plan: Plan, needs: [Need]) -> Bool {
  0 < pieces_in(needs) <= plan.picks.size
    and every pick in plan.picks { pick.spare.place == :indoors }
}

// Whether each plan differs from those above it, and is as good as any possible plan that does.
spec fn are_the_best(
  plans: [Plan],
  needs: [Need],
  spares: [Spare],
  drifts: Drifts,
  terms: Terms,
) -> Bool {
  every at, plan in plans {
    differs_from(plans[..at], plan) and every other: Plan {
      if is_possible(other, needs, spares, drifts, terms) and differs_from(plans[..at], other) {
        standing_of(plan, needs, terms.favor) <= standing_of(other, needs, terms.favor)
      }
    }
  }
}

// Whether every possible plan that differs from these is no better than staying in.
spec fn is_exhausted(
  plans: [Plan],
  needs: [Need],
  spares: [Spare],
  drifts: Drifts,
  terms: Terms,
) -> Bool {
  every other: Plan {
    if is_possible(other, needs, spares, drifts, terms) and differs_from(plans, other) {
      any idle: Plan {
        is_possible(idle, needs, spares, drifts, terms)
          and is_idle(idle, needs)
          and standing_of(idle, needs, terms.favor) <= standing_of(other, needs, terms.favor)
      }
    }
  }
}
