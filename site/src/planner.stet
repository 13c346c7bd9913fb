// Searches for the best plans. It tries every way to fill the list, but gives up on one as soon as
// it's over the limit or can't beat the best so far.
import ./berm { Crate, Drifts }
import ./plan { Favor, Pick, Plan, Score, Terms }
import ./ranking { rank_copies }
import ./repair { Need }
import ./spare { Spare }
import ./trip { Trip, ready_after, ready_minutes }
import ./work { Step, is_needed }

part planner_spec, planner_proofs

pub const best_count = 3

// The best plans, and then staying in, if that would finish the repair and isn't among them.
pub fn shortlist(needs: [Need], spares: [Spare], drifts: Drifts, terms: Terms) -> List<Plan> {
  proved require needs.all_distinct(need => need)
  claim terminates
  claim result.size <= best_count + 1
  claim every plan in result {
    is_possible(plan, needs, spares, drifts, terms) and not is_idle(plan, needs)
  }

  // Each of the first three is as good as any possible plan that differs from those above it.
  claim are_the_best(result[..min(result.size, best_count)], needs, spares, drifts, terms)

  // A fourth is only ever for staying in, which none of the three is.
  claim if result.size > best_count {
    every at, plan in result { plan.stays_indoors() == (at == best_count) }
  }

  // The list only ends early if all that's left is no better than staying in.
  claim if result.size < best_count { is_exhausted(result, needs, spares, drifts, terms) }

  // If one trip could finish the repair, then the first on the list does.
  claim every plan: Plan {
    if is_possible(plan, needs, spares, drifts, terms) and 0 < plan.picks.size == pieces_in(needs) {
      result.size > 0 and result[0].picks.size >= pieces_in(needs)
    }
  }

  // If all that the repair needs is indoors, and her terms allow it, she's offered staying in, with
  // the best of the copies that are there.
  claim every plan: Plan {
    if is_possible(plan, needs, spares, drifts, terms) and finishes_indoors(plan, needs) {
      any offered in result {
        offered.stays_indoors()
          and finishes_indoors(offered, needs)
          and standing_of(offered, needs, terms.favor) <= standing_of(plan, needs, terms.favor)
      }
    }
  }

  // She's never sent out for longer than she said, nor for a frozen part unless she agreed.
  claim every plan in result {
    plan.trip.steps.sum(step => step.minutes()) <= terms.limit_minutes
  }

  claim if not terms.allows_too_cold {
    every plan in result {
      every pick in plan.picks { pick.spare.coldest >= pick.spare.part.rating }
    }
  }

  var plans = best_plans(needs, spares, drifts, terms)
  proof staying_in_was_weighed(plans, needs, spares, drifts, terms)
  proof finishing_indoors_takes_enough(needs, spares, terms)

  if plans.size == best_count
      and not plans.any(plan => plan.stays_indoors())
      and could_stay_in(needs, spares, terms) {
    indoors = without_going_out(needs, spares, terms)
    if not indoors.picks.is_empty() and indoors.missing(needs) <= 0 { plans.push(indoors) }
  }

  plans
}

// Whether each need, taken by itself, could be met indoors. The search is slow to find that it
// can't.
fn could_stay_in(needs: [Need], spares: [Spare], terms: Terms) -> Bool {
  needs.all(need => spares.count(spare => is_at_hand(spare, need, terms)) >= need.quantity)
}

fn is_at_hand(spare: Spare, need: Need, terms: Terms) -> Bool {
  spare.place == :indoors and need.accepts(spare.part) and terms.allows(spare)
}

// The best first. None opens all the crates of a better one, so each is a real choice.
fn best_plans(needs: [Need], spares: [Spare], drifts: Drifts, terms: Terms) -> List<Plan> {
  proved require needs.all_distinct(need => need)
  claim result.size <= best_count
  claim every plan in result {
    is_possible(plan, needs, spares, drifts, terms) and not is_idle(plan, needs)
  }

  claim are_the_best(result, needs, spares, drifts, terms)
  claim if result.size < best_count { is_exhausted(result, needs, spares, drifts, terms) }

  search = Search(needs, spares, drifts, terms)
  var plans = List<Plan>()
  while plans.size < best_count {
    invariant are_the_best(plans, needs, spares, drifts, terms)

    found = search.best_plan(after: plans)
    proof order_of_needs_is_ignored(search.needs, needs, spares, drifts, terms)
    plan = found else break

    // Staying in is only worth offering if it finishes the repair.
    if plan.picks.is_empty() or (plan.stays_indoors() and plan.missing(needs) > 0) { break }
    plans.push(plan)
  }

  plans
}

// As much of the list as can be had indoors, from the best of the copies that are there.
pub fn without_going_out(needs: [Need], spares: [Spare], terms: Terms) -> Plan {
  proved require needs.all_distinct(need => need)
  claim result.is_sound(needs, spares, terms)
  claim every pick in result.picks { pick.spare.place == :indoors }
  claim every other: Plan {
    if is_possible(other, needs, spares, Drifts {}, terms)
        and every pick in other.picks { pick.spare.place == :indoors } {
      other.picks.size <= result.picks.size
        and standing_of(result, needs, terms.favor) <= standing_of(other, needs, terms.favor)
    }
  }

  indoors = spares.filter(spare => spare.place == :indoors)
  search = Search(needs, indoors, Drifts {}, terms)
  search.best_plan(after: []) else panic("taking nothing is always a plan")
}

// A step that has been given a number, which is quicker to look up than the step is.
data Chore { step: Step, number: Size, minutes: Int }

data Candidate { pick: Pick, chores: List<Chore> }

// A plan that's partly made. `chosen` has a need's position and a candidate's for each pick.
// The proof also follows the picks themselves, and the steps that `is_done` stands for.
data Haul {
  chosen: List<(Size, Size)> = [],
  is_done: List<Bool>,
  opened: List<Crate> = [],
  score: Score = Score {},
  picks: ProofOnly<List<Pick>> = proof_only([]),
  steps: ProofOnly<List<Step>> = proof_only([]),
}

// What there is to choose from. Each need has its candidates, at the same position.
type Search {
  needs: List<Need>,
  spares: List<Spare>,
  drifts: Drifts,
  terms: Terms,
  candidates: List<List<Candidate>>,
  numbers: Map<Step, Size>,
}
  claim @needs.all_distinct(need => need) and @candidates.size == @needs.size
  claim is_numbering(@numbers)
  claim every at, usable in @candidates {
    are_usable(@needs[at], usable, @spares, @drifts, @terms, @numbers)
  }
  claim every at, usable in @candidates {
    are_all_for(@needs[at], usable, @spares, @drifts, @terms)
  }

fn Search.new(listed: [Need], spares: [Spare], drifts: Drifts, terms: Terms) -> Search {
  proved require listed.all_distinct(need => need)
  claim is_permutation(result.needs, listed)
  claim result.spares == spares and identical(result.drifts, drifts) and result.terms == terms

  // The part that's slowest to warm decides when a plan is ready. Choosing it first lets the search
  // give up early on plans that would be late.
  needs = listed.sorted_by(need => -need.part.inertia)

  var numbers = Map<Step, Size>(), candidates = List<List<Candidate>>()
  for done, need in needs {
    invariant is_numbering(numbers) and candidates.size == done
    invariant every at, usable in candidates {
      are_usable(needs[at], usable, spares, drifts, terms, numbers)
    }

    candidates.push(candidates_for(need, spares, drifts, terms, edit numbers))
  }

  Search { needs, spares, drifts, terms, candidates, numbers }
}

fn candidates_for(
  need: Need,
  spares: [Spare],
  drifts: Drifts,
  terms: Terms,
  edit numbers: Map<Step, Size>,
) -> List<Candidate> {
  proved require is_numbering(numbers)
  claim is_numbering(numbers) and keeps_numbers(old numbers, numbers)
  claim are_usable(need, result, spares, drifts, terms, numbers)
  claim are_all_for(need, result, spares, drifts, terms)

  rows = rank_copies(need, spares, drifts)
  var usable = List<Candidate>()
  for at, row in rows {
    invariant every done in rows[..at] {
      if terms.allows(done.spare) and done.trip.outside_minutes <= terms.limit_minutes {
        any candidate in usable { candidate.pick.spare == done.spare }
      }
    }

    invariant is_numbering(numbers) and keeps_numbers(old numbers, numbers)
    invariant are_usable(need, usable, spares, drifts, terms, numbers)

    if not terms.allows(row.spare) or row.trip.outside_minutes > terms.limit_minutes { continue }
    chores = chores_of(row.trip.steps, edit numbers)
    usable.push(Candidate { pick: Pick { need, spare: row.spare }, chores })
  }

  usable
}

fn chores_of(steps: [Step], edit numbers: Map<Step, Size>) -> List<Chore> {
  proved require is_numbering(numbers)
  claim is_numbering(numbers) and keeps_numbers(old numbers, numbers)
  claim result.map(chore => chore.step) == steps and are_numbered(result, numbers)

  var chores = List<Chore>()
  for step in steps {
    unused = numbers.size
    number = numbers.get_or_insert(step, unused)
    chores.push(Chore { step, number, minutes: step.minutes() })
  }

  chores
}

// The best plan that doesn't open all the crates of an earlier one.
fn Search.best_plan(self, after: [Plan]) -> Plan? {
  claim if result is some(plan) {
    is_possible(plan, @needs, @spares, @drifts, @terms) and differs_from(after, plan)
  }

  claim every other: Plan {
    if is_possible(other, @needs, @spares, @drifts, @terms) and differs_from(after, other) {
      result is some(plan)
        and standing_of(plan, @needs, @terms.favor) <= standing_of(other, @needs, @terms.favor)
    }
  }

  besides = after.map(plan => plan.trip.opened())
  var best: Haul? = none
  nothing = Haul { is_done: List.filled(@numbers.size, false) }
  proof nothing_leads_everywhere(self, nothing, after, besides)
  @explore(nothing, need: 0, from: 0, taken: 0, besides, edit best)
  haul = try best
  plan = Plan(haul.chosen.map(((need, at)) => @candidates[need][at].pick), @drifts)
  proof haul_makes_sound_plan(self, haul, plan)
  proof haul_stands_as_its_plan(self, haul, plan, after, besides)
  plan
}

// Goes on from a haul that has `taken` copies for this need, with its candidates from `from` on.
fn Search.explore(
  self,
  haul: Haul,
  need: Size,
  from: Size,
  taken: Int,
  besides: [List<Crate>],
  edit best: Haul?,
) {
  proved require @is_sound(haul) and is_scored(haul) and @has_reached(haul, need, from, taken)
  proved require @is_finished(best, besides)
  decreases (@needs.size - need, if need < @needs.size { @candidates[need].size - from } else { 0 })
  claim @is_finished(best, besides)

  // The best so far gets no worse, and is now as good as any plan that this haul could become.
  claim every rival: Plan {
    if @matches(old best, rival) or @leads_to(haul, need, from, besides, rival) {
      @matches(best, rival)
    }
  }

  proof haul_is_a_bound(self, haul, need, from, besides, best)
  if besides.any(crates => crates.all(crate => haul.opened.has(crate))) { return }
  if best is some(found) and found.score.rank(@terms.favor) <= haul.score.rank(@terms.favor) {
    return
  }

  if need == @needs.size {
    best = copy haul
    return
  }

  wanted = @needs[need].quantity - taken
  if wanted > 0 {
    for at in from..@candidates[need].size {
      invariant @is_finished(best, besides)
      invariant every rival: Plan {
        if @matches(old best, rival) or @leads_to(haul, need, from, besides, rival) {
          @matches(best, rival) or @leads_to(haul, need, at, besides, rival)
        }
      }

      added = @with_pick(haul, need, at)
      proof takes_or_skips(self, haul, need, at, taken, besides, added)
      if added is some(more) { @explore(more, need, at + 1, taken + 1, besides, edit best) }
    }
  }

  score = Score { ..haul.score, missing: haul.score.missing + wanted }
  next = Haul { ..copy haul, score }
  proof moves_to_next_need(self, haul, need, from, taken, besides, next)
  @explore(next, need + 1, from: 0, taken: 0, besides, edit best)
}

fn Search.spare_at(self, choice: (Size, Size)) -> read Spare {
  @candidates[choice.0][choice.1].pick.spare
}

// The haul with one more copy, or none if that copy is spoken for or would break the limit.
fn Search.with_pick(self, haul: Haul, need: Size, at: Size) -> Haul? {
  proved require @is_sound(haul) and is_scored(haul)
  proved require need < @needs.size and at < @candidates[need].size
  proved require count_for(@needs[need], haul.picks) < @needs[need].quantity
  claim if result is some(more) { @is_sound(more) and is_scored(more) }
  claim @is_outcome(haul, @candidates[need][at], result)

  Candidate { pick, chores } = @candidates[need][at]
  extra = chores.sum(chore => if haul.is_done[chore.number] { 0 } else { chore.minutes })
  outside = haul.score.outside_minutes + extra
  spec steps = haul.steps + new_steps(chores, haul.steps)
  proof adds_new_steps(chores, haul.steps, haul.is_done, @numbers)
  if outside > @terms.limit_minutes { return none }
  if haul.chosen.any(choice => @spare_at(choice).serial == pick.spare.serial) { return none }

  var more = haul
  more.picks = proof_only(haul.picks + [pick])
  more.steps = proof_only(steps)
  more.chosen.push((need, at))
  mark_done(edit more.is_done, chores)
  if pick.spare.place is :crate(crate) and not more.opened.has(crate) { more.opened.push(crate) }

  more.score.crates = more.opened.size
  more.score.outside_minutes = outside
  more.score.ready_minutes = @ready_minutes(more.chosen, more.picks, outside)
  if pick.spare.verdict() == :too_cold { more.score.too_cold += 1 }
  if pick.spare.part != pick.need.part { more.score.alternatives += 1 }

  proof marks_new_steps(chores, haul.steps, haul.is_done, more.is_done, @numbers)
  proof joins_work(haul.picks, haul.steps, @candidates[need][at], @drifts)
  prove are_opened(more.steps, more.opened)
  proof counts_opened(more.steps, more.opened)
  prove more.score.ready_minutes == all_ready(more.picks, outside)
  more
}

// How long after she sets out the chosen copies can all be fitted.
fn Search.ready_minutes(
  self,
  chosen: [(Size, Size)],
  picks: ProofOnly<List<Pick>>,
  outside: Int,
) -> Int {
  proved require @are_chosen(chosen, picks)
  claim result == all_ready(picks, outside)

  var latest = 0
  for choice in chosen {
    latest = max(latest, ready_minutes(@spare_at(choice), outside))
  }

  latest
}

fn mark_done(edit is_done: List<Bool>, chores: [Chore]) {
  claim is_marked(old is_done, is_done, chores)

  for chore in chores { is_done[chore.number] = true }
}
