// Why the search is right. Nothing here runs.
part of planner

// ## Chores stand for steps

// Each step has a number of its own, which is a position in a haul's `is_done`.
spec fn is_numbering(numbers: Map<Step, Size>) -> Bool {
  every step, number in numbers {
    number < numbers.size and every other, same in numbers { same != number or other == step }
  }
}

spec fn keeps_numbers(before: Map<Step, Size>, after: Map<Step, Size>) -> Bool {
  every step, number in before { after.get(step) == number }
}

spec fn are_numbered(chores: [Chore], numbers: Map<Step, Size>) -> Bool {
  every chore in chores {
    numbers.get(chore.step) == chore.number and chore.minutes == chore.step.minutes()
  }
}

// Whether a candidate's chores are just the steps that its copy needs.
spec fn is_costed(candidate: Candidate, drifts: Drifts, numbers: Map<Step, Size>) -> Bool {
  are_numbered(candidate.chores, numbers)
    and is_work_for([candidate.pick], candidate.chores.map(chore => chore.step), drifts)
}

spec fn is_work_for(picks: [Pick], steps: [Step], drifts: Drifts) -> Bool {
  steps.all_distinct(step => step) and every step: Step {
    steps.has(step) == any pick in picks { is_needed(step, pick.spare, drifts) }
  }
}

spec fn are_done(steps: [Step], is_done: [Bool], numbers: Map<Step, Size>) -> Bool {
  is_done.size == numbers.size
    and every step, number in numbers { is_done.get(number) == steps.has(step) }
}

spec fn new_steps(chores: [Chore], done: [Step]) -> [Step] {
  chores.map(chore => chore.step).filter(step => not done.has(step))
}

proof fn adds_new_steps(chores: [Chore], done: [Step], is_done: [Bool], numbers: Map<Step, Size>) {
  require is_numbering(numbers), are_numbered(chores, numbers), are_done(done, is_done, numbers)
  claim minutes_of(new_steps(chores, done))
    == chores.sum(chore => if is_done[chore.number] { 0 } else { chore.minutes })
}

spec fn is_marked(before: [Bool], after: [Bool], chores: [Chore]) -> Bool {
  after.size == before.size and every number in 0..after.size {
    after[number] == (before[number] or any chore in chores { chore.number == number })
  }
}

proof fn marks_new_steps(
  chores: [Chore],
  done: [Step],
  before: [Bool],
  after: [Bool],
  numbers: Map<Step, Size>,
) {
  require is_numbering(numbers), are_numbered(chores, numbers), are_done(done, before, numbers)
  require is_marked(before, after, chores)
  claim are_done(done + new_steps(chores, done), after, numbers)
}

proof fn joins_work(picks: [Pick], done: [Step], next: Candidate, drifts: Drifts) {
  require is_work_for(picks, done, drifts)
  require is_work_for([next.pick], next.chores.map(chore => chore.step), drifts)
  claim is_work_for(picks + [next.pick], done + new_steps(next.chores, done), drifts)
}

// ## Every haul is sound

// Whether she may take each of these candidates for this need, and each has the right chores.
spec fn are_usable(
  need: Need,
  usable: [Candidate],
  spares: [Spare],
  drifts: Drifts,
  terms: Terms,
  numbers: Map<Step, Size>,
) -> Bool {
  every candidate in usable {
    candidate.pick.need == need
      and spares.has(candidate.pick.spare)
      and need.accepts(candidate.pick.spare.part)
      and terms.allows(candidate.pick.spare)
      and is_costed(candidate, drifts, numbers)
  }
}

spec fn count_for(need: Need, picks: [Pick]) -> Int { picks.count(pick => pick.need == need) }

spec fn Search.are_chosen(self, chosen: [(Size, Size)], picks: [Pick]) -> Bool {
  picks.size == chosen.size and every i, choice in chosen {
    choice.0 < @candidates.size
      and choice.1 < @candidates[choice.0].size
      and @candidates[choice.0][choice.1].pick == picks[i]
  }
}

spec fn Search.is_sound(self, haul: Haul) -> Bool {
  @are_chosen(haul.chosen, haul.picks)
    and are_done(haul.steps, haul.is_done, @numbers)
    and is_work_for(haul.picks, haul.steps, @drifts)
    and haul.score.outside_minutes == minutes_of(haul.steps)
    and haul.score.outside_minutes <= @terms.limit_minutes
    and haul.picks.all_distinct(pick => pick.spare.serial)
    and every need in @needs { count_for(need, haul.picks) <= need.quantity }
}

// Whether the haul has `taken` copies for the need at this position, and none for any later one.
// Each piece of the earlier needs is either picked or counted as missing.
spec fn Search.has_reached(self, haul: Haul, need: Size, from: Size, taken: Int) -> Bool {
  need <= @needs.size
    and (if need < @needs.size { from <= @candidates[need].size } else { taken == 0 })
    and haul.score.missing + haul.picks.size == pieces_in(@needs[..need]) + taken
    and every later in need..@needs.size {
      count_for(@needs[later], haul.picks) == if later == need { taken } else { 0 }
    }
}

proof fn haul_makes_sound_plan(search: Search, haul: Haul, plan: Plan) {
  require search.is_sound(haul), plan.picks == haul.picks
  require plan.trip.is_worked_out_for(search.drifts)
  claim plan.is_sound(search.needs, search.spares, search.terms)

  same_items_same_sum(plan.trip.steps, haul.steps, step => step.minutes())
}

// ## A haul's score is its standing

spec fn are_opened(steps: [Step], opened: [Crate]) -> Bool {
  opened.all_distinct(crate => crate)
    and every crate: Crate { opened.has(crate) == steps.has(:open(crate)) }
}

proof fn counts_opened(steps: [Step], opened: [Crate]) {
  require are_opened(steps, opened)
  claim opened.size == crates_opened(steps)

  same_items_same_sum(opened, Crate.all.filter(crate => steps.has(:open(crate))), _ => 1)
}

spec fn is_scored(haul: Haul) -> Bool {
  are_opened(haul.steps, haul.opened)
    and haul.score.too_cold == frozen_in(haul.picks)
    and haul.score.crates == crates_opened(haul.steps)
    and haul.score.ready_minutes == all_ready(haul.picks, minutes_of(haul.steps))
    and haul.score.alternatives == stand_ins_in(haul.picks)
}

spec fn are_crates_of(plans: [Plan], lists: [List<Crate>]) -> Bool {
  lists.size == plans.size and every at, plan in plans {
    every crate: Crate { lists[at].has(crate) == plan.trip.steps.has(:open(crate)) }
  }
}

spec fn avoids(besides: [List<Crate>], steps: [Step]) -> Bool {
  every crates in besides {
    any crate in crates { not steps.has(:open(crate)) }
  }
}

proof fn avoiding_is_differing(plans: [Plan], lists: [List<Crate>], plan: Plan) {
  require are_crates_of(plans, lists)
  claim avoids(lists, plan.trip.steps) == differs_from(plans, plan)
}

spec fn Search.is_finished(self, best: Haul?, besides: [List<Crate>]) -> Bool {
  haul = best else return true
  @is_sound(haul)
    and is_scored(haul)
    and avoids(besides, haul.steps)
    and haul.score.missing == pieces_in(@needs) - haul.picks.size
}

// Whether the best haul so far is at least as good as the rival.
spec fn Search.matches(self, best: Haul?, rival: Plan) -> Bool {
  opaque
  best is some(haul) and haul.score.rank(@terms.favor) <= standing_of(rival, @needs, @terms.favor)
}

proof fn haul_stands_as_its_plan(
  search: Search,
  haul: Haul,
  plan: Plan,
  after: [Plan],
  besides: [List<Crate>],
) {
  require search.is_finished(haul, besides), are_crates_of(after, besides)
  require plan.picks == haul.picks, plan.trip.is_worked_out_for(search.drifts)
  claim differs_from(after, plan)
  claim every rival: Plan {
    if search.matches(haul, rival) {
      standing_of(plan, search.needs, search.terms.favor)
        <= standing_of(rival, search.needs, search.terms.favor)
    }
  }

  prove every step: Step { plan.trip.steps.has(step) == haul.steps.has(step) }

  same_items_same_sum(plan.trip.steps, haul.steps, step => step.minutes())
  count_same(
    Crate.all,
    crate => plan.trip.steps.has(:open(crate)),
    crate => haul.steps.has(:open(crate)),
  )

  // This is where the search's own ranking meets the one that the claims use.
  prove haul.score.rank(search.terms.favor) == standing_of(plan, search.needs, search.terms.favor)
  avoiding_is_differing(after, besides, plan)
}

// ## More copies never make a plan stand better, except by leaving fewer missing

proof fn part_of_the_work(picks: [Pick], steps: [Step], whole: Plan, drifts: Drifts) {
  require is_work_for(picks, steps, drifts), whole.trip.is_worked_out_for(drifts)
  require every pick in picks { whole.picks.has(pick) }
  claim every step in steps { whole.trip.steps.has(step) }
  claim 0 <= minutes_of(steps) <= minutes_of(whole.trip.steps)

  fewer_items_smaller_sum(steps, whole.trip.steps, step => step.minutes())
}

proof fn part_stands_no_worse(
  missing: Int,
  picks: [Pick],
  steps: [Step],
  whole: Plan,
  search: Search,
) {
  require is_work_for(picks, steps, search.drifts), whole.trip.is_worked_out_for(search.drifts)
  require picks.all_distinct(pick => pick), every pick in picks { whole.picks.has(pick) }
  require whole.picks.all_distinct(pick => pick),
    missing <= pieces_in(search.needs) - whole.picks.size
  claim standing(missing, picks, steps, search.terms.favor)
    <= standing_of(whole, search.needs, search.terms.favor)

  part_of_the_work(picks, steps, whole, search.drifts)
  fewer_items_smaller_count(picks, whole.picks, pick => pick.spare.coldest < pick.spare.part.rating)
  fewer_items_smaller_count(picks, whole.picks, pick => pick.spare.part != pick.need.part)
  prove crates_opened(steps) <= crates_opened(whole.trip.steps)
  part_is_ready_no_later(picks, minutes_of(steps), whole.picks, minutes_of(whole.trip.steps))
}

proof fn part_is_ready_no_later(few: [Pick], shorter: Int, many: [Pick], longer: Int) {
  require 0 <= shorter <= longer, every pick in few { many.has(pick) }
  claim all_ready(few, shorter) <= all_ready(many, longer)
}

// ## The search passes over no plan that could be better

spec fn is_out_of_reach(spare: Spare, drifts: Drifts, terms: Terms) -> Bool {
  any trip: Trip {
    trip.spares == [spare]
      and trip.is_worked_out_for(drifts)
      and trip.outside_minutes > terms.limit_minutes
  }
}

// Whether the candidates leave out no copy that she may take, unless it's too far to fetch by
// itself.
spec fn are_all_for(
  need: Need,
  usable: [Candidate],
  spares: [Spare],
  drifts: Drifts,
  terms: Terms,
) -> Bool {
  every spare in spares {
    if need.accepts(spare.part) and terms.allows(spare) {
      is_out_of_reach(spare, drifts, terms)
        or any candidate in usable { candidate.pick.spare == spare }
    }
  }
}

spec fn short_of(needs: [Need], picks: [Pick]) -> Int {
  needs.sum(need => need.quantity - count_for(need, picks))
}

// A possible plan, in the terms that the search uses.
spec fn Search.is_rival(self, rival: Plan) -> Bool {
  rival.trip.is_worked_out_for(@drifts)
    and minutes_of(rival.trip.steps) <= @terms.limit_minutes
    and rival.picks.all_distinct(pick => pick.spare.serial)
    and short_of(@needs, rival.picks) == pieces_in(@needs) - rival.picks.size
    and every at, need in @needs {
      count_for(need, rival.picks) <= need.quantity and every pick in rival.picks {
        if pick.need == need {
          any candidate in @candidates[at] { candidate.pick == pick }
        }
      }
    }
}

proof fn possible_plan_is_rival(search: Search, plan: Plan) {
  require is_possible(plan, search.needs, search.spares, search.drifts, search.terms)
  claim search.is_rival(plan)

  counted_once_is_distinct(plan.picks)
  counts_by_need(search.needs, plan.picks)
  prove every pick in plan.picks {
    not is_out_of_reach(pick.spare, search.drifts, search.terms)
  } by {
    prove every trip: Trip {
      if trip.spares == [pick.spare] and trip.is_worked_out_for(search.drifts) {
        trip.outside_minutes <= plan.trip.outside_minutes
      }
    } by {
      part_of_the_work([pick], trip.steps, plan, search.drifts)
    }
  }

  prove every need in search.needs { count_for(need, plan.picks) <= need.quantity }
}

proof fn counted_once_is_distinct(picks: [Pick]) {
  require every pick in picks {
    picks.count(other => other.spare.serial == pick.spare.serial) <= 1
  }

  claim picks.all_distinct(pick => pick.spare.serial)

  if picks.size > 0 { counted_once_is_distinct(picks[..picks.size - 1]) }
}

proof fn counts_by_need(needs: [Need], picks: [Pick]) {
  require needs.all_distinct(need => need)
  claim short_of(needs, picks) == pieces_in(needs) - picks.count(pick => needs.has(pick.need))

  if needs.last() is some(last) {
    rest = needs[..needs.size - 1]
    counts_by_need(rest, picks)
  }
}

// Whether going on from this haul, at candidate `from` of this need, could arrive at the rival. It
// has all of the haul's picks, and none that has been passed over.
spec fn Search.leads_to(
  self,
  haul: Haul,
  need: Size,
  from: Size,
  besides: [List<Crate>],
  rival: Plan,
) -> Bool {
  opaque
  need <= @needs.size
    and @is_rival(rival)
    and avoids(besides, rival.trip.steps)
    and haul.score.missing <= short_of(@needs[..need], rival.picks)
    and (every pick in haul.picks { rival.picks.has(pick) })
    and if need < @needs.size {
      every at, candidate in @candidates[need] {
        if at < from and rival.picks.has(candidate.pick) { haul.picks.has(candidate.pick) }
      }
    }
}

proof fn nothing_leads_everywhere(
  search: Search,
  nothing: Haul,
  after: [Plan],
  besides: [List<Crate>],
) {
  require nothing.picks.size == 0, nothing.score.missing == 0, are_crates_of(after, besides)
  claim every rival: Plan {
    if is_possible(rival, search.needs, search.spares, search.drifts, search.terms)
        and differs_from(after, rival) {
      search.leads_to(nothing, 0, 0, besides, rival)
    }
  } by {
    possible_plan_is_rival(search, rival)
  }
}

// No plan is lost by giving up on a haul that repeats an earlier plan's crates, or can't win.
proof fn haul_is_a_bound(
  search: Search,
  haul: Haul,
  need: Size,
  from: Size,
  besides: [List<Crate>],
  best: Haul?,
) {
  require search.is_sound(haul), is_scored(haul)

  spec favor = search.terms.favor
  claim every rival: Plan {
    if search.leads_to(haul, need, from, besides, rival) {
      avoids(besides, haul.steps) and search.matches(haul, rival)
    }
  } by {
    // The later needs can only add to what's missing.
    prove haul.score.missing <= short_of(search.needs, rival.picks)
    part_of_the_work(haul.picks, haul.steps, rival, search.drifts)
    part_stands_no_worse(haul.score.missing, haul.picks, haul.steps, rival, search)
  }

  claim every rival: Plan {
    if best is some(found) {
      if found.score.rank(favor) <= haul.score.rank(favor) {
        search.matches(best, rival) or not search.matches(haul, rival)
      } else {
        search.matches(haul, rival) or not search.matches(best, rival)
      }
    } else {
      not search.matches(best, rival)
    }
  }
}

// What `with_pick` gives: the haul with the candidate, or else none, for one of its two reasons.
spec fn Search.is_outcome(self, haul: Haul, next: Candidate, added: Haul?) -> Bool {
  if added is some(more) {
    more.picks == haul.picks + [next.pick] and more.score.missing == haul.score.missing
  } else {
    minutes_of(haul.steps + new_steps(next.chores, haul.steps)) > @terms.limit_minutes
      or any pick in haul.picks { pick.spare.serial == next.pick.spare.serial }
  }
}

// A rival either has the next candidate or doesn't, and the search tries both.
proof fn takes_or_skips(
  search: Search,
  haul: Haul,
  need: Size,
  at: Size,
  taken: Int,
  besides: [List<Crate>],
  added: Haul?,
) {
  require search.is_sound(haul), need < search.needs.size, at < search.candidates[need].size
  require search.is_outcome(haul, search.candidates[need][at], added)
  claim every rival: Plan {
    if search.leads_to(haul, need, at, besides, rival) {
      search.leads_to(haul, need, at + 1, besides, rival)
        or (added is some(more) and search.leads_to(more, need, at + 1, besides, rival))
    }
  } by {
    next = search.candidates[need][at]
    if rival.picks.has(next.pick) and not haul.picks.has(next.pick) {
      joins_work(haul.picks, haul.steps, next, search.drifts)
      part_of_the_work(
        haul.picks + [next.pick],
        haul.steps + new_steps(next.chores, haul.steps),
        rival,
        search.drifts,
      )
    }
  }
}

// Once a need is met, or has no candidates left, no rival has more copies for it than the haul.
proof fn moves_to_next_need(
  search: Search,
  haul: Haul,
  need: Size,
  from: Size,
  taken: Int,
  besides: [List<Crate>],
  next: Haul,
) {
  require need < search.needs.size, taken == count_for(search.needs[need], haul.picks)
  require next.picks == haul.picks
  require next.score.missing == haul.score.missing + search.needs[need].quantity - taken

  spec last = if taken < search.needs[need].quantity { search.candidates[need].size } else { from }
  claim every rival: Plan {
    if search.leads_to(haul, need, last, besides, rival) {
      search.leads_to(next, need + 1, 0, besides, rival)
    }
  } by {
    wanted = search.needs[need]
    if taken < wanted.quantity {
      (theirs, ours) = (
        rival.picks.filter(pick => pick.need == wanted),
        haul.picks.filter(pick => pick.need == wanted),
      )
      pigeonhole(theirs, pick => pick, ours)
    }

    // So the pieces that the haul now gives up on are missing from the rival too.
    prove count_for(wanted, rival.picks) <= taken
  }
}

proof fn order_of_needs_is_ignored(
  sorted: [Need],
  listed: [Need],
  spares: [Spare],
  drifts: Drifts,
  terms: Terms,
) {
  require is_permutation(sorted, listed)
  claim pieces_in(sorted) == pieces_in(listed)
  claim every plan: Plan {
    is_possible(plan, sorted, spares, drifts, terms)
      == is_possible(plan, listed, spares, drifts, terms)
  }
}

// ## Staying in is never passed over

proof fn only_outdoor_copies_take_work(plan: Plan, drifts: Drifts) {
  require plan.trip.is_worked_out_for(drifts)
  claim plan.stays_indoors() == every pick in plan.picks { pick.spare.place == :indoors }
  claim plan.stays_indoors() or any crate: Crate { plan.trip.steps.has(:open(crate)) }

  prove every pick in plan.picks {
    if pick.spare.place is :crate(crate) { plan.trip.steps.has(:open(crate)) }
  }
}

// Staying in opens no crate, so it's a rival for each place on the list until it has taken one.
proof fn staying_in_was_weighed(
  plans: [Plan],
  needs: [Need],
  spares: [Spare],
  drifts: Drifts,
  terms: Terms,
) {
  require every plan in plans { is_possible(plan, needs, spares, drifts, terms) }
  require are_the_best(plans, needs, spares, drifts, terms)
  require plans.size >= best_count or is_exhausted(plans, needs, spares, drifts, terms)
  claim every rival: Plan {
    if is_possible(rival, needs, spares, drifts, terms) and finishes_indoors(rival, needs) {
      (plans.size >= best_count or any plan in plans { plan.stays_indoors() })
        and every plan in plans {
          plan.picks.size >= pieces_in(needs)
            and (not plan.stays_indoors() or finishes_indoors(plan, needs))
            and standing_of(plan, needs, terms.favor) <= standing_of(rival, needs, terms.favor)
        }
    }
  } by {
    only_outdoor_copies_take_work(rival, drifts)
    prove every plan in plans {
      plan.stays_indoors() == (every pick in plan.picks { pick.spare.place == :indoors })
        and (plan.stays_indoors() or any crate: Crate { plan.trip.steps.has(:open(crate)) })
    } by {
      only_outdoor_copies_take_work(plan, drifts)
    }

    prove every at in 0..plans.size { differs_from(plans[..at], rival) }
    prove differs_from(plans, rival) or any plan in plans { plan.stays_indoors() }
  }
}

proof fn no_need_is_shorter_than_all(needs: [Need], picks: [Pick]) {
  require every need in needs { count_for(need, picks) <= need.quantity }
  claim short_of(needs, picks) >= 0
  claim every need in needs {
    need.quantity - count_for(need, picks) <= short_of(needs, picks)
  }

  if needs.size > 0 { no_need_is_shorter_than_all(needs[..needs.size - 1], picks) }
}

proof fn finishing_indoors_takes_enough(needs: [Need], spares: [Spare], terms: Terms) {
  require needs.all_distinct(need => need)
  claim every plan: Plan {
    if plan.is_sound(needs, spares, terms) and finishes_indoors(plan, needs) {
      could_stay_in(needs, spares, terms)
    }
  } by {
    counted_once_is_distinct(plan.picks)
    counts_by_need(needs, plan.picks)
    prove every need in needs { count_for(need, plan.picks) <= need.quantity }
    no_need_is_shorter_than_all(needs, plan.picks)
    prove every need in needs {
      count_for(need, plan.picks) <= spares.count(spare => is_at_hand(spare, need, terms))
    } by {
      pigeonhole(
        plan.picks.filter(pick => pick.need == need),
        pick => pick.spare,
        spares.filter(spare => is_at_hand(spare, need, terms)),
      )
    }
  }
}

// ## Sums over lists with no repeats

proof fn same_items_same_sum<T: Exact>(a: [T], b: [T], weight: fn(T) -> Int) {
  require a.all_distinct(x => x), b.all_distinct(x => x)
  require every x in a { b.has(x) }, every x in b { a.has(x) }
  claim a.sum(weight) == b.sum(weight)

  fewer_items_smaller_sum(a, b, weight)
  fewer_items_smaller_sum(b, a, weight)
}

proof fn fewer_items_smaller_sum<T: Exact>(few: [T], many: [T], weight: fn(T) -> Int) {
  require few.all_distinct(x => x), many.all_distinct(x => x), every x in few { many.has(x) }
  require every x in many { few.has(x) or weight(x) >= 0 }
  claim few.sum(weight) <= many.sum(weight)

  if few.last() is some(last) and many.find(last) is some(at) {
    fewer_items_smaller_sum(few[..few.size - 1], many.without(at), weight)
  }
}

proof fn fewer_items_smaller_count<T: Exact>(few: [T], many: [T], test: fn(T) -> Bool) {
  require few.all_distinct(x => x), every x in few { many.has(x) }
  claim few.count(test) <= many.count(test)

  pigeonhole(few.filter(test), x => x, many.filter(test))
}
