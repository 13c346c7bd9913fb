// Why the search is right. Nothing here runs.
part of planner

// ## Chores stand for steps

// Each step has a number of its own, which is a position in a haul's `is_done`.
spec fn is_numbering(numbers: Map<Step, Size>) -> Bool {
  every step, number in numbers {
    number < numbers.size and every other, same in numbers { same != number or other == step }
  }
}

spec fn keeps_numbers(before: Map<Step, Size>, after: Map<Step, Size>) -> Bool {
  every step, number in before { after.get(step) == number }
}

spec fn are_numbered(chores: [Chore], numbers: Map<Step, Size>) -> Bool {
  every chore in chores {
    numbers.get(chore.step) == chore.number and chore.minutes == chore.step.minutes()
  }
}

// Whether a candidate's chores are just the steps that its copy needs.
spec fn is_costed(candidate: Candidate, drifts: Drifts, numbers: Map<Step, Size>) -> Bool {
  are_numbered(candidate.chores, numbers)
    and is_work_for([candidate.pick], candidate.chores.map(chore => chore.step), drifts)
}

spec fn is_work_for(picks: [Pick], steps: [Step], drifts: Drifts) -> Bool {
  steps.all_distinct(step => step) and every step: Step {
    steps.has(step) == any pick in picks { is_needed(step, pick.spare, drifts) }
  }
}

spec fn are_done(steps: [Step], is_done: [Bool], numbers: Map<Step, Size>) -> Bool {
  is_done.size == numbers.size
    and every step, number in numbers { is_done.get(number) == steps.has(step) }
}

spec fn minutes_of(steps: [Step]) -> Int { steps.sum(step => step.minutes()) }

spec fn new_steps(chores: [Chore], done: [Step]) -> [Step] {
  chores.map(chore => chore.step).filter(step => not done.has(step))
}

proof fn adds_new_steps(chores: [Chore], done: [Step], is_done: [Bool], numbers: Map<Step, Size>) {
  require is_numbering(numbers), are_numbered(chores, numbers), are_done(done, is_done, numbers)
  claim minutes_of(new_steps(chores, done))
    == chores.sum(chore => if is_done[chore.number] { 0 } else { chore.minutes })
}

spec fn is_marked(before: [Bool], after: [Bool], chores: [Chore]) -> Bool {
  after.size == before.size and every number in 0..after.size {
    after[number] == (before[number] or any chore in chores { chore.number == number })
  }
}

proof fn marks_new_steps(
  chores: [Chore],
  done: [Step],
  before: [Bool],
  after: [Bool],
  numbers: Map<Step, Size>,
) {
  require is_numbering(numbers), are_numbered(chores, numbers), are_done(done, before, numbers)
  require is_marked(before, after, chores)
  claim are_done(done + new_steps(chores, done), after, numbers)
}

proof fn joins_work(picks: [Pick], done: [Step], next: Candidate, drifts: Drifts) {
  require is_work_for(picks, done, drifts)
  require is_work_for([next.pick], next.chores.map(chore => chore.step), drifts)
  claim is_work_for(picks + [next.pick], done + new_steps(next.chores, done), drifts)
}

// ## Every haul is sound

spec fn may_take(pick: Pick, spares: [Spare], terms: Terms) -> Bool {
  spares.has(pick.spare) and pick.need.accepts(pick.spare.part) and terms.allows(pick.spare)
}

spec fn count_for(need: Need, picks: [Pick]) -> Int { picks.count(pick => pick.need == need) }

spec fn Search.has_chosen(self, haul: Haul) -> Bool {
  haul.picks.size == haul.chosen.size and every i, choice in haul.chosen {
    choice.0 < @candidates.size
      and choice.1 < @candidates[choice.0].size
      and @candidates[choice.0][choice.1].pick == haul.picks[i]
  }
}

spec fn Search.is_sound(self, haul: Haul) -> Bool {
  @has_chosen(haul)
    and are_done(haul.steps, haul.is_done, @numbers)
    and is_work_for(haul.picks, haul.steps, @drifts)
    and haul.score.outside_minutes == minutes_of(haul.steps)
    and haul.score.outside_minutes <= @terms.limit_minutes
    and haul.picks.all_distinct(pick => pick.spare.serial)
    and every need in @needs { count_for(need, haul.picks) <= need.quantity }
}

// Whether the haul has `taken` copies for the need at this position, and none for any later one.
spec fn Search.has_reached(self, haul: Haul, need: Size, taken: Int) -> Bool {
  need <= @needs.size and every later in need..@needs.size {
    count_for(@needs[later], haul.picks) == if later == need { taken } else { 0 }
  }
}

proof fn haul_makes_sound_plan(search: Search, haul: Haul, plan: Plan) {
  require search.is_sound(haul), plan.picks == haul.picks
  require plan.trip.is_worked_out_for(search.drifts)
  claim plan.is_sound(search.needs, search.spares, search.terms)

  prove every step: Step { plan.trip.steps.has(step) == haul.steps.has(step) }

  same_items_same_sum(plan.trip.steps, haul.steps, step => step.minutes())
}

// ## Sums over lists with no repeats

proof fn same_items_same_sum<T: Exact>(a: [T], b: [T], weight: fn(T) -> Int) {
  require a.all_distinct(x => x), b.all_distinct(x => x)
  require every x in a { b.has(x) }, every x in b { a.has(x) }
  claim a.sum(weight) == b.sum(weight)

  fewer_items_smaller_sum(a, b, weight)
  fewer_items_smaller_sum(b, a, weight)
}

proof fn fewer_items_smaller_sum<T: Exact>(few: [T], many: [T], weight: fn(T) -> Int) {
  require few.all_distinct(x => x), many.all_distinct(x => x), every x in few { many.has(x) }
  require every x in many { few.has(x) or weight(x) >= 0 }
  claim few.sum(weight) <= many.sum(weight)

  if few.last() is some(last) and many.find(last) is some(at) {
    distinct_without(many, at, x => x)
    sum_without(many, at, weight)
    fewer_items_smaller_sum(few[..few.size - 1], many.without(at), weight)
  }
}
