// Searches for the best plans. It tries every way to fill the list, but gives up on one as soon as
// it's over the limit or can't beat the best so far.
import ./berm { Crate, Drifts }
import ./plan { Pick, Plan, Score, Terms }
import ./ranking { rank_copies }
import ./repair { Need }
import ./spare { Spare }
import ./trip { ready_minutes }
import ./work { Step }

pub const shortlist_size = 3

// The best plans, best first. None opens all the crates of a better one, so each is a real choice.
pub fn shortlist(needs: [Need], spares: [Spare], drifts: Drifts, terms: Terms) -> List<Plan> {
  claim result.size <= shortlist_size
  claim every plan in result { plan.is_sound(needs, spares, terms) }

  // She's never sent out for longer than she said, nor for a frozen part unless she agreed.
  claim every plan in result {
    plan.trip.steps.sum(step => step.minutes()) <= terms.limit_minutes
  }

  claim if not terms.allows_too_cold {
    every plan in result {
      every pick in plan.picks { pick.spare.coldest >= pick.spare.part.rating }
    }
  }

  var search = Search(needs, spares, drifts, terms), plans = List<Plan>()
  while plans.size < shortlist_size {
    plan = Plan(search.next_best() else break, drifts)
    if not plan.is_sound(needs, spares, terms) { panic("the search proposed an unsound plan") }

    // Staying in is only worth offering if it finishes the repair.
    if plan.picks.is_empty() or (plan.stays_indoors() and plan.missing(needs) > 0) { break }
    plans.push(plan)
  }

  plans
}

// As much of the list as can be had indoors.
pub fn without_going_out(needs: [Need], spares: [Spare], terms: Terms) -> Plan {
  var search = Search(needs, spares.filter(spare => spare.place == :indoors), Drifts {}, terms)
  Plan(search.next_best() else [], Drifts {})
}

// A step that has been given a number, which is quicker to look up than the step is.
data Chore { number: Size, minutes: Int }

data Candidate { pick: Pick, chores: List<Chore> }

// A plan that's partly made. `chosen` has a need's position and a candidate's for each pick.
data Haul {
  chosen: List<(Size, Size)> = [],
  is_done: List<Bool>,
  opened: List<Crate> = [],
  score: Score = Score {},
}

type Search {
  needs: List<Need>,
  candidates: List<List<Candidate>>,
  chore_count: Size,
  terms: Terms,
  offered: List<List<Crate>> = [],
  best: Haul? = none,
}

fn Search.new(listed: [Need], spares: [Spare], drifts: Drifts, terms: Terms) -> Search {
  // The part that's slowest to warm decides when a plan is ready. Choosing it first lets the search
  // give up early on plans that would be late.
  needs = listed.sorted_by(need => -need.part.inertia)

  var numbers = Map<Step, Size>(), candidates = List<List<Candidate>>()
  for need in needs {
    var usable = List<Candidate>()
    for row in rank_copies(need, spares, drifts) {
      if not terms.allows(row.spare) or row.trip.outside_minutes > terms.limit_minutes { continue }
      chores = row.trip.steps.map(step => {
        unused = numbers.size
        Chore { number: numbers.get_or_insert(step, unused), minutes: step.minutes() }
      })

      usable.push(Candidate { pick: Pick { need, spare: row.spare }, chores })
    }

    candidates.push(usable)
  }

  Search { needs, candidates, chore_count: numbers.size, terms }
}

// The picks of the best plan that doesn't open all the crates of an earlier answer.
fn Search.next_best(edit self) -> List<Pick>? {
  @explore(Haul { is_done: List.filled(@chore_count, false) }, need: 0, from: 0, taken: 0)
  best = try @best.take()
  @offered.push(best.opened)
  best.chosen.map(((need, at)) => @candidates[need][at].pick)
}

// Goes on from a haul that has `taken` copies for this need, with its candidates from `from` on.
fn Search.explore(edit self, haul: Haul, need: Size, from: Size, taken: Int) {
  if not @is_promising(haul) { return }
  if need == @needs.size {
    @best = copy haul
    return
  }

  wanted = @needs[need].quantity - taken
  if wanted > 0 {
    for at in from..@candidates[need].size {
      if @with_pick(haul, need, at) is some(more) { @explore(more, need, at + 1, taken + 1) }
    }
  }

  score = Score { ..haul.score, missing: haul.score.missing + wanted }
  @explore(Haul { ..copy haul, score }, need + 1, from: 0, taken: 0)
}

fn Search.is_promising(self, haul: Haul) -> Bool {
  if @offered.any(crates => crates.all(crate => haul.opened.has(crate))) { return false }
  best = @best else return true
  haul.score.rank(@terms.favor) < best.score.rank(@terms.favor)
}

fn Search.spare_at(self, choice: (Size, Size)) -> read Spare {
  @candidates[choice.0][choice.1].pick.spare
}

// The haul with one more copy, or none if that copy is spoken for or would break the limit.
fn Search.with_pick(self, haul: Haul, need: Size, at: Size) -> Haul? {
  Candidate { pick, chores } = @candidates[need][at]
  extra = chores.sum(chore => if haul.is_done[chore.number] { 0 } else { chore.minutes })
  outside = haul.score.outside_minutes + extra
  if outside > @terms.limit_minutes { return none }
  if haul.chosen.any(choice => @spare_at(choice).serial == pick.spare.serial) { return none }

  var more = haul
  more.chosen.push((need, at))
  for chore in chores { more.is_done[chore.number] = true }
  if pick.spare.place is :crate(crate) and not more.opened.has(crate) { more.opened.push(crate) }

  more.score.crates = more.opened.size
  more.score.outside_minutes = outside
  more.score.ready_minutes =
    more.chosen.map(choice => ready_minutes(@spare_at(choice), outside)).max() else 0
  if pick.spare.verdict() == :too_cold { more.score.too_cold += 1 }
  if pick.spare.part != pick.need.part { more.score.alternatives += 1 }
  more
}
