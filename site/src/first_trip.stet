// Finds the shortlist's first trip again. The planner can take seconds over a long list, which is
// too long to spend for each trip of a schedule. So this search begins with the pieces that are
// hardest to get at, and looks ahead to what the others must cost.
import ./berm { Crate, Stack }
import ./draft { Choice, Draft, Outset, Rank, Tally }
import ./pieces { Lack, Piece, least_lack, pieces_of }
import ./plan { Terms }
import ./records { Records }
import ./repair { Need }
import ./spare { Spare }
import ./work { open_minutes, unpack_minutes }

// Looking ahead shares a box's unpacking among the pieces that could come from it, and whole
// minutes would round most such shares down to nothing. At six slices a minute, the two minutes
// divide evenly among up to four pieces. Another number would find the same trip, though perhaps
// more slowly.
const slices_a_minute = 6

// The records must owe her no rest, since the shortlist has her leave at once.
pub fn first_on_shortlist(needs: [Need], records: Records, terms: Terms) -> Draft {
  outset = Outset(records, terms)
  listed = pieces_of(needs.sorted_by(need => -need.part.inertia), records, terms)
  search = OneTrip(listed, outset)
  var sled = Sled {
    unearthed: List.filled(Stack.all.size, 0),
    from_crate: List.filled(Crate.all.size, 0),
    from_box: List.filled(records.boxes.size, 0),
    path: List.filled(listed.size, 0),
  }

  var best: Found? = none
  start = Progress { tally: Tally { warm_at: records.now } }
  search.explore(start, at: 0, from: 0, edit sled, edit best)

  var draft = Draft(records.now)
  for turn, taken in (best else panic("taking nothing is always a plan")).path {
    draft = match listed[turn].choices.get(taken) {
      some(choice) if choice.pit is none => draft.with_from_indoors(choice)
      some(choice) => draft.with_on_last_trip(choice)
      none => draft.without(1)
    }
  }

  draft
}

// A copy's figures for a trip that starts now. `unearthing` is its digging and unstacking, and
// `box_share` is the least of its box's unpacking that can fall to it, in slices.
data Candidate {
  choice: Choice,
  box: Size,
  crate: Int? = none,
  stack: Int = 0,
  unearthing: Int = 0,
  searching: Int = 0,
  box_share: Int = 0,
}

// A piece, with its position in the planner's order, and the least that it and those after it could
// lack.
data Turn { piece: Piece, position: Int, candidates: List<Candidate>, lack: Lack = Lack {} }

type OneTrip { turns: List<Turn>, outset: Outset }

fn OneTrip.new(listed: [Piece], take outset: Outset) -> OneTrip {
  var turns = List.filled_by(listed.size, position => Turn {
    piece: listed[position],
    position,
    candidates: listed[position].choices.map(choice => candidate(choice, listed, outset)),
  })

  turns.sort_by(turn => -turn.trouble(listed))
  pieces = turns.map(turn => turn.piece)
  for at in 0..turns.size { turns[at].lack = least_lack(pieces[at..]) }
  OneTrip { turns, outset }
}

fn candidate(choice: Choice, pieces: [Piece], outset: Outset) -> Candidate {
  Spare { box, place, .. } = choice.pick.spare
  (:crate(crate), some(pit)) = (place, choice.pit) else return Candidate { choice, box }
  sharers = pieces.count(piece => piece.choices.any(other => other.pick.spare.box == box))
  Candidate {
    choice,
    box,
    crate: Int(crate),
    stack: pit.stack,
    unearthing: choice.unstacking + max(0, outset.snow[pit.stack] - pit.lid),
    searching: choice.search_minutes(outset.clock),
    box_share: slices_a_minute * unpack_minutes / sharers,
  }
}

// The minutes that it takes to get at the piece's copy, if others that want the same ones go first.
fn Turn.trouble(self, pieces: [Piece]) -> Int {
  rivals = pieces.count(other => other.family() == @piece.family())
  handiest = @candidates.map(it => (it.choice.is_too_cold, it.choice.walking + it.unearthing))
  handiest.sorted()[..min(rivals, handiest.size)].map(it => it.1).max() else 0
}

// What has been taken so far, and the digging and unstacking that's done at each stack. `path` has
// each piece's choice, in the planner's order. Of two plans that tie, the planner keeps the one
// that it meets first, which is the one with the lesser path.
data Sled {
  serials: List<Int> = [],
  unearthed: List<Int>,
  from_crate: List<Int>,
  from_box: List<Int>,
  path: List<Int>,
}

// Calls `visit` with this piece's choice made, and then takes it back. A choice past the last
// candidate goes without. The search shares one sled, since a copy for each choice is much slower.
fn Sled.while_choosing(edit self, turn: Turn, chosen: Size, visit: fn(edit Sled)) {
  @path[turn.position] = chosen
  if turn.candidates.get(chosen) is some(next) {
    unearthed_before = @unearthed[next.stack]
    @load(next)
    visit(edit self)
    @unload(next, unearthed_before)
  } else {
    visit(edit self)
  }

  @path[turn.position] = 0
}

fn Sled.load(edit self, next: Candidate) {
  @serials.push(next.choice.serial())
  crate = next.crate else return
  @unearthed[next.stack] = max(@unearthed[next.stack], next.unearthing)
  @from_crate[crate] += 1
  @from_box[next.box] += 1
}

fn Sled.unload(edit self, last: Candidate, unearthed_before: Int) {
  _ = @serials.pop()
  crate = last.crate else return
  @unearthed[last.stack] = unearthed_before
  @from_crate[crate] -= 1
  @from_box[last.box] -= 1
}

// The figures of what has been taken. `walking` and `warming` are the longest among its copies.
data Progress { tally: Tally, walking: Int = 0, warming: Int = 0 }

// What a copy would add to the trip. `minutes` is all of it, `approach` is the part that it takes
// to have its crate open, and `slices` is for its search and its share of a box.
data Cost { minutes: Int, approach: Int, slices: Int, openings: Int }

fn Sled.cost_of(self, next: Candidate, progress: Progress) -> Cost {
  is_shut = next.crate is some(crate) and @from_crate[crate] == 0
  is_packed = next.crate is not none and @from_box[next.box] == 0
  approach = max(0, next.choice.walking - progress.walking)
    + max(0, next.unearthing - @unearthed[next.stack])
    + if is_shut { open_minutes } else { 0 }

  Cost {
    minutes: approach + next.searching + if is_packed { unpack_minutes } else { 0 },
    approach,
    slices: slices_a_minute * next.searching + if is_packed { next.box_share } else { 0 },
    openings: if is_shut { 1 } else { 0 },
  }
}

fn Progress.taking(self, choice: Choice, cost: Cost) -> Progress {
  var tally = @tally.with_copy(choice)
  tally.outside += cost.minutes
  tally.openings += cost.openings
  Progress { tally, walking: max(@walking, choice.walking), warming: max(@warming, choice.warming) }
}

fn Progress.going_without(self) -> Progress {
  var less = self
  less.tally.missing += 1
  less
}

data Found { rank: Rank, path: List<Int> }

// Goes on from the turns before `at`, with that turn's candidates from `from` on.
fn OneTrip.explore(
  self,
  progress: Progress,
  at: Size,
  from: Size,
  edit sled: Sled,
  edit best: Found?,
) {
  rank = @bound(progress, at, sled).rank(@outset.terms.favor)
  if best is some(found)
      and (found.rank < rank or (found.rank == rank and found.path <= sled.path)) {
    return
  }

  if at == @turns.size {
    best = Found { rank, path: copy sled.path }
    return
  }

  // The pieces of one need are alike, so they take their copies in order.
  turn = @turns[at]
  is_repeated = @turns.get(at + 1)?.piece.need == turn.piece.need
  for chosen in from..=turn.candidates.size {
    further = @after_choosing(turn, chosen, progress, sled) else continue
    next = if is_repeated { min(chosen + 1, turn.candidates.size) } else { 0 }
    sled.while_choosing(
      turn,
      chosen,
      (edit loaded) => @explore(further, at + 1, next, edit loaded, edit best),
    )
  }
}

// There's none if that copy is spoken for, or would break the limit.
fn OneTrip.after_choosing(
  self,
  turn: Turn,
  chosen: Size,
  progress: Progress,
  sled: Sled,
) -> Progress? {
  next = turn.candidates.get(chosen) else return progress.going_without()
  cost = sled.cost_of(next, progress)
  if cost.minutes > @room_after(progress) or sled.serials.has(next.choice.serial()) { return none }
  progress.taking(next.choice, cost)
}

fn OneTrip.room_after(self, progress: Progress) -> Int {
  @outset.terms.limit_minutes - progress.tally.outside
}

// The least that one or more pieces would add to the trip. `slices` is for searching and their
// shares of boxes, and `approach` is the rest of their minutes.
data Prospect {
  slices: Int = 0,
  approach: Int = 0,
  openings: Int = 0,
  warming: Int = 0,
  too_cold: Int = 0,
}

// Each figure is the least among the piece's copies that fit in `room` minutes, if any does.
fn Sled.prospect(self, turn: Turn, progress: Progress, room: Int) -> Prospect? {
  var slices = Int.max_value(), approach = Int.max_value(), warming = Int.max_value()
  var openings = 1, too_cold = 1
  for next in turn.candidates {
    cost = @cost_of(next, progress)
    if cost.minutes > room { continue }
    slices = min(slices, cost.slices)
    approach = min(approach, cost.approach)
    openings = min(openings, cost.openings)
    warming = min(warming, next.choice.warming)
    if not next.choice.is_too_cold { too_cold = 0 }
  }

  if approach > room { none } else { Prospect { slices, approach, openings, warming, too_cold } }
}

// The least that all of these pieces would add. One crate might do for them all, so only the
// hardest approach counts.
fn together(prospects: [Prospect]) -> Prospect {
  var all = Prospect {}
  for it in prospects {
    all.slices += it.slices
    all.approach = max(all.approach, it.approach)
    all.openings = max(all.openings, it.openings)
    all.warming = max(all.warming, it.warming)
    all.too_cold += it.too_cold
  }

  all
}

// The most of these pieces that could be had in `room` minutes, which is no more than `most`, and
// the least that so many would add.
fn best_case(prospects: [Prospect], most: Int, room: Int) -> (Int, Prospect) {
  all = together(prospects)
  if prospects.size <= most and all.slices <= slices_a_minute * room {
    return (prospects.size, all)
  }

  // Some have to go without. It could be any, so nothing counts but the slices of the quickest.
  var quickest = prospects.map(it => it.slices)
  quickest.sort()
  quickest.truncate(most)
  while quickest.sum() > slices_a_minute * room { _ = quickest.pop() }
  (quickest.size, Prospect { slices: quickest.sum() })
}

// No plan that this one could become is ranked before this. With every piece settled, it's exact.
fn OneTrip.bound(self, progress: Progress, at: Size, sled: Sled) -> Tally {
  (tally, unsettled, room) = (progress.tally, @turns[at..], @room_after(progress))
  lack = unsettled.first()?.lack else Lack {}
  prospects = unsettled.filter_map(turn => sled.prospect(turn, progress, room))
  (had, least) = best_case(prospects, unsettled.size - lack.missing, room)
  missing = unsettled.size - had
  minutes = least.approach + least.slices.ceil_div(slices_a_minute)

  // If there's no time to get at them too, at least one more goes without.
  if minutes > room {
    return Tally { ..tally, missing: tally.missing + missing + 1 }
  }

  // Pieces compete for sound copies, so getting all that can be had may take more too-cold ones.
  forced_too_cold = if missing == lack.missing { lack.too_cold } else { 0 }
  outside = tally.outside + minutes
  Tally {
    ..tally,
    missing: tally.missing + missing,
    too_cold: tally.too_cold + max(least.too_cold, forced_too_cold),
    openings: tally.openings + least.openings,
    outside,
    warm_at: max(tally.warm_at, @outset.clock + outside + max(progress.warming, least.warming)),
  }
}
