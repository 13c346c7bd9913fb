// Finds the shortlist's first trip again. The planner can take seconds over a long list, which is
// too long to spend for each trip of a schedule. So this search begins with the pieces that are
// hardest to get at, and looks ahead to what the others must cost.
import ./berm { Crate, Stack }
import ./draft { Choice, Draft, Outset, Rank, Tally }
import ./pieces { Lack, Piece, least_lack, pieces_of }
import ./plan { Terms }
import ./records { Records }
import ./repair { Need }
import ./spare { Spare }
import ./work { open_minutes, unpack_minutes }

// The records must owe her no rest, since the shortlist has her leave at once.
pub fn first_on_shortlist(needs: [Need], records: Records, terms: Terms) -> Draft {
  outset = Outset(records, terms)
  listed = pieces_of(needs.sorted_by(need => -need.part.inertia), records, terms)
  search = OneTrip(listed, outset)
  var sled = Sled {
    unearthed: List.filled(Stack.all.size, 0),
    from_crate: List.filled(Crate.all.size, 0),
    from_box: List.filled(records.boxes.size, 0),
    path: List.filled(listed.size, 0),
  }

  var best: Found? = none
  search.explore(Tally { warm_at: records.now }, Reach {}, at: 0, from: 0, edit sled, edit best)

  var draft = Draft(records.now)
  for turn, taken in (best else panic("taking nothing is always a plan")).path {
    draft = match listed[turn].choices.get(taken) {
      some(choice) if choice.pit is none => draft.with_from_indoors(choice)
      some(choice) => draft.with_on_last_trip(choice)
      none => draft.without(1)
    }
  }

  draft
}

// A copy's figures for a trip that starts now. `unearthing` is its digging and unstacking, and
// `box_share` is the least of its box's unpacking that can fall to it, in sixths of a minute.
data Candidate {
  choice: Choice,
  box: Size,
  crate: Int? = none,
  stack: Int = 0,
  unearthing: Int = 0,
  searching: Int = 0,
  box_share: Int = 0,
}

// A piece, with its position in the planner's order, and the least that it and those after it could
// lack.
data Turn { piece: Piece, position: Int, candidates: List<Candidate>, lack: Lack = Lack {} }

type OneTrip { turns: List<Turn>, outset: Outset }

fn OneTrip.new(listed: [Piece], take outset: Outset) -> OneTrip {
  var turns = List.filled_by(listed.size, position => Turn {
    piece: listed[position],
    position,
    candidates: listed[position].choices.map(choice => candidate(choice, listed, outset)),
  })

  turns.sort_by(turn => -turn.trouble(listed))
  pieces = turns.map(turn => turn.piece)
  for at in 0..turns.size { turns[at].lack = least_lack(pieces[at..]) }
  OneTrip { turns, outset }
}

fn candidate(choice: Choice, pieces: [Piece], outset: Outset) -> Candidate {
  Spare { box, place, .. } = choice.pick.spare
  (:crate(crate), some(pit)) = (place, choice.pit) else return Candidate { choice, box }
  sharers = pieces.count(piece => piece.choices.any(other => other.pick.spare.box == box))
  Candidate {
    choice,
    box,
    crate: Int(crate),
    stack: pit.stack,
    unearthing: choice.unstacking + max(0, outset.snow[pit.stack] - pit.lid),
    searching: choice.search_minutes(outset.clock),
    box_share: 6 * unpack_minutes / sharers,
  }
}

// The minutes that it takes to get at the piece's copy, if others that want the same ones go first.
fn Turn.trouble(self, pieces: [Piece]) -> Int {
  rivals = pieces.count(other => other.family() == @piece.family())
  handiest = @candidates.map(it => (it.choice.is_too_cold, it.choice.walking + it.unearthing))
  handiest.sorted()[..min(rivals, handiest.size)].map(it => it.1).max() else 0
}

// What has been taken so far. `path` has each piece's choice, in the planner's order. Of two plans
// that tie, the planner keeps the one that it meets first, which is the one with the lesser path.
data Sled {
  serials: List<Int> = [],
  unearthed: List<Int>,
  from_crate: List<Int>,
  from_box: List<Int>,
  path: List<Int>,
}

// The longest walk and the longest warming among the copies taken.
data Reach { walking: Int = 0, warming: Int = 0 }

data Found { rank: Rank, path: List<Int> }

fn Sled.is_shut(self, next: Candidate) -> Bool {
  next.crate is some(crate) and @from_crate[crate] == 0
}

fn Sled.is_packed(self, next: Candidate) -> Bool {
  next.crate is not none and @from_box[next.box] == 0
}

// The minutes that it would add to the trip to have this copy's crate open.
fn Sled.approach(self, next: Candidate, reach: Reach) -> Int {
  max(0, next.choice.walking - reach.walking)
    + max(0, next.unearthing - @unearthed[next.stack])
    + if @is_shut(next) { open_minutes } else { 0 }
}

fn Sled.cost_of(self, next: Candidate, reach: Reach) -> Int {
  @approach(next, reach) + next.searching + if @is_packed(next) { unpack_minutes } else { 0 }
}

fn OneTrip.explore(
  self,
  tally: Tally,
  reach: Reach,
  at: Size,
  from: Size,
  edit sled: Sled,
  edit best: Found?,
) {
  rank = @bound(tally, reach, at, sled).rank(@outset.terms.favor)
  if best is some(found)
      and (found.rank < rank or (found.rank == rank and found.path <= sled.path)) {
    return
  }

  if at == @turns.size {
    best = Found { rank, path: copy sled.path }
    return
  }

  Turn { piece, position, candidates, .. } = @turns[at]
  is_repeated = @turns.get(at + 1)?.piece.need == piece.need
  for i in from..candidates.size {
    next = candidates[i]
    Choice { pick, walking, warming, .. } = next.choice
    outside = tally.outside + sled.cost_of(next, reach)
    if outside > @outset.terms.limit_minutes or sled.serials.has(pick.spare.serial) { continue }

    var more = tally.with_copy(next.choice)
    more.outside = outside
    if sled.is_shut(next) { more.openings += 1 }
    farther = Reach { walking: max(reach.walking, walking), warming: max(reach.warming, warming) }

    unearthed = sled.unearthed[next.stack]
    sled.path[position] = i
    sled.unearthed[next.stack] = max(unearthed, next.unearthing)
    sled.serials.push(pick.spare.serial)
    sled.count(next, 1)
    @explore(more, farther, at + 1, if is_repeated { i + 1 } else { 0 }, edit sled, edit best)
    sled.count(next, -1)
    _ = sled.serials.pop()
    sled.unearthed[next.stack] = unearthed
  }

  sled.path[position] = candidates.size
  less = Tally { ..tally, missing: tally.missing + 1 }
  @explore(less, reach, at + 1, if is_repeated { candidates.size } else { 0 }, edit sled, edit best)
  sled.path[position] = 0
}

fn Sled.count(edit self, taken: Candidate, change: Int) {
  crate = taken.crate else return
  @from_crate[crate] += change
  @from_box[taken.box] += change
}

// The least that a piece would add, by any of its copies that fit. `sixths` is for its search and
// its share of a box, and `approach` for the rest of its minutes.
data Prospect { sixths: Int, approach: Int, openings: Int, warming: Int, too_cold: Int }

fn Sled.prospect(self, turn: Turn, reach: Reach, room: Int) -> Prospect? {
  var sixths = Int.max_value(), approach = Int.max_value(), warming = Int.max_value()
  var openings = 1, too_cold = 1
  for next in turn.candidates {
    if @cost_of(next, reach) > room { continue }
    sixths = min(sixths, 6 * next.searching + if @is_packed(next) { next.box_share } else { 0 })
    approach = min(approach, @approach(next, reach))
    warming = min(warming, next.choice.warming)
    if not @is_shut(next) { openings = 0 }
    if not next.choice.is_too_cold { too_cold = 0 }
  }

  if approach > room { none } else { Prospect { sixths, approach, openings, warming, too_cold } }
}

// No plan that this one could become is ranked before this. With every piece settled, it's exact.
fn OneTrip.bound(self, tally: Tally, reach: Reach, at: Size, sled: Sled) -> Tally {
  room = @outset.terms.limit_minutes - tally.outside
  var prospects = @turns[at..].filter_map(turn => sled.prospect(turn, reach, room))
  (left, lack) = (@turns.size - at, @turns.get(at)?.lack else Lack {})

  var had = min(prospects.size, left - lack.missing), sixths = prospects.sum(it => it.sixths)
  if had < prospects.size or sixths > 6 * room {
    prospects.sort_by(it => it.sixths)
    while prospects[..had].sum(it => it.sixths) > 6 * room { had -= 1 }
    sixths = prospects[..had].sum(it => it.sixths)
  }

  // The other figures only count if no piece that fits has to go without, since it could be any.
  var approach = 0, openings = 0, warming = reach.warming, too_cold = 0
  if had == prospects.size {
    for it in prospects {
      approach = max(approach, it.approach)
      openings = max(openings, it.openings)
      warming = max(warming, it.warming)
      too_cold += it.too_cold
    }
  }

  if left - had == lack.missing { too_cold = max(too_cold, lack.too_cold) }
  outside = tally.outside + approach + sixths.ceil_div(6)
  missing = tally.missing + left - had
  if outside > @outset.terms.limit_minutes { return Tally { ..tally, missing: missing + 1 } }

  Tally {
    ..tally,
    missing,
    too_cold: tally.too_cold + too_cold,
    openings: tally.openings + openings,
    outside,
    warm_at: max(tally.warm_at, @outset.clock + outside + warming),
  }
}
