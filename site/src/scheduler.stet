// Searches for the best schedule. It takes the pieces one at a time, and tries each copy on each
// trip, but gives up on a draft as soon as it can't beat the best so far.
import ./draft { Choices, Draft, Outset, Rank, Tally, choices_for }
import ./plan { Terms }
import ./records { Records }
import ./repair { Need }
import ./schedule { Schedule }

pub fn best_schedule(needs: [Need], records: Records, terms: Terms) -> Schedule {
  outset = Outset(records, terms)
  search = Search(pieces_of(needs, records, outset), outset)
  empty = Draft(records.now)
  var best = search.ranked(empty.without(search.pieces.size)) else panic("it has no trip to fail")
  search.explore(empty, at: 0, from: 0, edit best)
  Schedule.from(best.draft.proposal(), needs, records, terms)
    else panic("a draft was timed by other rules than its schedule")
}

// One piece of the list, and the copies for it that are in reach.
data Piece { need: Need, choices: Choices }

// The part that's slowest to warm decides when a schedule ends, so choosing it first lets the
// search give up early. A part that can stand in for another chooses just before that one does.
fn pieces_of(needs: [Need], records: Records, outset: Outset) -> List<Piece> {
  in_order = needs.sorted_by(need => {
    stand_in = need.part.alternative()?.part else need.part
    (-stand_in.inertia, Int(stand_in), need.part != stand_in)
  })

  in_order.flat_map(need => {
    choices = choices_for(need, records, outset.terms)
    in_reach = choices.filter(choice => choice.is_in_reach(outset.clock, outset.terms))
    List.filled(need.quantity, Piece { need, choices: in_reach })
  })
}

// How many pieces have no copy, and how many have one that was stored too cold.
data Lack { missing: Int = 0, too_cold: Int = 0 }

// The least that these pieces could lack. Each can just take the first copy that's left, since
// sound ones come first, and a piece that has an alternative chooses after those that need that
// part.
fn least_lack(pieces: [Piece]) -> Lack {
  var lack = Lack {}, taken = Set<Int>()
  for piece in pieces {
    if piece.choices.first_where(choice => not taken.has(choice.serial())) is some(choice) {
      _ = taken.add(choice.serial())
      if choice.is_too_cold { lack.too_cold += 1 }
    } else {
      lack.missing += 1
    }
  }

  lack
}

data Ranked { draft: Draft, rank: Rank }

// `lacks` has the least that the pieces from each one on could lack.
type Search { pieces: List<Piece>, lacks: List<Lack>, outset: Outset }

fn Search.new(take pieces: List<Piece>, take outset: Outset) -> Search {
  Search { lacks: List.filled_by(pieces.size, at => least_lack(pieces[at..])), pieces, outset }
}

fn Search.ranked(self, draft: Draft) -> Ranked? {
  Ranked { rank: (try @outset.tally(draft)).rank(@outset.terms.favor), draft }
}

// Goes on from a draft of the pieces before `at`, with that piece's choices from `from` on.
fn Search.explore(self, draft: Draft, at: Size, from: Size, edit best: Ranked) {
  favor = @outset.terms.favor
  if at == @pieces.size {
    rank = (@outset.tally(draft) else return).rank(favor)
    if rank < best.rank { best = Ranked { draft, rank } }
    return
  }

  var bound = @outset.bound(draft) else return
  bound.missing += @lacks[at].missing
  bound.too_cold += @lacks[at].too_cold
  if best.rank <= bound.rank(favor) { return }

  // The pieces of one need are alike, so they take their copies in order.
  Piece { need, choices } = @pieces[at]
  is_repeated = @pieces.get(at + 1)?.need == need
  for i in from..choices.size {
    if draft.has(choices[i]) { continue }
    next = if is_repeated { i + 1 } else { 0 }
    draft.each_with(choices[i], more => @explore(more, at + 1, next, edit best))
  }

  @explore(draft.without(1), at + 1, if is_repeated { choices.size } else { 0 }, edit best)
}
