// Searches for the best schedule. It takes the pieces one at a time, and tries each copy on each
// trip. For a short list it tries every way, but gives up on a draft as soon as that can't beat the
// best so far. For a longer one it only goes on with the most promising drafts.
import ./draft { Draft, Outset, Rank, Tally }
import ./pieces { Lack, Piece, least_lack, pieces_of, scheduling_order, unmet_by }
import ./plan { Terms, are_wanted }
import ./race { race_the_clock }
import ./records { Records }
import ./repair { Need }
import ./schedule { Schedule }
import ./trip_by_trip { trip_by_trip }

// A list of up to this many pieces gets the best schedule that there is.
pub const most_pieces_for_best = 5

// How many drafts are kept after each piece: for a long list, and for a short one's first guess.
const drafts_kept = 300
const drafts_for_guess = 4

pub fn best_schedule(needs: [Need], records: Records, terms: Terms) -> Schedule {
  claim identical(result.itinerary.start, records) and result.itinerary.terms == terms
  claim are_wanted(result.picks, needs, records.spares(), terms)

  // She's never sent for a frozen part unless she agreed.
  claim every outing in result.itinerary.outings {
    every sought in outing.card.copies {
      terms.allows_too_cold or sought.pick.spare.coldest >= sought.pick.spare.part.rating
    }
  }

  outset = Outset(records, terms)
  search = Search(scheduling_order(pieces_of(needs, records, terms), outset), outset)
  empty = Draft(records.now)
  found = if search.pieces.size <= most_pieces_for_best {
    search.best_draft(empty)
  } else {
    better(search.good_draft(empty), search.ranked(trip_by_trip(needs, records, terms)))
  }

  Schedule.from(found.draft.proposal(), needs, records, terms)
    else panic("a draft was timed by other rules than its schedule")
}

data RankedDraft { draft: Draft, rank: Rank }

fn better(one: RankedDraft, other: RankedDraft?) -> RankedDraft {
  if other is some(rival) and rival.rank < one.rank { rival } else { one }
}

// `lacks` has the least that the pieces from each one on could lack.
type Search { pieces: List<Piece>, lacks: List<Lack>, outset: Outset }

fn Search.new(take pieces: List<Piece>, take outset: Outset) -> Search {
  Search { lacks: List.filled_by(pieces.size, at => least_lack(pieces[at..])), pieces, outset }
}

fn Search.ranked(self, draft: Draft) -> RankedDraft? {
  RankedDraft { rank: (try @outset.tally(draft)).rank(@outset.terms.favor), draft }
}

fn Search.best_draft(self, empty: Draft) -> RankedDraft {
  var best = @build_up(empty, drafts_for_guess)
  @explore(empty, at: 0, from: 0, edit best)
  best
}

fn Search.good_draft(self, empty: Draft) -> RankedDraft {
  found = @build_up(empty, drafts_kept)
  Tally { missing, too_cold, .. } = found.draft.untimed
  if (Lack { missing, too_cold }) == @lacks[0] { return found }

  // It lost a copy to the age of its sighting, which other trips at the start might have saved.
  better(found, @build_up(race_the_clock(@pieces, empty, @outset), drafts_kept))
}

// Goes on from a draft of the pieces before `at`, with that piece's choices from `from` on.
fn Search.explore(self, draft: Draft, at: Size, from: Size, edit best: RankedDraft) {
  favor = @outset.terms.favor
  if at == @pieces.size {
    rank = (@outset.tally(draft) else return).rank(favor)
    if rank < best.rank { best = RankedDraft { draft, rank } }
    return
  }

  var bound = @outset.bound(draft) else return
  bound.missing += @lacks[at].missing
  bound.too_cold += @lacks[at].too_cold
  if best.rank <= bound.rank(favor) { return }

  // The pieces of one need are alike, so they take their copies in order.
  Piece { need, choices } = @pieces[at]
  is_repeated = @pieces.get(at + 1)?.need == need
  for i in from..choices.size {
    if draft.has(choices[i]) { continue }
    next = if is_repeated { i + 1 } else { 0 }
    draft.each_with(choices[i], more => @explore(more, at + 1, next, edit best))
  }

  @explore(draft.without(1), at + 1, if is_repeated { choices.size } else { 0 }, edit best)
}

// Adds the other pieces in turn, and keeps only the best few drafts after each. A copy that stays
// in reach can always have a trip at the end, so the best of them never lacks more than it has to.
fn Search.build_up(self, start: Draft, kept: Int) -> RankedDraft {
  var drafts: List<RankedDraft> = [@ranked(start) else panic("its trips can be made")]
  for piece in unmet_by(start, @pieces) {
    var grown = List<RankedDraft>()
    for ranked in drafts {
      for choice in piece.choices {
        if ranked.draft.has(choice) { continue }
        ranked.draft.each_with(choice, more => if @ranked(more) is some(it) { grown.push(it) })
      }

      grown.push(@ranked(ranked.draft.without(1)) else panic("its trips are the same"))
    }

    drafts = best_few(grown, kept)
  }

  drafts[0]
}

// Drafts that only have the same trips in a worse order would crowd out the rest.
fn best_few(take drafts: List<RankedDraft>, count: Int) -> List<RankedDraft> {
  var sorted = drafts, best = List<RankedDraft>(), seen = Set<List<List<Int>>>()
  sorted.sort_by(ranked => ranked.rank)
  for ranked in take sorted {
    if best.size == count { break }
    if seen.add(ranked.draft.groups()) { best.push(ranked) }
  }

  best
}
