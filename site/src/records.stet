// The station's records: where each box is, what's in it, what's lost, and how deep the snow lies.
import json { Json }
import ./berm { Crate, Depth, Drifts, Place, Stack }
import ./parts { Part }
import ./spare { Spare }

pub const minutes_a_day = 24 * 60

// The number of the box that stands for the workbench, where fetched parts warm up.
pub const bench = 0

pub data StockBox { label: Text, place: Place }

// The line that's kept for one copy. It names a box and not a place, so it goes wherever its box
// does. It can't be warm before `warm_at`, because of the places that it has come from.
pub data Entry { serial: Int, part: Part, box: Size, seen_on: Int, coldest: Int, warm_at: Int = 0 }

// A copy that wasn't where the records said. It keeps its line as that was, and the warming that it
// had still to do. It could be in any box, so `coldest_left` has the coldest place that each has
// been moved out of since.
pub data Loss {
  entry: Entry,
  lost_at: Int,
  warm_minutes: Int,
  coldest_left: Map<Size, Place> = Map(),
}

// `now` is the station's clock, in minutes since the winter began. `came_in_at` is what it said at
// the end of the last trip that she logged. `entries` is the stock, and `lost` has the latest loss
// first.
pub type Records {
  pub readonly now: Int,
  pub readonly drifts: Drifts,
  pub readonly boxes: List<StockBox>,
  pub readonly entries: List<Entry>,
  pub readonly came_in_at: Int? = none,
  pub readonly lost: List<Loss> = [],
}
  claim @boxes.size > bench and @boxes[bench].place == :indoors
  // Every copy is in a box, and is on record as having been at least as cold as that box's place.
  claim every entry in @entries {
    entry.box < @boxes.size and entry.coldest <= @boxes[entry.box].place.low()
  }
  // Every change to a copy goes by its serial, so no two copies share one.
  // allow(slow-guard): The station begins with 83 copies, and the page can't add any.
  claim every later in 0..@entries.size {
    every earlier in 0..later { @entries[earlier].serial != @entries[later].serial }
  }
  // A lost copy went missing from one of the boxes. It isn't in stock too, or lost twice.
  claim every loss in @lost { loss.entry.box < @boxes.size }
  // allow(slow-guard): Those 83 are all that can be lost.
  claim every loss in @lost {
    every entry in @entries { entry.serial != loss.entry.serial }
  }
  // allow(slow-guard): The same goes here.
  claim every later in 0..@lost.size {
    every earlier in 0..later { @lost[earlier].entry.serial != @lost[later].entry.serial }
  }
  // These go for every change, including any that's added later.
  claim every method except [add_box] { @remembers_cold(old self) }
  claim every method { @remembers_boxes_cold(old self) }

pub Records is Json

// Every copy, in stock or lost, was on record before as the same part, and its coldest figure
// hasn't risen since. So one that has left the records never comes back.
pub spec fn Records.remembers_cold(self, before: Records) -> Bool {
  every entry in @entries { before.has_no_colder(entry) }
    and every loss in @lost { before.has_no_colder(loss.entry) }
}

spec fn Records.has_no_colder(self, entry: Entry) -> Bool {
  any was in @entries { is_no_colder(was, entry) }
    or any loss in @lost { is_no_colder(loss.entry, entry) }
}

spec fn is_no_colder(was: Entry, entry: Entry) -> Bool {
  was.serial == entry.serial and was.part == entry.part and entry.coldest <= was.coldest
}

// For as long as a copy is lost, no box gets over the cold that it has met since that loss.
spec fn Records.remembers_boxes_cold(self, before: Records) -> Bool {
  @boxes.size >= before.boxes.size and every loss in @lost {
    every was in before.lost {
      if was.entry.serial == loss.entry.serial {
        every box in 0..before.boxes.size {
          @coldest_since(loss, box).low() <= before.coldest_since(was, box).low()
        }
      }
    }
  }
}

// The coldest place that a box has been in from a loss until now, both included.
pub fn Records.coldest_since(self, loss: Loss, box: Size) -> Place {
  require box < @boxes.size
  claim result.low() <= @boxes[box].place.low()

  place = @boxes[box].place
  if loss.coldest_left.get(box) is some(left) and left.low() < place.low() { left } else { place }
}

pub fn Records.new(now: Int, take drifts: Drifts) -> Records {
  Records { now, drifts, boxes: [StockBox { label: "Workbench", place: :indoors }], entries: [] }
}

pub fn Records.today(self) -> Int {
  claim result * 1440 <= @now < (result + 1) * 1440

  @now.floor_div(minutes_a_day)
}

// How much longer she has to rest, if she takes this long between trips.
pub fn Records.rest_owed(self, rest_minutes: Int) -> Int {
  claim @now + result == if @came_in_at is some(at) { max(@now, at + rest_minutes) } else { @now }

  came_in_at = @came_in_at else return 0
  max(0, came_in_at + rest_minutes - @now)
}

// The warming that a copy has still to do indoors: all that its place calls for, or more if it
// hasn't got over an earlier one.
pub spec fn Records.warming_left(self, entry: Entry) -> Int {
  max(entry.part.warm_minutes(@boxes[entry.box].place), entry.warm_at - @now)
}

// Whether every figure of this copy is as the records have it right now.
pub spec fn Records.describes(self, spare: Spare) -> Bool {
  any entry in @entries {
    spare.serial == entry.serial
      and spare.part == entry.part
      and spare.box == entry.box
      and spare.place == @boxes[entry.box].place
      and spare.coldest == entry.coldest
      and spare.days_unseen == @today() - entry.seen_on
      and spare.warm_minutes == @warming_left(entry)
  }
}

// The line of every copy, whether it's in stock or lost.
fn Records.all_entries(self) -> List<Entry> {
  claim every entry: Entry {
    result.has(entry) == (@entries.has(entry) or any loss in @lost { loss.entry == entry })
  }

  @entries + @lost.map(loss => loss.entry)
}

// Adds a box of new parts, and numbers them on from the highest serial.
pub fn Records.add_box(edit self, label: Str, place: Place, contents: [Part], days_unseen: Int) {
  claim @entries.size == old @entries.size + contents.size
  claim every i, was in old @entries { @entries[i] == was }

  (box, seen_on) = (@boxes.size, @today() - days_unseen)
  @boxes.push(StockBox { label, place })
  for part in contents {
    serial = (@all_entries().map(entry => entry.serial).max() else 100) + 1
    @entries.push(Entry { serial, part, box, seen_on, coldest: place.low() })
  }
}

// Every copy, with its place, its warming and the age of its sighting worked out.
pub fn Records.spares(self) -> List<Spare> {
  claim result.size == @entries.size
  claim result.all_distinct(spare => spare.serial)
  claim every i, entry in @entries {
    result[i].serial == entry.serial
      and result[i].part == entry.part
      and result[i].box == entry.box
      and result[i].place == @boxes[entry.box].place
      and result[i].coldest == entry.coldest
      and result[i].days_unseen == @today() - entry.seen_on
      and result[i].warm_minutes == @warming_left(entry)
  }

  @entries.map(entry => {
    place = @boxes[entry.box].place
    Spare {
      serial: entry.serial,
      part: entry.part,
      box: entry.box,
      place,
      coldest: entry.coldest,
      days_unseen: @today() - entry.seen_on,
      warm_minutes: entry.warm_minutes(place, @now),
    }
  })
}

// The copies that are marked as stored too cold, and that `other` has without the mark. Either may
// have them in stock or lost.
pub fn Records.marks_missing_from(self, other: Records) -> List<Entry> {
  claim every entry: Entry {
    result.has(entry)
      == (@all_entries().has(entry)
        and entry.coldest < entry.part.rating
        and any same in other.all_entries() {
          same.serial == entry.serial and same.coldest >= same.part.rating
        })
  }

  sound = other.all_entries().filter(same => not same.is_too_cold())
  @all_entries()
    .filter(entry => entry.is_too_cold() and sound.any(same => same.serial == entry.serial))
}

fn Entry.is_too_cold(self) -> Bool { @coldest < @part.rating }

fn Entry.warm_minutes(self, place: Place, now: Int) -> Int {
  max(@part.warm_minutes(place), @warm_at - now)
}

// What a move does to a copy: it may get colder than ever before, or begin to warm up.
fn Entry.carried(self, from: Place, to: Place, now: Int) -> Entry {
  // Warming takes time, so no chain of moves can cut it short.
  claim result.warm_minutes(to, now) >= @warm_minutes(from, now)

  warm_at = now + @warm_minutes(from, now)
  Entry { ..self, coldest: min(@coldest, to.low()), warm_at }
}

pub fn Records.move_box(edit self, box: Size, to: Place) {
  require bench < box < @boxes.size
  claim @entries.size == old @entries.size and @boxes.size == old @boxes.size

  // Each loss is as it was, except that this box has now been at this place too.
  claim @lost.size == old @lost.size
  claim every i, was in old @lost {
    @lost[i].entry == was.entry
      and @lost[i].lost_at == was.lost_at
      and @lost[i].warm_minutes == was.warm_minutes
      and every other in 0..@boxes.size {
        low = (old self).coldest_since(was, other).low()
        @coldest_since(@lost[i], other).low() == if other == box { min(low, to.low()) } else { low }
      }
  }

  // It takes no time and shifts no snow. Just this box moves, even if it's empty.
  claim @now == old @now and @came_in_at == old @came_in_at and identical(@drifts, old @drifts)
  claim every i, was in old @boxes {
    @boxes[i] == if i == box { StockBox { ..was, place: to } } else { was }
  }

  // All of the box's contents go with it, and nothing else moves.
  claim every i, was in old @entries {
    @entries[i].serial == was.serial
      and @entries[i].part == was.part
      and @entries[i].box == was.box
      and @boxes[was.box].place == if was.box == box { to } else { (old @boxes)[was.box].place }
  }

  // Bringing a box in from the cold doesn't wipe out what it went through.
  claim every i, was in old @entries {
    @entries[i].coldest == if was.box == box { min(was.coldest, to.low()) } else { was.coldest }
  }

  // A move isn't a sighting. What's in the box keeps the warming that it had still to do.
  claim every i, was in old @entries {
    @entries[i].seen_on == was.seen_on
      and @entries[i].warm_at
        == if was.box == box { @now + (old self).warming_left(was) } else { was.warm_at }
  }

  // So no move makes a copy ready any sooner.
  claim every i, was in old @entries { @warming_left(@entries[i]) >= (old self).warming_left(was) }

  @lost = @lost.map(loss => {
    var noted = loss
    noted.coldest_left[box] = @coldest_since(loss, box)
    noted
  })

  (from, now) = (@boxes[box].place, @now)
  @entries =
    @entries.map(entry => if entry.box == box { entry.carried(from, to, now) } else { entry })
  @boxes[box].place = to
}

// Whether all but the stock is as it was, including the lost list.
pub spec fn Records.has_changed_only_stock(self, was: Records) -> Bool {
  @has_changed_only_stock_and_losses(was) and @lost == was.lost
}

// The same, except that the lost list may have changed too.
spec fn Records.has_changed_only_stock_and_losses(self, was: Records) -> Bool {
  @now == was.now
    and @came_in_at == was.came_in_at
    and identical(@drifts, was.drifts)
    and @boxes == was.boxes
}

// Takes a copy out of its box and puts it on the workbench.
pub fn Records.bring_in(edit self, serial: Int) {
  claim @has_changed_only_stock(old self) and @entries.size == old @entries.size
  claim every i, was in old @entries {
    if was.serial == serial {
      @entries[i] == Entry { ..was, box: bench, seen_on: @today(), warm_at: @entries[i].warm_at }
        and @entries[i].warm_at == @now + (old self).warming_left(was)
    } else {
      @entries[i] == was
    }
  }

  @entries = @entries.map(entry => {
    if entry.serial != serial { return entry }
    carried = entry.carried(@boxes[entry.box].place, :indoors, @now)
    Entry { ..carried, box: bench, seen_on: @today() }
  })
}

pub fn Records.mark_seen(edit self, serial: Int) {
  claim @has_changed_only_stock(old self) and @entries.size == old @entries.size
  claim every i, was in old @entries {
    @entries[i] == if was.serial == serial { Entry { ..was, seen_on: @today() } } else { was }
  }

  today = @today()
  for edit entry in @entries {
    if entry.serial == serial { entry.seen_on = today }
  }
}

// The copy leaves the records for good, and doesn't go on the lost list.
pub fn Records.remove_fitted(edit self, serial: Int) {
  claim @has_changed_only_stock(old self)
  claim @entries == (old @entries).filter(entry => entry.serial != serial)

  @entries.retain(entry => entry.serial != serial)
}

// Moves these copies from the stock to the head of the lost list, in order of serial.
pub fn Records.lose(edit self, serials: [Int]) {
  claim @has_changed_only_stock_and_losses(old self)
  claim @entries == (old @entries).filter(entry => not serials.has(entry.serial))
  claim @has_just_lost(serials, old self)

  gone = @entries.filter(entry => serials.has(entry.serial)).sorted_by(entry => entry.serial)
  losses = gone.map(entry => Loss {
    entry,
    lost_at: @now,
    warm_minutes: entry.warm_minutes(@boxes[entry.box].place, @now),
  })

  @entries.retain(entry => not serials.has(entry.serial))
  @lost = losses + @lost
}

// Whether the lost list has gained just these copies of the stock that was, at its head and in
// order of serial. Each was lost at this minute, with the warming that it would have left by now,
// and where a box was before then doesn't count against it.
pub spec fn Records.has_just_lost(self, serials: [Int], before: Records) -> Bool {
  added = @lost.size - before.lost.size
  added >= 0
    and @lost[added..] == before.lost
    and every i in 1..added { @lost[i - 1].entry.serial < @lost[i].entry.serial }
    and every was in before.entries {
      serials.has(was.serial) == any loss in @lost { loss.entry == was }
    }
    and every loss in @lost[..added] {
      before.entries.has(loss.entry)
        and loss.lost_at == @now
        and loss.warm_minutes == @warming_left(loss.entry)
        and every box, home in @boxes { @coldest_since(loss, box) == home.place }
    }
}

// Puts a lost copy back in stock, in this box. Nothing happens unless it's lost.
pub fn Records.find(edit self, serial: Int, box: Size) {
  require box < @boxes.size
  claim @has_changed_only_stock_and_losses(old self)
  claim @lost == (old @lost).filter(loss => loss.entry.serial != serial)

  // It adds just that copy to the stock, and changes no other.
  spec is_lost = any loss in old @lost { loss.entry.serial == serial }
  claim old @entries
    == if is_lost { @entries.filter(entry => entry.serial != serial) } else { @entries }

  claim every loss in old @lost {
    if loss.entry.serial == serial {
      any entry in @entries { @is_found(loss, entry, box) }
    }
  }

  // Losing a copy and finding it doesn't make a frozen one sound.
  claim every loss in old @lost {
    every entry in @entries {
      if entry.serial == loss.entry.serial and loss.entry.coldest < loss.entry.part.rating {
        entry.coldest < entry.part.rating
      }
    }
  }

  // Nor is it sound if that box has been below its rating at any time since the loss.
  claim every loss in old @lost {
    every entry in @entries {
      if entry.serial == loss.entry.serial
          and (old self).coldest_since(loss, box).low() < loss.entry.part.rating {
        entry.coldest < entry.part.rating
      }
    }
  }

  loss = copy @lost.first_where(loss => loss.entry.serial == serial) else return
  place = @coldest_since(loss, box)
  found = Entry {
    ..loss.entry,
    box,
    seen_on: @today(),
    coldest: min(loss.entry.coldest, place.low()),
    warm_at: @now + max(loss.warm_minutes, loss.entry.part.warm_minutes(place)),
  }

  @lost.retain(other => other.entry.serial != serial)

  // It takes its old place in the stock's order, which settles ties between copies.
  @entries.insert(@entries.count(entry => entry.serial < serial), found)
}

// Whether `entry` is the lost copy, just found in this box. It has met the worst of the box's cold
// since the loss, and its warming hasn't run down meanwhile.
spec fn Records.is_found(self, loss: Loss, entry: Entry, box: Size) -> Bool {
  place = @coldest_since(loss, box)
  entry.serial == loss.entry.serial
    and entry.part == loss.entry.part
    and entry.box == box
    and entry.seen_on == @today()
    and entry.coldest == min(loss.entry.coldest, place.low())
    and entry.warm_at == @now + @warming_left(entry)
    and @warming_left(entry) == max(loss.warm_minutes, entry.part.warm_minutes(place))
}

pub fn Records.pass_time(edit self, minutes: Int) {
  // Turning the clock back would make a stale sighting dependable again.
  require minutes >= 0
  claim identical(self, Records { ..old self, now: old @now + minutes })

  @now += minutes
}

// Moves the clock to the end of a trip, which is when her rest begins.
pub fn Records.come_in_after(edit self, minutes: Int) {
  require minutes >= 0
  claim identical(self, Records { ..old self, now: old @now + minutes, came_in_at: @came_in_at })
  claim @came_in_at == @now

  @now += minutes
  @came_in_at = @now
}

pub fn Records.set_drift(edit self, stack: Stack, depth: Depth) {
  claim identical(self, Records { ..old self, drifts: @drifts })
  claim every other: Stack {
    @drifts.at(other) == if other == stack { depth } else { (old @drifts).at(other) }
  }

  @drifts.depths[stack] = depth
}

pub fn Records.dig_to(edit self, crate: Crate) {
  claim identical(self, Records { ..old self, drifts: @drifts })
  claim every stack: Stack {
    @drifts.at(stack)
      == if stack == crate.stack {
        min((old @drifts).at(stack), crate.lid_height_cm())
      } else {
        (old @drifts).at(stack)
      }
  }

  @drifts.dig_to(crate)
}
