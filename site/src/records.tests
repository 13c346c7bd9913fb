import json

// Box 1 holds copies 101 and 102, and box 2 holds copy 103.
fn two_boxes() -> Records {
  var records = Records(10 * minutes_a_day, Drifts {})
  records.add_box("Amplifiers", :crate(:a1), [:servo_20, :servo_30], days_unseen: 20)
  records.add_box("Fuses", :crate(:a1), [:glass_fuse], days_unseen: 400)
  records
}

fn verdicts(records: Records) -> List<Text> { records.spares().map(it => Text(it.verdict().name)) }

fn warming(records: Records) -> List<Int> { records.spares().map(it => it.warm_minutes) }

test "a box takes its contents along, and leaves its neighbor" {
  var records = two_boxes()
  records.move_box(1, :crate(:g1))
  expect records.spares().map(it => it.place) == [:crate(:g1), :crate(:g1), :crate(:a1)]
}

test "a part may be stored at its rating, but no colder" {
  var records = two_boxes()
  expect verdicts(records) == ["dependable", "dependable", "unconfirmed"]

  // It gets to -55 here, which is just the 30 A amplifier's rating.
  records.move_box(1, :crate(:b2))
  expect verdicts(records) == ["too_cold", "dependable", "unconfirmed"]
}

fn harmed_at(records: Records, place: Place) -> List<Bool> {
  records.spares().map(it => it.part.would_be_harmed_at(place, it.coldest))
}

test "a move is only called harmful for a sound part that it would take below its rating" {
  var records = two_boxes()
  expect harmed_at(records, :crate(:b2)) == [true, false, false]
  records.move_box(1, :crate(:b2))
  expect harmed_at(records, :crate(:a2)) == [false, true, false]
}

test "neither warming a part nor seeing it makes up for the cold" {
  var records = two_boxes()
  records.move_box(1, :crate(:a2))
  records.move_box(1, :indoors)
  records.bring_in(101)
  records.pass_time(minutes_a_day)
  records.mark_seen(102)
  expect verdicts(records) == ["too_cold", "too_cold", "unconfirmed"]
}

test "a sighting ages by the station's clock" {
  var records = two_boxes()
  records.mark_seen(103)
  for (days, sighting) in [(90, "fresh"), (1, "aging"), (274, "aging"), (1, "stale")] {
    records.pass_time(days * minutes_a_day)
    expect records.spares()[2].sighting().name == sighting
  }
}

test "warming begins indoors, and a move within the station doesn't restart or skip it" {
  var records = two_boxes()
  records.pass_time(500)
  expect warming(records) == [60, 72, 3]
  records.move_box(1, :indoors)
  records.pass_time(25)
  records.bring_in(101)
  records.move_box(1, :indoors)
  expect warming(records) == [35, 47, 3]
  records.pass_time(40)
  expect warming(records) == [0, 7, 3]
}

test "a stop in a warmer crate doesn't cut the warming short" {
  var records = two_boxes()
  for place in [Place.crate(:a2), :crate(:a1), :indoors] { records.move_box(1, place) }
  expect warming(records)[..2] == [160, 192]
}

test "saved records read back, unless they hide how cold a part has been" {
  saved = json.encode(two_boxes())
  expect json.try_decode<Records>(saved) == two_boxes()
  expect json.try_decode<Records>(saved.replace(`"coldest":-20`, `"coldest":5`)) is none
  expect json.try_decode<Records>(saved.replace(`"box":2`, `"box":3`)) is none
}

type Pick = Int where 0 <= it <= 2
type Event = move(Bool, Place) | fetch(Pick) | see(Pick) | wait(u16)

// The model keeps each copy's whole history of places, and not just the coldest.
test "a copy is never dependable once it has been anywhere too cold" (events: List<Event>) {
  var records = two_boxes(), boxes = [1, 1, 2]
  var histories = List.filled_by(3, _ => List.filled(1, Place.crate(:a1)))
  for event in events {
    match event {
      :move(is_first, place) => {
        box = if is_first { 1 } else { 2 }
        records.move_box(box, place)
        for i in 0..3 {
          if boxes[i] == box { histories[i].push(place) }
        }
      }
      :fetch(i) => {
        records.bring_in(101 + i)
        boxes[i] = bench
        histories[i].push(:indoors)
      }
      :see(i) => records.mark_seen(101 + i)
      :wait(minutes) => records.pass_time(minutes)
    }

    for i, spare in records.spares() {
      expect histories[i].last() == spare.place
      expect (spare.verdict() == :too_cold)
        == histories[i].any(place => place.low() < spare.part.rating)
    }
  }
}

test "saved records are refused if two copies have the same serial" {
  saved = json.encode(two_boxes())
  expect json.try_decode<Records>(saved.replace(`"serial":103`, `"serial":101`)) is none
}

test "a new copy gets a serial of its own, whatever order the saved ones are in" {
  saved = json.encode(two_boxes()).replace(`"serial":101`, `"serial":104`)
  var records = json.decode<Records>(saved)
  records.add_box("Fans", :indoors, [:fan], days_unseen: 0)
  expect records.entries.map(entry => entry.serial) == [104, 102, 103, 105]
}

test "a new copy doesn't get the serial of one that's lost" {
  var records = two_boxes()
  records.lose([103])
  records.add_box("Fans", :indoors, [:fan], days_unseen: 0)
  expect records.entries.map(entry => entry.serial) == [101, 102, 104]
}

fn lost_serials(records: Records) -> List<Int> { records.lost.map(loss => loss.entry.serial) }

test "the latest loss is first, even within a minute, and copies lost together go by serial" {
  var records = two_boxes()
  records.lose([102, 101])
  records.lose([103])
  records.lose([101, 999])
  expect lost_serials(records) == [103, 101, 102] and records.spares().is_empty()
}

test "saved losses read back, unless a copy is in stock too, lost twice or from no box" {
  var records = two_boxes()
  records.lose([102, 103])
  saved = json.encode(records)
  expect json.try_decode<Records>(saved) == records
  expect json.try_decode<Records>(saved.replace(`"serial":103`, `"serial":101`)) is none
  expect json.try_decode<Records>(saved.replace(`"serial":103`, `"serial":102`)) is none
  expect json.try_decode<Records>(saved.replace(`"box":2`, `"box":3`)) is none
}

test "records from before there was a lost list load with all that they had, and nothing lost" {
  older = json.encode(two_boxes()).replace(`,"lost":[]`, "")
  expect not older.contains("lost") and json.try_decode<Records>(older) == two_boxes()
}

test "a mark is missing only from a copy that's still there, and within its rating" {
  var frozen = two_boxes(), colder = two_boxes(), fitted = two_boxes()
  frozen.move_box(1, :crate(:b2))
  colder.move_box(1, :crate(:a2))
  fitted.remove_fitted(101)
  cases = [(colder, two_boxes()), (colder, frozen), (colder, fitted), (frozen, colder)]
  expect cases.map(((now, other)) => now.marks_missing_from(other).map(entry => entry.serial))
    == [[101, 102], [102], [102], []]
}

test "a mark is missing from a copy whether it's in stock or lost" {
  var sound = two_boxes(), frozen = two_boxes()
  frozen.move_box(1, :crate(:b2))
  if each(true, false) { sound.lose([101]) }
  if each(true, false) { frozen.lose([101]) }
  expect frozen.marks_missing_from(sound).map(entry => entry.serial) == [101]
  expect frozen.marks_missing_from(frozen).is_empty()
    and sound.marks_missing_from(frozen).is_empty()
}

test "a find has the warming that the copy had when lost, or its new place's if that's longer" {
  var records = two_boxes()
  records.add_box("Bare", :crate(:a2), [], days_unseen: 0)
  records.move_box(1, :indoors)
  records.pass_time(25)
  records.lose([101, 102])
  records.pass_time(minutes_a_day)
  records.find(101, bench)
  records.find(102, 3)
  expect warming(records) == [35, 192, 3]
  records.pass_time(30)
  expect warming(records) == [5, 192, 3]
}

test "a copy keeps its mark while it's lost, and gets one if it turns up in the cold" {
  var records = two_boxes()
  records.move_box(1, :crate(:b2))
  records.lose([101, 102, 103])
  records.move_box(2, :crate(:a2))
  for (serial, box) in [(101, bench), (102, 2), (103, 2)] { records.find(serial, box) }
  expect verdicts(records) == ["too_cold", "too_cold", "dependable"]
}

test "each loss counts a box's cold from its own moment, and that's saved" {
  var records = two_boxes()
  records.lose([101])
  for place in [Place.crate(:a2), :crate(:b2)] { records.move_box(2, place) }
  records.lose([102])
  records.move_box(2, :indoors)
  records = json.decode<Records>(json.encode(records))
  records.pass_time(minutes_a_day)
  for serial in [101, 102] { records.find(serial, 2) }
  expect records.spares().map(it => it.coldest) == [-70, -55, -70]
  expect warming(records) == [160, 156, 0]
}

test "a copy that's in stock, or has been fitted, can't be found" {
  var records = two_boxes()
  records.remove_fitted(101)
  before = copy records
  records.lose([101])
  for serial in [101, 102] { records.find(serial, bench) }
  expect records == before
}

type Turn = move(Bool, Place) | lose(Pick, Pick) | find(Pick, Pick) | fit(Pick) | wait(u8) | sleep
type Fate = stocked | lost(turn: Int, at: Int) | fitted

data Tracked {
  part: Part,
  box: Int,
  days_unseen: Int,
  been: List<Place>,
  owed: Int,
  fate: Fate = :stocked,
}

// The model counts each copy's warming down as time passes, and stops counting while it's lost. It
// keeps where each box was after every turn, and a copy that turns up has been wherever its box
// has.
test "losses and finds agree with a plain model" (turns: List<Turn>) {
  var records = two_boxes(), now = records.now
  var places = [Place.indoors, :crate(:a1), :crate(:a1)], past = List<List<Place>>()
  var copies = [(Part.servo_20, 1, 20), (:servo_30, 1, 20), (:glass_fuse, 2, 400)].map(
    ((part, box, days_unseen)) => Tracked {
      part,
      box,
      days_unseen,
      been: [:crate(:a1)],
      owed: part.warm_minutes(:crate(:a1)),
    }
  )

  for number, turn in turns {
    var minutes = 0
    match turn {
      :move(is_first, place) => {
        box = if is_first { 1 } else { 2 }
        records.move_box(box, place)
        places[box] = place
      }
      :lose(one, other) => {
        records.lose([101 + one, 101 + other])
        for i in [one, other] {
          if copies[i].fate == :stocked { copies[i].fate = :lost(number, now) }
        }
      }
      :find(i, box) => {
        records.find(101 + i, box)
        if copy copies[i].fate is :lost(at_turn, _) {
          copies[i] = Tracked { ..copies[i], box, days_unseen: 0, fate: :stocked }
          for then in past[at_turn..] {
            copies[i].been.push(then[box])
            copies[i].owed = max(copies[i].owed, copies[i].part.warm_minutes(then[box]))
          }
        }
      }
      :fit(i) => {
        records.remove_fitted(101 + i)
        if copies[i].fate == :stocked { copies[i].fate = :fitted }
      }
      :wait(short) => minutes = short
      :sleep => minutes = 1440
    }

    records.pass_time(minutes)
    past.push(places)
    var stock = List<Spare>(), lost = List<(Int, Int, Int, Int)>()
    for i in 0..3 {
      edit it = copies[i]
      place = places[it.box]
      if it.fate is :lost(at_turn, at) { lost.push((-at_turn, 101 + i, it.box, at)) }
      if it.fate != :stocked { continue }

      it.been.push(place)
      it.days_unseen += (now + minutes) / 1440 - now / 1440
      it.owed = max(it.owed - minutes, it.part.warm_minutes(place))
      stock.push(Spare {
        serial: 101 + i,
        part: it.part,
        box: it.box,
        place,
        coldest: it.been.map(was => was.low()).min() else panic("it has been somewhere"),
        days_unseen: it.days_unseen,
        warm_minutes: it.owed,
      })
    }

    now += minutes
    expect records.spares() == stock and records.now == now
    expect records.lost.map(loss => (loss.entry.serial, Int(loss.entry.box), loss.lost_at))
      == lost.sorted().map(row => (row.1, row.2, row.3))
  }
}
