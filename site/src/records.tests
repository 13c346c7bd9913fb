import json

// Box 1 holds copies 101 and 102, and box 2 holds copy 103.
fn two_boxes() -> Records {
  var records = Records(10 * minutes_a_day, Drifts {})
  records.add_box("Amplifiers", :crate(:a1), [:servo_20, :servo_30], days_unseen: 20)
  records.add_box("Fuses", :crate(:a1), [:glass_fuse], days_unseen: 400)
  records
}

fn verdicts(records: Records) -> List<Text> { records.spares().map(it => Text(it.verdict().name)) }

fn warming(records: Records) -> List<Int> { records.spares().map(it => it.warm_minutes) }

test "a box takes its contents along, and leaves its neighbor" {
  var records = two_boxes()
  records.move_box(1, :crate(:g1))
  expect records.spares().map(it => it.place) == [:crate(:g1), :crate(:g1), :crate(:a1)]
}

test "a part may be stored at its rating, but no colder" {
  var records = two_boxes()
  expect verdicts(records) == ["dependable", "dependable", "unconfirmed"]

  // It gets to -55 here, which is just the 30 A amplifier's rating.
  records.move_box(1, :crate(:b2))
  expect verdicts(records) == ["too_cold", "dependable", "unconfirmed"]
}

test "a move is only called harmful for a sound part that it would take below its rating" {
  var records = two_boxes()
  expect records.spares().map(it => it.would_be_harmed_at(:crate(:b2))) == [true, false, false]
  records.move_box(1, :crate(:b2))
  expect records.spares().map(it => it.would_be_harmed_at(:crate(:a2))) == [false, true, false]
}

test "neither warming a part nor seeing it makes up for the cold" {
  var records = two_boxes()
  records.move_box(1, :crate(:a2))
  records.move_box(1, :indoors)
  records.bring_in(101)
  records.pass_time(minutes_a_day)
  records.mark_seen(102)
  expect verdicts(records) == ["too_cold", "too_cold", "unconfirmed"]
}

test "a sighting ages by the station's clock" {
  var records = two_boxes()
  records.mark_seen(103)
  for (days, sighting) in [(90, "fresh"), (1, "aging"), (274, "aging"), (1, "stale")] {
    records.pass_time(days * minutes_a_day)
    expect records.spares()[2].sighting().name == sighting
  }
}

test "warming begins indoors, and a move within the station doesn't restart or skip it" {
  var records = two_boxes()
  records.pass_time(500)
  expect warming(records) == [60, 72, 3]
  records.move_box(1, :indoors)
  records.pass_time(25)
  records.bring_in(101)
  records.move_box(1, :indoors)
  expect warming(records) == [35, 47, 3]
  records.pass_time(40)
  expect warming(records) == [0, 7, 3]
}

test "a stop in a warmer crate doesn't cut the warming short" {
  var records = two_boxes()
  for place in [Place.crate(:a2), :crate(:a1), :indoors] { records.move_box(1, place) }
  expect warming(records)[..2] == [160, 192]
}

test "saved records read back, unless they hide how cold a part has been" {
  saved = json.encode(two_boxes())
  expect json.try_decode<Records>(saved) == two_boxes()
  expect json.try_decode<Records>(saved.replace(`"coldest":-20`, `"coldest":5`)) is none
  expect json.try_decode<Records>(saved.replace(`"box":2`, `"box":3`)) is none
}

type Pick = Int where 0 <= it <= 2
type Event = move(Bool, Place) | fetch(Pick) | see(Pick) | wait(u16)

// The model keeps each copy's whole history of places, and not just the coldest.
test "a copy is never dependable once it has been anywhere too cold" (events: List<Event>) {
  var records = two_boxes(), boxes = [1, 1, 2]
  var histories = List.filled_by(3, _ => List.filled(1, Place.crate(:a1)))
  for event in events {
    match event {
      :move(is_first, place) => {
        box = if is_first { 1 } else { 2 }
        records.move_box(box, place)
        for i in 0..3 {
          if boxes[i] == box { histories[i].push(place) }
        }
      }
      :fetch(i) => {
        records.bring_in(101 + i)
        boxes[i] = bench
        histories[i].push(:indoors)
      }
      :see(i) => records.mark_seen(101 + i)
      :wait(minutes) => records.pass_time(minutes)
    }

    for i, spare in records.spares() {
      expect histories[i].last() == spare.place
      expect (spare.verdict() == :too_cold)
        == histories[i].any(place => place.low() < spare.part.rating)
    }
  }
}

test "saved records are refused if two copies have the same serial" {
  saved = json.encode(two_boxes())
  expect json.try_decode<Records>(saved.replace(`"serial":103`, `"serial":101`)) is none
}

test "a new copy gets a serial of its own, whatever order the saved ones are in" {
  saved = json.encode(two_boxes()).replace(`"serial":101`, `"serial":104`)
  var records = json.decode<Records>(saved)
  records.add_box("Fans", :indoors, [:fan], days_unseen: 0)
  expect records.entries.map(entry => entry.serial) == [104, 102, 103, 105]
}

test "a new copy doesn't get the serial of one that's lost" {
  var records = two_boxes()
  records.lose([103])
  records.add_box("Fans", :indoors, [:fan], days_unseen: 0)
  expect records.entries.map(entry => entry.serial) == [101, 102, 104]
}

fn lost_serials(records: Records) -> List<Int> { records.lost.map(loss => loss.entry.serial) }

test "the latest loss is first, even within a minute, and copies lost together go by serial" {
  var records = two_boxes()
  records.lose([102, 101])
  records.lose([103])
  records.lose([101, 999])
  expect lost_serials(records) == [103, 101, 102] and records.spares().is_empty()
}

test "saved losses read back, unless a copy is in stock too, lost twice or from no box" {
  var records = two_boxes()
  records.lose([102, 103])
  saved = json.encode(records)
  expect json.try_decode<Records>(saved) == records
  expect json.try_decode<Records>(saved.replace(`"serial":103`, `"serial":101`)) is none
  expect json.try_decode<Records>(saved.replace(`"serial":103`, `"serial":102`)) is none
  expect json.try_decode<Records>(saved.replace(`"box":2`, `"box":3`)) is none
}

test "records from before there was a lost list load with all that they had, and nothing lost" {
  older = json.encode(two_boxes()).replace(`,"lost":[]`, "")
  expect not older.contains("lost") and json.try_decode<Records>(older) == two_boxes()
}

test "a mark is missing only from a copy that's still there, and within its rating" {
  var frozen = two_boxes(), colder = two_boxes(), struck = two_boxes()
  frozen.move_box(1, :crate(:b2))
  colder.move_box(1, :crate(:a2))
  struck.strike(101)
  cases = [(colder, two_boxes()), (colder, frozen), (colder, struck), (frozen, colder)]
  expect cases.map(((now, other)) => now.marks_missing_from(other).map(entry => entry.serial))
    == [[101, 102], [102], [102], []]
}
