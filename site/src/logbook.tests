import ./berm { Drifts }
import ./plan { Pick }

// Copies 101 to 103 share a box in C1, under 50 cm of snow.
fn one_box() -> Records {
  var records = Records(0, Drifts {})
  records.set_drift(:c, 130)
  records.add_box("Fans", :crate(:c1), [:fan, :fan, :fan], days_unseen: 10)
  records
}

fn trip_for_two(records: Records) -> Trip { Trip(records.spares()[..2], records.drifts) }

fn plan_for_first(records: Records) -> Plan {
  Plan([Pick { need: Need { part: :fan }, spare: records.spares()[0] }], records.drifts)
}

test "a logged trip moves the clock, the snow and just the copies that it was for" {
  var records = one_box()
  expect log_trip(edit records, trip_for_two(one_box()), not_found: [102])
  expect records.now == 33  // That's 10 to walk, 7 to dig, 8 to unstack, and 8 to search.
  expect records.drifts.at(:c) == 80
  expect records.spares().map(it => (it.serial, it.place, it.days_unseen, it.warm_minutes))
    == [(101, :indoors, 0, 59), (103, :crate(:c1), 10, 59)]
}

test "what a trip didn't find is lost as she comes in, by serial and with its warming to do" {
  var records = one_box()
  trip = Trip(one_box().spares()[1..].reversed(), records.drifts)
  expect log_trip(edit records, trip, not_found: [103, 101, 102])
  expect records.lost.map(it => (it.entry.serial, it.entry.box, it.lost_at, it.warm_minutes))
    == [(102, 1, 33, 59), (103, 1, 33, 59)]
}

test "a trip can't be logged twice, or after its box has moved" {
  trip = trip_for_two(one_box())
  var logged = one_box(), moved = one_box()
  expect log_trip(edit logged, trip, [])
  expect not log_trip(edit logged, trip, [])
  moved.move_box(1, :crate(:a1))
  expect not log_trip(edit moved, trip, [101])
}

test "a part is fitted only once it's indoors and warm, and only with the rest of the list" {
  var records = one_box()
  needs = [Need { part: :fan }]
  expect not fit(edit records, plan_for_first(one_box()), needs)
  records.bring_in(101)
  records.pass_time(58)
  expect not can_fit(plan_for_first(records), needs)
  records.pass_time(1)
  warm = plan_for_first(records)
  expect not fit(edit records, warm, [Need { part: :fan }, Need { part: :grease }])
  expect fit(edit records, warm, needs)
  expect records.entries.map(entry => entry.serial) == [102, 103] and records.lost.is_empty()
  expect not fit(edit records, warm, needs)
}

fn one_fan_warm() -> Records {
  var records = one_box()
  records.move_box(1, :indoors)
  records.pass_time(59)
  records
}

test "a part isn't fitted if it has been out in the cold again since it was planned" {
  var records = one_fan_warm()
  (plan, needs) = (plan_for_first(records), [Need { part: :fan }])

  // Another tab does this. The fan ends up where it was, and no colder than it has been before.
  records.move_box(1, :crate(:c1))
  records.move_box(1, :indoors)
  expect not fit(edit records, plan, needs)
  records.pass_time(58)
  expect not fit(edit records, plan, needs)
  records.pass_time(1)
  expect fit(edit records, plan, needs)
}

test "a plan for another list of the same length doesn't finish a repair" {
  var records = one_fan_warm()
  expect not fit(edit records, plan_for_first(one_fan_warm()), [Need { part: :grease }])
}

test "one copy can't be fitted twice, or in place of another part" {
  var records = one_fan_warm()
  spare = records.spares()[0]
  (two_fans, grease) = (Need { part: :fan, quantity: 2 }, Need { part: :grease })
  twice = Plan(List.filled(2, Pick { need: two_fans, spare }), Drifts {})
  expect not fit(edit records, twice, [two_fans])
  expect not fit(edit records, Plan([Pick { need: grease, spare }], Drifts {}), [grease])
}

test "a frozen copy is still marked after it's fetched, warmed and its neighbor is fitted" {
  var records = Records(0, Drifts {})
  records.add_box("Mixed", :crate(:a3), [:bearing, :fan], days_unseen: 400)
  expect log_trip(edit records, Trip(records.spares(), records.drifts), not_found: [])
  records.pass_time(144)
  need = Need { part: :bearing }
  expect fit(edit records, Plan([Pick { need, spare: records.spares()[0] }], Drifts {}), [need])
  expect records.spares().map(it => (it.serial, it.place, it.coldest, it.verdict()))
    == [(102, :indoors, -70, :too_cold)]
}

test "her rest begins when a trip is logged, and runs down as the clock moves" {
  var records = one_box()
  expect records.rest_owed(60) == 0
  expect log_trip(edit records, trip_for_two(one_box()), not_found: [101, 102])
  expect [0, 20, 60].map(rest => records.rest_owed(rest)) == [0, 20, 60]
  records.pass_time(25)
  expect [0, 20, 60].map(rest => records.rest_owed(rest)) == [0, 0, 35]
}

test "logging a digging trip moves the clock and that snow, once, and changes no copy" {
  var records = one_box()
  card = Card.to_dig(Digging { stack: :c, down_to: 90 })
  expect log_card(edit records, card)
  expect (records.now, records.drifts.at(:c), records.rest_owed(20)) == (15, 90, 20)
  expect records.entries == one_box().entries
  expect not log_card(edit records, card) and records.now == 15
}
