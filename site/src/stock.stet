// The made-up stock that the station begins with.
import ./berm { Depth, Drifts, Place, Stack }
import ./parts { Part }
import ./records { Records, minutes_a_day }

const first_day = 128
const first_hour = 9

const first_drifts: List<(Stack, Depth)> = [
  (:a, 60), (:b, 200), (:c, 130), (:d, 260), (:e, 100), (:f, 290), (:g, 200),
]

// Each row has a box's label, its place, the days since it was seen, and its contents.
const boxes: List<(Text, Place, Int, List<Part>)> = [
  ("Desk drawer", :indoors, 3, [:patch_cable, :grease]),
  ("Do not freeze", :crate(:a1), 150, [:battery, :gps_clock, :viton_seal]),
  ("Cabin controls", :crate(:a1), 150, [:thermostat, :supply_600]),
  ("Fuse tin", :crate(:a2), 25, [:glass_fuse, :glass_fuse, :heater_tape]),
  ("Hose coil", :crate(:a2), 60, [:long_hose]),
  ("Summer leftovers", :crate(:a3), 12, [:servo_20, :rubber_belt, :board_c, :viton_seal]),
  ("Heavy drive spares", :crate(:b1), 610, [:bearing, :bearing, :grease]),
  ("Compressor kit", :crate(:b1), 300, [:adsorber, :short_hose]),
  ("Drive electronics", :crate(:b2), 48, [:servo_30, :encoder]),
  ("Fiber odds and ends", :crate(:b2), 200, [:transceiver, :patch_cable]),
  ("Belts and fuses", :crate(:b3), 70, [:silicone_belt, :ceramic_fuse, :ceramic_fuse]),
  ("Heating", :crate(:b4), 30, [:heater_tape, :dial_thermostat, :fan]),
  ("Cold head kit", :crate(:c1), 110, [:valve_motor, :silicone_seal, :short_hose]),
  ("Pointing spares", :crate(:c1), 420, [:encoder, :glass_fuse, :glass_fuse]),
  ("Amplifiers", :crate(:c2), 80, [:servo_20, :rubber_belt]),
  ("Readout spares", :crate(:c2), 80, [:board_c, :viton_seal]),
  ("Old receiver", :crate(:d1), 940, [:board_b, :supply_1000, :patch_cable, :bearing]),
  ("Rack spares", :crate(:d2), 130, [:supply_1000, :board_b, :transceiver]),
  ("Seals", :crate(:d2), 130, [:silicone_seal, :fan]),
  ("Helium lines", :crate(:d3), 40, [:short_hose, :long_hose, :adsorber]),
  ("Motor spares", :crate(:e1), 500, [:valve_motor, :servo_30]),
  ("Cabin fans", :crate(:e1), 240, [:fan, :thermostat]),
  ("Misdelivered", :crate(:e2), 20, [:encoder, :battery, :supply_600]),
  ("Consumables", :crate(:e2), 55, [:grease, :silicone_belt, :ceramic_fuse]),
  ("Commissioning", :crate(:f1), 1300, [:adsorber, :long_hose, :dial_thermostat]),
  ("Drive overhaul kit", :crate(:f2), 95, [:servo_30, :encoder, :silicone_belt, :bearing]),
  ("Overhaul fuses", :crate(:f2), 95, [:glass_fuse, :ceramic_fuse]),
  ("Network", :crate(:f3), 380, [:transceiver, :transceiver, :heater_tape]),
  ("Timing", :crate(:g1), 180, [:gps_clock, :board_c, :supply_600]),
  ("Batteries", :crate(:g1), 180, [:battery, :thermostat]),
  ("Retrograde", :crate(:g2), 700, [:valve_motor, :rubber_belt]),
]

pub fn opening_records() -> Records {
  drifts = Drifts { depths: Map.of(first_drifts, row => row) }
  var records = Records(first_day * minutes_a_day + first_hour * 60, drifts)
  for (label, place, days_unseen, contents) in boxes {
    records.add_box(label, place, contents, days_unseen)
  }

  // This box is indoors now, but it spent a winter in a bare crate.
  records.add_box("Rescued from A3", :crate(:a3), [:gps_clock, :dial_thermostat], days_unseen: 6)
  records.move_box(records.boxes.size - 1, :indoors)
  records.pass_time(minutes_a_day)
  records
}

test "every part in the catalog has a copy" (part: Part) {
  expect opening_records().entries.any(entry => entry.part == part)
}
