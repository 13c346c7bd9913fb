// The made-up catalog of the telescope's parts.
import ./berm { Place }

// A part stays sealed until it's this warm, in °C, so that no frost forms inside it.
pub const service_celsius = 10

pub table System | label: Str {
  drive          | "Drive"
  cryo           | "Cryostat"
  readout        | "Readout"
  cabin          | "Cabin"
}

// `rating` is the coldest that the part may be stored, in °C. `inertia` is how many minutes it
// takes to warm by ten degrees.
pub table Part    | label: Str                 | number: Str | system: System | rating: Int | inertia: Int {
  servo_20        | "Servo amplifier, 20 A"    | "DR-120"    | :drive         | -40         | 20
  servo_30        | "Servo amplifier, 30 A"    | "DR-130"    | :drive         | -55         | 24
  encoder         | "Absolute encoder"         | "DR-210"    | :drive         | -55         | 12
  rubber_belt     | "Drive belt, neoprene"     | "DR-310"    | :drive         | -40         | 5
  silicone_belt   | "Drive belt, silicone"     | "DR-311"    | :drive         | -75         | 5
  bearing         | "Pinion bearing"           | "DR-400"    | :drive         | -90         | 18
  grease          | "Low-temperature grease"   | "DR-450"    | :drive         | -75         | 6
  glass_fuse      | "Fuse, 20 A glass"         | "DR-901"    | :drive         | -90         | 1
  ceramic_fuse    | "Fuse, 20 A ceramic"       | "DR-902"    | :drive         | -90         | 1
  valve_motor     | "Cold head valve motor"    | "CR-100"    | :cryo          | -55         | 30
  short_hose      | "Helium hose, 3 m"         | "CR-203"    | :cryo          | -70         | 10
  long_hose       | "Helium hose, 6 m"         | "CR-206"    | :cryo          | -70         | 14
  adsorber        | "Compressor adsorber"      | "CR-300"    | :cryo          | -70         | 36
  viton_seal      | "O-ring set, fluorocarbon" | "CR-410"    | :cryo          | -20         | 2
  silicone_seal   | "O-ring set, silicone"     | "CR-411"    | :cryo          | -55         | 2
  board_c         | "Readout board, rev C"     | "RO-103"    | :readout       | -40         | 15
  board_b         | "Readout board, rev B"     | "RO-102"    | :readout       | -55         | 15
  supply_600      | "Power supply, 600 W"      | "RO-260"    | :readout       | -40         | 16
  supply_1000     | "Power supply, 1 kW"       | "RO-290"    | :readout       | -55         | 22
  transceiver     | "Fiber transceiver"        | "RO-310"    | :readout       | -55         | 3
  patch_cable     | "Fiber patch cable"        | "RO-320"    | :readout       | -70         | 2
  gps_clock       | "GPS clock module"         | "RO-500"    | :readout       | -20         | 10
  heater_tape     | "Heater tape"              | "CA-110"    | :cabin         | -70         | 3
  thermostat      | "Thermostat, digital"      | "CA-210"    | :cabin         | -40         | 6
  dial_thermostat | "Thermostat, bimetal"      | "CA-211"    | :cabin         | -90         | 4
  fan             | "Circulation fan"          | "CA-300"    | :cabin         | -55         | 9
  battery         | "Backup battery"           | "CA-400"    | :cabin         | -15         | 40
}

pub data Alternative { part: Part, caveat: Text }

// What can be fitted in place of a part. This only goes one way: a long hose will do for a short
// one, but a short one won't do for a long one.
pub fn Part.alternative(self) -> Alternative? {
  (part, caveat) = match self {
    :servo_20 => (Part.servo_30, "Set its current limit to 20 A.")
    :rubber_belt => (Part.silicone_belt, "Tension it again after a day.")
    :glass_fuse => (Part.ceramic_fuse, "It fits the same holder.")
    :short_hose => (Part.long_hose, "Coil the slack loosely.")
    :viton_seal => (Part.silicone_seal, "Pump down for longer.")
    :board_c => (Part.board_b, "Load the older firmware.")
    :supply_600 => (Part.supply_1000, "It takes two rack slots.")
    :thermostat => (Part.dial_thermostat, "It has no remote readout.")
    else => return none
  }

  Alternative { part, caveat }
}

// How long the part takes to warm up indoors, after being kept at this place.
pub fn Part.warm_minutes(self, from: Place) -> Int {
  claim (result == 0) == (from == :indoors)
  claim result >= 0

  // It's the first whole minute at which the part is warm enough to unseal.
  claim if from != :indoors {
    10 * (result - 1) < (service_celsius - from.low()) * @inertia <= 10 * result
  }

  (max(0, service_celsius - from.low()) * @inertia).ceil_div(10)
}

// Whether this place would take a copy below its rating for the first time, if `coldest` is the
// coldest that it has been so far.
pub fn Part.would_be_harmed_at(self, place: Place, coldest: Int) -> Bool {
  place.low() < @rating <= coldest
}
