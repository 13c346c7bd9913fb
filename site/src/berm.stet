// The berm: the line of stacked crates that runs out from the station's door.

pub const crate_height_cm = 80
pub const deepest_drift_cm = 350
pub const indoor_celsius = 18

// The stacks, nearest first. `leg_minutes` is the walk from the one before, or from the door.
pub table Stack | letter: Str | leg_minutes: Int {
  a             | "A"         | 3
  b             | "B"         | 1
  c             | "C"         | 1
  d             | "D"         | 2
  e             | "E"         | 1
  f             | "F"         | 2
  g             | "G"         | 2
}

// `low` is the coldest that it gets inside such a crate, in °C.
pub table Lining | label: Str       | low: Int {
  bare           | "Bare plywood"   | -70
  insulated      | "Insulated"      | -55
  heated         | "Trickle-heated" | -20
}

// Level 0 stands on the ground. Putting a crate back takes as long as lifting it off.
pub table Crate | stack: Stack | level: Int | lining: Lining | lift_minutes: Int {
  a1            | :a           | 0          | :heated        | 5
  a2            | :a           | 1          | :bare          | 3
  a3            | :a           | 2          | :bare          | 2
  b1            | :b           | 0          | :bare          | 6
  b2            | :b           | 1          | :insulated     | 4
  b3            | :b           | 2          | :bare          | 3
  b4            | :b           | 3          | :bare          | 2
  c1            | :c           | 0          | :insulated     | 5
  c2            | :c           | 1          | :heated        | 4
  d1            | :d           | 0          | :bare          | 6
  d2            | :d           | 1          | :insulated     | 3
  d3            | :d           | 2          | :bare          | 2
  e1            | :e           | 0          | :insulated     | 5
  e2            | :e           | 1          | :bare          | 3
  f1            | :f           | 0          | :bare          | 6
  f2            | :f           | 1          | :insulated     | 4
  f3            | :f           | 2          | :insulated     | 2
  g1            | :g           | 0          | :heated        | 5
  g2            | :g           | 1          | :bare          | 3
}

// No two crates are in the same spot, and none floats.
claim every one: Crate, other: Crate {
  one == other or one.stack != other.stack or one.level != other.level
}

claim every upper: Crate {
  upper.level == 0 or any lower: Crate {
    lower.stack == upper.stack and lower.level == upper.level - 1
  }
}

// What's stenciled on the crate, such as "B2".
pub fn Crate.label(self) -> Text { "{@stack.letter}{@level + 1}" }

pub fn Crate.is_on_top_of(self, other: Crate) -> Bool {
  @stack == other.stack and @level > other.level
}

pub fn Crate.lid_height_cm(self) -> Int { (@level + 1) * crate_height_cm }

pub type Place = indoors | crate(Crate)

// The coldest that it gets here, in °C.
pub fn Place.low(self) -> Int {
  match self {
    :indoors => indoor_celsius
    :crate(crate) => crate.lining.low
  }
}

pub type Depth = Int where 0 <= it <= deepest_drift_cm, "must be from 0 to 350"

// How high the snow stands against each stack, in centimeters.
pub data Drifts { depths: Map<Stack, Depth> = Map() }

pub fn Drifts.at(self, stack: Stack) -> Depth { @depths.get(stack) else 0 }

// The snow to dig out between this crate's lid and the lid above it. For the top crate, that's all
// the snow that covers it.
pub fn Drifts.layer_over(self, crate: Crate) -> Int {
  claim result >= 0

  over_lid = max(0, @at(crate.stack) - crate.lid_height_cm())
  is_top = not Crate.all.any(other => other.is_on_top_of(crate))
  if is_top { over_lid } else { min(over_lid, crate_height_cm) }
}

// The layers that are dug to reach a crate add up to just the snow that stands above its lid.
pub proof fn layers_add_up(drifts: Drifts, home: Crate) {
  claim Crate.all.sum(crate => {
    if crate.stack == home.stack and crate.level >= home.level {
      drifts.layer_over(crate)
    } else {
      0
    }
  }) == max(0, drifts.at(home.stack) - 80 * (home.level + 1))
}

// Digs the crate's stack down to its lid, if the snow is higher than that.
pub fn Drifts.dig_to(edit self, crate: Crate) {
  lid = Depth.of(crate.lid_height_cm()) else return
  if lid < @at(crate.stack) { @depths[crate.stack] = lid }
}
