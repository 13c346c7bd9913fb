// The list of things that a repair needs.
import json { Json }
import ./parts { Part }

// The planner weighs every way to fill the list, which takes too long if it's much longer.
pub const max_pieces = 10

pub type Quantity = Int where 1 <= it <= max_pieces

pub data Need { key part: Part, quantity: Quantity = 1, takes_alternative: Bool = true }

pub fn Need.accepts(self, part: Part) -> Bool {
  part == @part or (@takes_alternative and @part.alternative()?.part == part)
}

pub data ListIsFull {}

pub type Repair { pub readonly needs: List<Need> = [] }
  // No part is listed twice.
  // allow(slow-guard): The list has at most ten needs.
  claim every later in 0..@needs.size {
    every earlier in 0..later { @needs[earlier].part != @needs[later].part }
  }
  claim @needs.sum(need => need.quantity) <= max_pieces

pub Repair is Json

pub fn Repair.empty() -> Repair { Repair {} }

pub fn Repair.pieces(self) -> Int { @needs.sum(need => need.quantity) }

pub fn Repair.is_full(self) -> Bool { @pieces() >= max_pieces }

pub fn Repair.add_one(edit self, part: Part) {
  claim fails == (old self).is_full()
  claim if fails { identical(self, old self) } else { @pieces() == old @pieces() + 1 }

  if @is_full() { fail ListIsFull {} }
  match @needs.find_where(need => need.part == part) {
    some(at) => @needs[at].quantity += 1
    none => @needs.push(Need { part })
  }
}

// Taking away the last piece removes the need.
pub fn Repair.remove_one(edit self, part: Part) {
  at = @needs.find_where(need => need.part == part) else return
  if @needs[at].quantity > 1 { @needs[at].quantity -= 1 } else { _ = @needs.remove(at) }
}

pub fn Repair.allow_alternative(edit self, part: Part, is_allowed: Bool) {
  at = @needs.find_where(need => need.part == part) else return
  @needs[at].takes_alternative = is_allowed
}

// Things that go wrong, for trying the page without knowing the catalog.
pub table Fault  | label: Str {
  drive_stalls   | "Drive stalls"
  cryostat_warms | "Cryostat warms"
  timing_lost    | "Timing lost"
  cabin_freezes  | "Cabin freezes"
}

pub fn Fault.repair(self) -> Repair {
  parts: List<Part> = match self {
    :drive_stalls => [:servo_20, :encoder, :rubber_belt, :glass_fuse, :glass_fuse]
    :cryostat_warms => [:valve_motor, :short_hose, :viton_seal, :adsorber]
    :timing_lost => [:gps_clock, :board_c, :transceiver, :patch_cable]
    :cabin_freezes => [:thermostat, :heater_tape, :fan, :battery]
  }

  var repair = Repair {}
  for part in parts {
    repair.add_one(part) catch _ { panic("a fault needs too many pieces") }
  }

  repair
}
