// The trip that she has headed out on: the copies that it's for and which of them she found, or
// else the depth that she's digging down to.
import json { Json }
import ./berm { Drifts }
import ./plan { Pick, Plan }
import ./trip { Trip }
import ./work { Digging }

pub data Sought { pick: Pick, is_found: Bool }

// It has no steps or times of its own, since those follow the records.
pub type Card { pub readonly copies: List<Sought>, pub readonly digging: Digging? = none }
  claim @copies.size > 0 or @digging is not none
  claim @copies.size == 0 or @digging is none
  claim every sought in @copies { sought.pick.spare.place != :indoors }
  // allow(slow-guard): A trip fetches at most ten copies.
  claim every later in 0..@copies.size {
    every earlier in 0..later {
      @copies[earlier].pick.spare.serial != @copies[later].pick.spare.serial
    }
  }

pub Card is Json

// Every copy begins ticked. Those that are indoors already aren't on the card.
pub fn Card.new(plan: Plan) -> Card {
  require plan.picks.any(pick => pick.spare.place != :indoors)
  require plan.picks.all(
    pick => plan.picks.count(other => other.spare.serial == pick.spare.serial) == 1
  )
  claim result.copies.map(sought => sought.pick.spare) == plan.trip.fetched()
  claim every sought in result.copies { sought.is_found and plan.picks.has(sought.pick) }
  claim result.digging is none

  outdoors = plan.picks.filter(pick => pick.spare.place != :indoors)
  prove plan.picks.all_distinct(pick => pick.spare.serial)
  prove outdoors.all_distinct(pick => pick.spare.serial)
  Card { copies: outdoors.map(pick => Sought { pick, is_found: true }) }
}

pub fn Card.to_dig(digging: Digging) -> Card { Card { copies: [], digging } }

pub fn Card.tick(edit self, serial: Int, is_found: Bool) {
  claim @copies.size == old @copies.size and @digging == old @digging
  claim every i, was in old @copies {
    @copies[i] == if was.pick.spare.serial == serial { Sought { ..was, is_found } } else { was }
  }

  @copies = @copies.map(sought => {
    if sought.pick.spare.serial == serial { Sought { ..sought, is_found } } else { sought }
  })
}

// The trip for its copies, as they were when she headed out.
pub fn Card.trip(self, drifts: Drifts) -> Trip {
  claim result.spares == @copies.map(sought => sought.pick.spare)

  Trip(@copies.map(sought => sought.pick.spare), drifts)
}

pub fn Card.not_found(self) -> List<Int> {
  claim every serial: Int {
    result.has(serial)
      == any sought in @copies { sought.pick.spare.serial == serial and not sought.is_found }
  }

  @copies.filter(sought => not sought.is_found).map(sought => sought.pick.spare.serial)
}
