// The steps that it takes to fetch a copy from the berm, and how long each takes.
import ./berm { Crate, Depth, Drifts, Stack }
import ./spare { Spare }

pub const dug_cm_a_minute = 8
pub const open_minutes = 4  // This includes sealing the crate again.
pub const unpack_minutes = 2

// What a digging trip is for: bringing the snow at one stack down to this depth.
pub data Digging { stack: Stack, down_to: Depth }

// The steps are small, so that copies with work in common have whole steps in common. A walk is one
// leg of the way, which ends at its stack going out, and a dig is one layer of snow. Shoveling is
// all the work of a digging trip, which can stop between two lids.
pub type Step =
  | walk_out(Stack)
  | dig(Crate, centimeters: Int)
  | shovel(Digging, centimeters: Int)
  | open(Crate)
  | unpack(Crate, box: Size)
  | collect(Crate, Spare)
  | lift(Crate)
  | put_back(Crate)
  | walk_back(Stack)

pub fn Step.minutes(self) -> Int {
  match self {
    :walk_out(stack) | :walk_back(stack) => stack.leg_minutes
    :dig(_, centimeters) | :shovel(_, centimeters) => centimeters.ceil_div(dug_cm_a_minute)
    :open(_) => open_minutes
    :unpack(_, _) => unpack_minutes
    :collect(_, spare) => spare.sighting().search_minutes
    :lift(crate) | :put_back(crate) => crate.lift_minutes
  }
}

// Whether fetching this copy calls for this step.
pub spec fn is_needed(step: Step, spare: Spare, drifts: Drifts) -> Bool {
  :crate(home) = spare.place else return false
  match step {
    :walk_out(stack) | :walk_back(stack) => Int(stack) <= Int(home.stack)
    :dig(crate, centimeters) => crate.stack == home.stack
      and crate.level >= home.level
      and centimeters == drifts.layer_over(crate)
      and centimeters > 0
    :shovel(_, _) => false
    :open(crate) => crate == home
    :unpack(crate, box) => crate == home and box == spare.box
    :collect(crate, found) => crate == home and found == spare
    :lift(crate) | :put_back(crate) => crate.stack == home.stack and crate.level > home.level
  }
}

// The steps for one copy, in no particular order. One that's indoors needs none.
pub fn steps_to_fetch(spare: Spare, drifts: Drifts) -> List<Step> {
  claim every step: Step { result.has(step) == is_needed(step, spare, drifts) }

  :crate(home) = spare.place else return []
  in_crate: List<Step> = [:open(home), :unpack(home, spare.box), :collect(home, spare)]
  in_crate + walk_to(home.stack) + unstack_to(home) + dig_to(home, drifts)
}

// The minutes from the door to a stack, and back.
pub fn walk_minutes(stack: Stack) -> Int { walk_to(stack).sum(step => step.minutes()) }

pub fn walk_to(farthest: Stack) -> List<Step> {
  claim every step: Step {
    result.has(step)
      == (step is :walk_out(stack) | :walk_back(stack) and Int(stack) <= Int(farthest))
  }

  legs = Stack.all.filter(stack => Int(stack) <= Int(farthest))
  legs.map(stack => Step.walk_out(stack)) + legs.map(stack => Step.walk_back(stack))
}

fn unstack_to(home: Crate) -> List<Step> {
  claim every step: Step {
    result.has(step) == (step is :lift(crate) | :put_back(crate) and crate.is_on_top_of(home))
  }

  on_top = Crate.all.filter(crate => crate.is_on_top_of(home))
  on_top.map(crate => Step.lift(crate)) + on_top.map(crate => Step.put_back(crate))
}

fn dig_to(home: Crate, drifts: Drifts) -> List<Step> {
  claim every step: Step {
    result.has(step)
      == (step is :dig(crate, centimeters)
        and crate.stack == home.stack
        and crate.level >= home.level
        and centimeters == drifts.layer_over(crate)
        and centimeters > 0)
  }

  snowed_in = Crate.all.filter(
    crate => crate.stack == home.stack
      and crate.level >= home.level
      and drifts.layer_over(crate) > 0
  )
  snowed_in.map(crate => Step.dig(crate, drifts.layer_over(crate)))
}

// Sorting by this puts steps in the order that they're done. She goes out stack by stack, works
// down each from the top, builds it up again from the bottom, and at last walks home.
pub fn Step.turn(self) -> (Int, Int, Int, Int, Int) {
  (arriving, going_down, going_up) = (0, 1, 2)
  match self {
    :walk_out(stack) => (Int(stack), arriving, 0, 0, 0)
    :dig(crate, _) => (Int(crate.stack), going_down, -crate.level, 0, 0)
    :shovel(digging, _) => (Int(digging.stack), going_down, 0, 0, 0)
    :open(crate) => (Int(crate.stack), going_down, -crate.level, 1, 0)
    :unpack(crate, box) => (Int(crate.stack), going_down, -crate.level, 2, 2 * box)
    :collect(crate, spare) => (Int(crate.stack), going_down, -crate.level, 2, 2 * spare.box + 1)
    :lift(crate) => (Int(crate.stack), going_down, -crate.level, 3, 0)
    :put_back(crate) => (Int(crate.stack), going_up, crate.level, 0, 0)
    :walk_back(stack) => (Stack.all.size, -Int(stack), 0, 0, 0)
  }
}

// The kinds of work that the page adds up and colors.
pub table Effort | label: Str {
  walking        | "Walk"
  digging        | "Dig"
  unstacking     | "Unstack"
  searching      | "Search"
}

pub fn Step.effort(self) -> Effort {
  match self {
    :walk_out(_) | :walk_back(_) => :walking
    :dig(_, _) | :shovel(_, _) => :digging
    :lift(_) | :put_back(_) => :unstacking
    :open(_) | :unpack(_, _) | :collect(_, _) => :searching
  }
}
