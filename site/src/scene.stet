// How things stand partway through a trip, for acting it out.
import ./berm { Crate, Drifts, Stack }
import ./trip { Trip }
import ./work { Step }

// `step` is the one that she's busy with, and `at` is her stack, or none at the door. A step's
// effect shows from its first minute.
pub data Scene {
  drifts: Drifts,
  step: Step? = none,
  at: Stack? = none,
  set_aside: List<Crate> = [],
  open: Crate? = none,
  collected: Int = 0,
}

// The scene during a minute of the trip, counting from 1. At minute 0 she hasn't set out.
pub fn scene_at(trip: Trip, drifts: Drifts, minute: Int) -> Scene {
  var scene = Scene { drifts }, elapsed = 0
  for step in trip.steps {
    if elapsed >= minute { break }
    scene.begin(step)
    elapsed += step.minutes()
  }

  scene
}

fn Scene.begin(edit self, step: Step) {
  @step = step
  @open = if step is :open(crate) | :unpack(crate, _) | :collect(crate, _) { crate } else { none }
  match step {
    :walk_out(stack) => @at = stack
    :walk_back(stack) => @at = Stack.all.get(Int(stack) - 1)
    :dig(crate, _) => @drifts.dig_to(crate)
    :shovel(digging, _) => @drifts.depths[digging.stack] = digging.down_to
    :lift(crate) => @set_aside.push(crate)
    :put_back(crate) => @set_aside.retain(other => other != crate)
    :collect(_, _) => @collected += 1
    :open(_) | :unpack(_, _) => {}
  }
}
