// Where things go in the picture of the berm, in its own units.
import ./berm { Crate, Drifts, Stack, crate_height_cm }

pub const picture_width = 1200
pub const picture_height = 340
pub const ground = 276
pub const door_x = 132
pub const crate_width = 62
pub const crate_height = 46

// Each drift is level for this far on either side of its stack.
const plateau = 40

pub fn stack_x(stack: Stack) -> Int { 240 + 120 * Int(stack) }

// Where she stands to work on a stack, or else at the door.
pub fn standing_x(at: Stack?) -> Int {
  if at is some(stack) { stack_x(stack) - 48 } else { door_x + 18 }
}

pub fn height_y(centimeters: Int) -> Int { ground - centimeters * crate_height / crate_height_cm }

// The middle of the crate's lid, while it's on its stack.
pub fn crate_spot(crate: Crate) -> (Int, Int) {
  (stack_x(crate.stack), height_y(crate.lid_height_cm()))
}

// Where the lid is after `earlier` other crates have been set down in front of the stack.
pub fn aside_spot(crate: Crate, earlier: Int) -> (Int, Int) {
  (stack_x(crate.stack) + 20 + (crate_width + 6) * earlier, ground + 10)
}

// The outline of the snow along the whole berm, as an SVG path.
pub fn snow_path(drifts: Drifts) -> Text {
  var x = door_x + 10, y = ground
  var path = "M{x} {y}"
  for stack in Stack.all {
    (left, top) = (stack_x(stack) - plateau, height_y(drifts.at(stack)))
    path += " {slope(x, y, left, top)} H{left + 2 * plateau}"
    (x, y) = (left + 2 * plateau, top)
  }

  "{path} {slope(x, y, x + 100, ground)} Z"
}

fn slope(from_x: Int, from_y: Int, to_x: Int, to_y: Int) -> Text {
  middle = (from_x + to_x) / 2
  "C{middle} {from_y} {middle} {to_y} {to_x} {to_y}"
}

test "a drift is drawn level with the lid that it just reaches" {
  var drifts = Drifts {}
  drifts.depths[:b] = 160
  expect crate_spot(:b2) == (360, 184)
  expect snow_path(drifts).contains(" 320 184 H400 ")
}
