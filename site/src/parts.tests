test "a part warms for longer the colder its crate is" {
  expect Part.servo_20.warm_minutes(:crate(:a3)) == 160  // 80 degrees, at 20 minutes for each 10.
  expect Part.servo_20.warm_minutes(:crate(:a1)) == 60
  expect Part.servo_20.warm_minutes(:indoors) == 0
}

test "a part of a minute's warming is rounded up" {
  expect Part.glass_fuse.warm_minutes(:crate(:b2)) == 7  // 65 degrees take 6.5 minutes.
}

test "an alternative only goes one way" (part: Part) {
  if part.alternative() is some(other) { expect other.part.alternative() is none }
}
