test "a part warms for longer the colder its crate is" {
  expect Part.servo_20.warm_minutes(:crate(:a3)) == 160  // 80 degrees, at 20 minutes for each 10.
  expect Part.servo_20.warm_minutes(:crate(:a1)) == 60
  expect Part.servo_20.warm_minutes(:indoors) == 0
}

test "a part of a minute's warming is rounded up" {
  expect Part.glass_fuse.warm_minutes(:crate(:b2)) == 7  // 65 degrees take 6.5 minutes.
}

test "parts are found by words in any order and case, or by number" {
  expect search("HOSE  helium") == [:short_hose, :long_hose]
  expect search("dr-21") == [:encoder]
  expect search("cabin therm") == [:thermostat, :dial_thermostat]
  expect search("penguin").is_empty()
  expect search(" ").size == Part.all.size
}

test "every part comes first for its own name or number, however that's typed" {
  part = each(Part.all)
  plain = part.label.lower_ascii().replace(",", "")
  backward = plain.split(' ').list().reversed().join(" ")
  for typed in [Text(part.label), Text(part.number), plain, backward] {
    expect search(typed).first() == part
  }
}

test "an alternative only goes one way" (part: Part) {
  if part.alternative() is some(other) { expect other.part.alternative() is none }
}
