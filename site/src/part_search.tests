test "parts are found by words in any order and case, or by number" {
  expect search("HOSE  helium") == [:short_hose, :long_hose]
  expect search("dr-21") == [:encoder]
  expect search("cabin therm") == [:thermostat, :dial_thermostat]
  expect search("penguin").is_empty()
  expect search(" ").size == Part.all.size
}

test "every part comes first for its own name or number, however that's typed" {
  part = each(Part.all)
  plain = part.label.lower_ascii().replace(",", "")
  backward = plain.split(' ').list().reversed().join(" ")
  for typed in [Text(part.label), Text(part.number), plain, backward] {
    expect search(typed).first() == part
  }
}

test "a search that finds nothing tries again without spaces, hyphens or plurals" {
  expect search("dr120") == [:servo_20]
  expect search("fuses") == [:glass_fuse, :ceramic_fuse]
  expect search("oring") == [:viton_seal, :silicone_seal]
  expect search("batteries") == [:battery]
  expect search("20A") == [:servo_20, :glass_fuse, :ceramic_fuse]
  expect search("O-rings silicone") == [:silicone_seal]
  expect search("cabin fans") == [:fan]
  expect search("readout boards, rev B") == [:board_b, :board_c]
  for typed in ["zebras", "--", "fuses zebras", "fusess", "encoderdr210"] {
    expect search(typed).is_empty()
  }
}

test "every part is the only one found for its name or number, run together" {
  part = each(Part.all)
  for name in [part.label, part.number] {
    expect search(name.replace(",", "").replace(" ", "").replace("-", "")) == [part]
  }
}

test "whenever some part has the typed words as they are, no other is found" (
  pieces: [(Part, u8, u8, Bool); 2],
) {
  texts = Part.all.map(part => "{part.label} {part.number} {part.system.label}".lower_ascii())
  words = pieces.map(((part, choice, size, is_plural)) => {
    own = texts[Int(part)].replace(",", "").words().list().map(word => Text(word))
    stem = own[Int(choice) % own.size].first_bytes(size % 6 + 1)
    if is_plural { "{stem}s" } else { Text(stem) }
  })

  for typed in [words[..1], words[..]] {
    exact = Part.all.filter(part => typed.all(word => texts[Int(part)].contains(word)))
    if not exact.is_empty() { expect Set.of(search(typed.join(" "))) == Set.of(exact) }
  }
}

fn plain_words(part: Part) -> List<Text> {
  text = "{part.label} {part.number} {part.system.label}".lower_ascii()
  text.replace(",", " ").replace("-", " ").words().list().map(word => Text(word))
}

test "the parts that have any one or two words as whole words come before the rest, plural or not" {
  own = plain_words(each(Part.all))
  for typed in own + own.flat_map(first => own.map(last => "{first} {last}")) {
    whole = Part.all.filter(part => typed.words().list().all(word => plain_words(part).has(word)))
    expect (typed, search(typed)[..whole.size]) == (typed, whole)

    // A plural is dropped only if no part has the words as they are.
    plural = "{typed}s"
    is_dropped = not Part.all.any(
      part => plural.words().list().all(word => plain_words(part).join(" ").contains(word))
    )
    if is_dropped {
      expect (plural, search(plural)[..whole.size]) == (plural, whole)
    }
  }
}

test "each side of a typed hyphen is a word too" {
  expect search(each("readout-b", "readout-Bs")) == [:board_b, :board_c]
}
