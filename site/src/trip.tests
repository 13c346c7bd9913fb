import ./berm { Depth, Place, Stack }

fn fuse(
  serial: Int,
  place: Place,
  box: Size = 1,
  days_unseen: Int = 0,
  warm_minutes: Int = 8,
) -> Spare {
  Spare { serial, part: :glass_fuse, box, place, coldest: -70, days_unseen, warm_minutes }
}

fn drifts_of(depths: [(Stack, Depth)]) -> Drifts { Drifts { depths: Map.of(depths, it => it) } }

test "a buried crate is dug out and uncovered from the top down, and the stack is rebuilt" {
  wanted = fuse(1, :crate(:b2), days_unseen: 100)
  trip = Trip([wanted], drifts_of([(:a, 300), (:b, 250)]))
  expect trip.steps == [
    :walk_out(:a), :walk_out(:b),
    :lift(:b4), :dig(:b3, 10), :lift(:b3), :dig(:b2, 80),
    :open(:b2), :unpack(:b2, 1), :collect(:b2, wanted),
    :put_back(:b3), :put_back(:b4),
    :walk_back(:b), :walk_back(:a),
  ]

  // That's 8 to walk, 12 to dig, 10 to unstack and restack, and 9 to open and search.
  expect trip.outside_minutes == 39
  expect trip.ready_minutes() == 39 + 7  // A fuse takes 7 minutes to warm from B2's cold.
}

test "a second copy adds only the work that isn't shared" {
  drifts = drifts_of([(:b, 250)])
  first = fuse(1, :crate(:b2))
  expect Trip([first], drifts).outside_minutes == 37
  for (second, extra) in [
    (fuse(2, :crate(:b2)), 1),          // It's in the same box.
    (fuse(2, :crate(:b2), box: 2), 3),  // It's in the same crate.
    (fuse(2, :crate(:b3), box: 2), 7),  // Its crate is in the way anyhow.
    (fuse(2, :crate(:a3), box: 2), 7),  // She walks past it.
    (fuse(2, :crate(:c2), box: 2), 9),  // It's one leg further.
    (fuse(2, :indoors), 0),
  ] {
    expect Trip([first, second], drifts).outside_minutes == 37 + extra
  }

  expect Trip([first, fuse(2, :crate(:b2))], drifts).minutes_saved(drifts) == 36
}

test "a copy that's indoors warms while she's out" {
  outdoors = fuse(1, :crate(:a3))
  expect Trip([outdoors, fuse(2, :indoors, warm_minutes: 15)], Drifts {}).ready_minutes() == 13 + 8
  expect Trip([outdoors, fuse(2, :indoors, warm_minutes: 90)], Drifts {}).ready_minutes() == 90
  expect Trip([], Drifts {}).ready_minutes() == 0
}

// This acts the trip out, and so doesn't depend on how the claims are worded.
test "every trip can really be carried out" (homes: List<Crate>, depths: List<(Stack, Depth)>) {
  drifts = drifts_of(depths)
  spares = List.filled_by(homes.size, i => fuse(i, :crate(homes[i]), box: i % 3))
  var position = -1, off = List<Crate>(), opened = List<Crate>(), bag = List<Int>()
  var snow = Map.of(Stack.all, stack => (stack, Int(drifts.at(stack))))

  for step in Trip(spares, drifts).steps {
    if step is :open(crate) | :lift(crate) | :collect(crate, _) {
      expect position == Int(crate.stack) and not off.has(crate)
      expect Crate.all.all(other => off.has(other) or not other.is_on_top_of(crate))
      expect snow[crate.stack] <= crate.lid_height_cm()
    }

    match step {
      :walk_out(_) => position += 1
      :walk_back(_) => position -= 1
      :dig(crate, centimeters) => snow[crate.stack] -= centimeters
      :shovel(_, _) => panic("only a digging trip shovels")
      :open(crate) => opened.push(crate)
      :unpack(crate, _) => expect opened.has(crate)
      :collect(_, spare) => bag.push(spare.serial)
      :lift(crate) => off.push(crate)
      :put_back(crate) => expect off.pop() == crate and position == Int(crate.stack)
    }
  }

  expect position == -1 and off.is_empty()
  expect bag.sorted() == spares.map(spare => spare.serial)
}

test "a digging trip walks out, digs past any lid at the usual rate, and walks back" {
  digging = Digging { stack: :b, down_to: 222 }
  trip = Trip.to_dig(digging, drifts_of([(:b, 350)])) else panic("there's snow to dig")
  expect trip.steps
    == [:walk_out(:a), :walk_out(:b), :shovel(digging, 128), :walk_back(:b), :walk_back(:a)]
  expect trip.outside_minutes == 8 + 16
  expect [223, 222, 100].map(
    depth => Trip.to_dig(digging, drifts_of([(:b, depth)]))?.outside_minutes
  ) == [9, none, none]
}
