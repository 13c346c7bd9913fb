fn drift_at(stack: Stack, depth: Depth) -> Drifts {
  var drifts = Drifts {}
  drifts.depths[stack] = depth
  drifts
}

expect Crate.b2.label() == "B2"
expect Crate.b4.is_on_top_of(:b1) and not Crate.b1.is_on_top_of(:b4)
expect not Crate.b4.is_on_top_of(:a1) and not Crate.b2.is_on_top_of(:b2)

test "a drift is dug out a layer at a time" {
  drifts = drift_at(:b, 190)
  expect [Crate.b4, :b3, :b2, :b1].map(crate => drifts.layer_over(crate)) == [0, 0, 30, 80]
  expect drift_at(:c, 350).layer_over(:c2) == 190
}

test "the layers over a crate add up to the snow above its lid" (crate: Crate, depth: Depth) {
  drifts = drift_at(crate.stack, depth)
  layers = Crate.all.filter(other => other == crate or other.is_on_top_of(crate))
  expect layers.sum(layer => drifts.layer_over(layer)) == max(0, depth - 80 * (crate.level + 1))
}

test "digging lowers a drift to the lid, and never raises it" {
  var drifts = drift_at(:b, 190)
  drifts.dig_to(:b4)
  expect drifts.at(:b) == 190
  drifts.dig_to(:b2)
  expect drifts.at(:b) == 160
}
