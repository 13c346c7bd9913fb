import ./stock { opening_records }

fn summary(need: Need) -> List<Text> {
  records = opening_records()
  rank_copies(need, records.spares(), records.drifts).map(row => {
    home = if row.spare.place is :crate(crate) { crate.label() } else { "indoors" }
    "{home} {row.trip.outside_minutes}+{row.spare.warm_minutes} {row.spare.verdict().name}"
  })
}

test "warming counts toward the rank, and the handiest copy is last if it was stored too cold" {
  expect summary(Need { part: :servo_20 }) == [
    "C2 17+60 dependable",    // That's 10 to walk, and 7 to open and search.
    "B2 30+156 dependable",   // That's 8 to walk, 5 to dig, 10 to unstack, and 7.
    "E1 37+156 unconfirmed",  // That's 16 to walk, 3 to dig, 6 to unstack, and 12.
    "F2 50+156 dependable",   // That's 20 to walk, 7 + 10 to dig, 4 to unstack, and 9.
    "A3 13+160 too_cold",
  ]
}

test "an alternative that's turned down isn't ranked" {
  expect summary(Need { part: :servo_20, takes_alternative: false })
    == ["C2 17+60 dependable", "A3 13+160 too_cold"]
}

test "a copy that's warm and indoors still ranks last if it once froze" {
  expect summary(Need { part: :gps_clock }).last() == "indoors 0+0 too_cold"
}
