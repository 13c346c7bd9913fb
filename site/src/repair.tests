test "an alternative is accepted only while it's allowed, and only one way" {
  expect Need { part: :short_hose }.accepts(:long_hose)
  expect not Need { part: :short_hose, takes_alternative: false }.accepts(:long_hose)
  expect Need { part: :short_hose, takes_alternative: false }.accepts(:short_hose)
  expect not Need { part: :long_hose }.accepts(:short_hose)
}

test "asking for a part again raises its quantity, and removing its last piece drops it" {
  var repair = Repair.empty()
  for part in [Part.fan, :grease, :fan] { repair.add_one(part) }
  expect repair.needs == [Need { part: :fan, quantity: 2 }, Need { part: :grease }]
  for part in [Part.fan, :grease, :grease] { repair.remove_one(part) }
  expect repair.needs == [Need { part: :fan }]
}

test "a list holds ten pieces" {
  var repair = Fault.drive_stalls.repair()
  for _ in 0..5 { repair.add_one(:fan) }
  expect repair.add_one(:grease) fails ListIsFull {}
}
