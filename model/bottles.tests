const well = Checkpoint { name: "Well", ration_ml: 1500 }

test "a refill stops at the ration, or at what's wanted" {
  var bottles = Bottles()
  expect bottles.refill(well, 2000) == 1500
  expect bottles.refill(well, 2000) == 500
  expect bottles.refill(well, none) == 1500
  expect bottles.water == 3500 * micro
}

test "water beyond what's wanted is poured away" {
  var bottles = Bottles()
  _ = bottles.refill(well, none)
  expect bottles.refill(well, 600) == 0
  expect bottles.water == 600 * micro and bottles.poured_away == 900 * micro
}

test "bottles give only what they hold" {
  var bottles = Bottles()
  expect bottles.draw(1) == 0
  _ = bottles.refill(well, 100)
  expect bottles.draw(70 * micro) == 70 * micro
  expect bottles.draw(70 * micro) == 30 * micro
}

test "a top-up after an odd sip reaches exactly what's wanted" {
  var bottles = Bottles()
  _ = bottles.refill(well, 1000)
  _ = bottles.draw(2_500_000)
  expect bottles.refill(well, 1000) == 3 and bottles.water == 1000 * micro
}
