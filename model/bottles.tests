test "a filling stops at what's offered, or at what's wanted" {
  var bottles = Bottles()
  expect bottles.fill(1500, 2000) == Filling { taken_ml: 1500 }
  expect bottles.fill(1500, 2000) == Filling { taken_ml: 500 }
  expect bottles.fill(1500, none) == Filling { taken_ml: 1500 }
  expect bottles.water == 3500 * micro
}

test "water beyond what's wanted is poured away" {
  var bottles = Bottles()
  _ = bottles.fill(1500, none)
  expect bottles.fill(1500, 600) == Filling { poured_away: 900 * micro }
  expect bottles.water == 600 * micro and bottles.poured_away == 900 * micro
}

test "bottles give only what they hold" {
  var bottles = Bottles()
  expect bottles.draw(1) == 0
  _ = bottles.fill(1500, 100)
  expect bottles.draw(70 * micro) == 70 * micro
  expect bottles.draw(70 * micro) == 30 * micro
}

test "a filling after an odd sip reaches exactly what's wanted, and spills the rest" {
  var bottles = Bottles()
  _ = bottles.fill(1500, 1000)
  _ = bottles.draw(2_500_000)
  expect bottles.fill(1500, 1000) == Filling { taken_ml: 3, spilled: 500_000 }
  expect bottles.water == 1000 * micro and bottles.spilled == 500_000 and bottles.poured_away == 0
}
