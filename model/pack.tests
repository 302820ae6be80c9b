const dates = Food { name: "dates", grams: 40, kcal: 120, carb_percent: 95, portions: 2 }

test "each portion lightens the pack, until none is left to find" {
  var pack = Pack(3000, [dates])
  for grams in [3080, 3040] {
    expect pack.grams() == grams and pack.find("dates") == 0
    pack.take_portion(0)
  }

  expect pack.grams() == 3000 and pack.eaten_kcal() == 240
  expect pack.find("dates") is none
}

test "food that wasn't packed isn't found" {
  expect Pack(3000, [dates]).find("figs") is none
  expect Pack(3000, [Food { ..dates, portions: 0 }]).find("dates") is none
}
