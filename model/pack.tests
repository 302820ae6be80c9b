const apricots = Food { name: "apricots", grams: 40, kcal: 120, carb_percent: 95, portions: 2 }

test "each portion lightens the pack, until none is left to find" {
  var pack = Pack(3000, [apricots])
  for grams in [3080, 3040] {
    expect pack.grams() == grams and pack.find("apricots") == 0
    pack.take_portion(0)
  }

  expect pack.grams() == 3000 and pack.eaten_kcal() == 240
  expect pack.find("apricots") is none
}

test "food that wasn't packed isn't found" {
  expect Pack(3000, [apricots]).find("figs") is none
  expect Pack(3000, [Food { ..apricots, portions: 0 }]).find("apricots") is none
}
