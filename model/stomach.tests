const bar = Food { name: "bar", grams: 60, kcal: 240, carb_percent: 75, portions: 1 }

fn after_a_snack() -> Stomach {
  var stomach = Stomach()
  stomach.swallow(Nutrients.in_portion(bar))
  stomach.swallow(Nutrients { water: 500 * micro })
  stomach
}

test "a minute's rest releases a minute of the resting rates" {
  var stomach = after_a_snack()
  expect stomach.release(BodyRates {}, 0, 60_000)
    == Nutrients { water: 20_000_000, solids: 1_500_000, carbs: 4_500_000, fat: 1_500_000 }
}

test "a minute flat out releases less" {
  var stomach = after_a_snack()
  expect stomach.release(BodyRates {}, 1000, 60_000)
    == Nutrients { water: 6_000_000, solids: 450_000, carbs: 1_350_000, fat: 450_000 }
}

test gut_rate {
  1000, 20, 0    => 1_000_000_000
  1000, 20, 500  => 800_000_000
  1000, 20, 1000 => 200_000_000
}

test "the stomach empties completely in the end" (effort: Effort) {
  var stomach = after_a_snack()
  for _ in 0..180 { _ = stomach.release(BodyRates {}, effort, 60_000) }
  expect stomach.contents == Nutrients {}
}

test "food with no energy doesn't stay for ever" {
  var stomach = Stomach()
  stomach.swallow(Nutrients.in_portion(Food { ..bar, kcal: 0 }))
  expect stomach.release(BodyRates {}, 0, 1).solids == 60 * micro
}
