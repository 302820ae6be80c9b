const round_rates = BodyRates { resting_kcal_per_hour: 60, max_work_kcal_per_hour: 1080 }

fn after(minutes: Int, work_kcal: Int) -> Body {
  var body = Body(round_rates)
  for _ in 0..minutes { body.exert(round_rates, work_kcal * milli, 60_000) }
  body
}

test "harder work takes a larger share from glycogen" {
  (work, burned, from_glycogen) = each((0, 60, 12), (540, 600, 240), (1080, 1140, 1140))
  body = after(60, work)
  expect body.burned == burned * milli
  expect body.glycogen == (2000 - from_glycogen) * milli
}

test "fat pays once glycogen is gone" {
  body = after(120, 1080)
  expect body.glycogen == 0 and body.burned == 2280 * milli
}

test "only carbohydrate refills glycogen, and only until it's full" {
  var body = after(60, 540)
  body.absorb(round_rates, Nutrients { carbs: 40_000, fat: 500_000 })
  expect body.glycogen == 1800 * milli
  body.absorb(round_rates, Nutrients { carbs: 900_000 })
  expect body.glycogen == 2000 * milli and body.energy_absorbed == 1440 * milli
}
