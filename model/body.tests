import ./fixtures { mild, noon }

const round_rates = BodyRates { resting_kcal_per_hour: 60, max_work_kcal_per_hour: 1080 }

fn after(minutes: Int, work_kcal: Int, weather: Weather = mild) -> Body {
  var body = Body(round_rates)
  for _ in 0..minutes { body.exert(round_rates, work_kcal * micro, weather, 60_000) }
  body
}

test "harder work takes a larger share from glycogen" {
  (work, burned, from_glycogen) = each((0, 60, 12), (540, 600, 240), (1080, 1140, 1140))
  body = after(60, work)
  expect body.burned == burned * micro
  expect body.glycogen == (2000 - from_glycogen) * micro
}

test "fat pays once glycogen is gone" {
  body = after(120, 1080)
  expect body.glycogen == 0 and body.burned == 2280 * micro
}

test "only carbohydrate refills glycogen, and only until it's full" {
  var body = after(60, 540)
  body.absorb(round_rates, Nutrients { carbs: 40 * micro, fat: 500 * micro })
  expect body.glycogen == 1800 * micro
  body.absorb(round_rates, Nutrients { carbs: 900 * micro })
  expect body.glycogen == 2000 * micro and body.energy_absorbed == 1440 * micro
}

test "resting in mild air costs no sweat" {
  body = after(60, 0)
  expect body.stored_heat == 0 and body.water_deficit == 60 * 833_333
}

test "sweat holds the temperature steady at an easy effort, but not flat out at noon" {
  // Sweat goes by whole thousandths of a degree, so the temperature settles between two of them.
  for minutes in 120..=180 {
    expect after(minutes, 400, noon).core_rise(round_rates) is 1128 | 1129
  }

  expect after(30, 1080, noon).core_rise(round_rates) > 4000
}

test "the same work costs more water in the heat, and more again in damp heat" {
  damp = Weather { ..noon, humidity_percent: 50 }
  expect after(60, 300).water_deficit < after(60, 300, noon).water_deficit
  expect after(60, 300, noon).water_deficit < after(60, 300, damp).water_deficit
}

test "water can't be stored up ahead of need" {
  var body = Body(round_rates)
  body.absorb(round_rates, Nutrients { water: 900 * micro })
  body.exert(round_rates, 0, mild, 60_000)
  expect body.water_deficit == 833_333
}
