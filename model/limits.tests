const fresh = Condition {
  core_rise_millidegrees: 0,
  water_deficit_ml: 0,
  glycogen_kcal: 2000,
  stomach_ml: 0,
}

// At this cost, full effort is 10 km/h.
fn pace(condition: Condition, planned: MetresPerHour) -> (Int, Limit?) {
  chosen = choose_pace(BodyRates {}, condition, 90_000, planned)
  (chosen.speed, chosen.limit)
}

test "a fresh runner is held back only by full effort" {
  expect pace(fresh, 10_000) == (10_000, none)
  expect pace(fresh, 10_001) == (10_000, some(:effort))
}

test "each strain slows the runner under its own name" {
  expect pace(Condition { ..fresh, core_rise_millidegrees: 2100 }, 9000) == (5000, some(:heat))
  expect pace(Condition { ..fresh, water_deficit_ml: 3700 }, 9000) == (5000, some(:water))
  expect pace(Condition { ..fresh, stomach_ml: 1000 }, 9000) == (5000, some(:stomach))
  expect pace(Condition { ..fresh, stomach_ml: 1500 }, 9000) == (0, some(:stomach))
  expect pace(Condition { ..fresh, glycogen_kcal: 300 }, 9000) == (7000, some(:fuel))
  expect pace(Condition { ..fresh, glycogen_kcal: 0 }, 9000) == (4000, some(:fuel))
}

test "a strain doesn't slow a runner who's already going gently" {
  expect pace(Condition { ..fresh, water_deficit_ml: 3700 }, 5000) == (5000, none)
}

test "of two strains the tighter is named, and in a tie the first" {
  hot = Condition { ..fresh, core_rise_millidegrees: 2100 }
  expect pace(Condition { ..hot, stomach_ml: 1100 }, 9000) == (4000, some(:stomach))
  expect pace(Condition { ..hot, stomach_ml: 1000 }, 9000) == (5000, some(:heat))
}

test "only heat and water end a race" {
  rates = BodyRates {}
  nearly = Condition {
    core_rise_millidegrees: 2999,
    water_deficit_ml: 5999,
    glycogen_kcal: 0,
    stomach_ml: 1500,
  }

  expect stopping_limit(rates, nearly) is none
  expect stopping_limit(rates, Condition { ..nearly, core_rise_millidegrees: 3000 }) == :heat
  expect stopping_limit(rates, Condition { ..nearly, water_deficit_ml: 6000 }) == :water
}

test "an effort buys the fastest whole speed within it, from 1 up to the top speed" {
  expect speed_at_effort(BodyRates {}, 50, 90_000, 9000) == 5000
  expect speed_at_effort(BodyRates {}, 50, 90_001, 9000) == 4999
  expect speed_at_effort(BodyRates {}, 100, 90_000, 9000) == 9000
  expect speed_at_effort(BodyRates {}, 1, 9_000_001, 9000) == 1
}
