import ./fixtures { sweets, mild }
import ./pack { Pack }
import ./rates { BodyRates }

test "a reading puts each amount in its own field" {
  // With no sweat, water is lost at just the resting rate, which is 4 ml a minute here.
  rates = BodyRates { max_sweat_ml_per_hour: 0, resting_ml_per_hour: 240 }
  var runner = Runner(rates, Pack(5000, [sweets]))
  _ = runner.fill_bottles(1000, none)
  for _ in 0..30 { runner.pass_time(0, mild, 60_000) }
  runner.drink(300 * micro)
  expect runner.eat("sweets") == :eaten

  // Flat out, a minute burns 16.25 kcal, absorbs 1.8 kcal and 6 ml, and gives 3 kcal to the air.
  runner.pass_time(900 * micro, mild, 60_000)
  expect Reading.of(runner) == Reading {
    condition: Condition {
      core_rise_millidegrees: 228,
      water_deficit_ml: 118,
      glycogen_kcal: 1978,
      stomach_ml: 343,
    },
    load_grams: 5000 + 100 + 700 + 343,
    water_ml: 700,
    water_taken_ml: 1000,
    water_drunk_ml: 300,
    water_absorbed_ml: 6,
    water_lost_ml: 124,
    eaten_kcal: 150,
    absorbed_kcal: 1,
    burned_kcal: 53,
  }
}
