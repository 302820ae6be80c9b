import ./fixtures { mild, track }
import ./pack { Food }

const couscous = Food { name: "couscous", grams: 800, kcal: 1000, carb_percent: 80, portions: 2 }

// This runner and their load weigh 80 kg.
fn loaded() -> Runner {
  var runner = Runner(BodyRates {}, Pack(6400, [couscous]))
  _ = runner.fill_bottles(2000, none)
  runner
}

test "food and drink help only as they leave the stomach" {
  var runner = loaded()
  for _ in 0..90 { runner.pass_time(800 * micro, mild, 60_000) }
  tired = runner.condition()
  cost = runner.cost_of(track(1000))

  runner.drink(500 * micro)
  expect runner.eat("couscous") == :eaten
  expect runner.condition() == Condition { ..tired, stomach_ml: 1300 }
  expect runner.cost_of(track(1000)) == cost

  for _ in 0..30 { runner.pass_time(0, mild, 60_000) }
  expect runner.condition().water_deficit_ml < tired.water_deficit_ml
  expect runner.condition().glycogen_kcal > tired.glycogen_kcal
}

test "a runner absorbs food and drink more slowly the harder they work" {
  (work, water, energy) =
    each((0, 20_000_000, 6_000_000), (450, 16_500_000, 4_950_000), (900, 6_000_000, 1_800_000))
  var runner = loaded()
  runner.drink(500 * micro)
  expect runner.eat("couscous") == :eaten
  runner.pass_time(work * micro, mild, 60_000)
  expect runner.body.water_absorbed == water and runner.body.energy_absorbed == energy
}

test "a portion that doesn't fit stays in the pack, and a drink stays in the bottles" {
  var runner = loaded()
  expect runner.eat("couscous") == :eaten
  expect runner.eat("couscous") == :no_room
  expect runner.eat("figs") == :none_left
  runner.drink(2000 * micro)
  expect runner.pack.supplies[0].left() == 1 and runner.bottles.water == 1300 * micro
}

test "weight, soft ground and climbing each add to the cost" {
  expect Runner(BodyRates {}, Pack(0, [])).cost_of(track(1000)) == 66_500
  expect loaded().cost_of(track(1000)) == 76_000
  expect loaded().cost_of(Segment { ..track(1000), ground_cost_percent: 150 }) == 114_000
  expect loaded().cost_of(Segment { ..track(500), climb_mm: 50_000 }) == 76_000 + 72_000
}
