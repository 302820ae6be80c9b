// Worked cases on a firm, level track, in weather that never changes.

import ./helpers { ended_at, level_stage, run_race, run_stage, to_thirst }
import ../model/fixtures { air, dates, small_loaf }
import ../model/heat { SunWatts, Weather }
import ../model/pack { Food }
import ../model/plan { StagePlan }
import ../model/rates { BodyRates, Tolerance }
import ../model/report { StageReport }
import ../model/units { Millilitres, Minutes, Percent }

fn three_legs_in(weather: Weather) -> StageReport {
  run_stage(level_stage(3, 10_000, weather), to_thirst(3))
}

test "cool air costs less water than hot air, however misty it is" {
  (weather, lost_ml) = each(
    (air(40, 15), 5250),
    (air(20, 47), 3193),
    (air(10, 90), 2170),
    (air(0, 100), 1123),
    (air(15, 100), 2817),
  )
  day = three_legs_in(weather)
  expect day.finish_ms == 300 * 60_000 and day.slowdowns.is_empty()
  expect (day.end.water_lost_ml - lost_ml).abs() * 100 <= lost_ml
}

test "at 35 °C, humidity counts just as it's given" {
  day = three_legs_in(air(35, 60))
  expect day.finish_ms == 300 * 60_000 and day.end.water_lost_ml == 6863
}

test "in air that holds more water than it could at 35 °C, sweat doesn't cool at all" {
  day = three_legs_in(air(45, 70))
  expect day.outcome == :stopped(:heat) and ended_at(day) == (21, 1541)
  expect day.end.water_lost_ml == 427
  expect day == three_legs_in(air(45, 100))
}

// The water in saturated air, in tenths of a hPa, from the tables and not from the library.
const saturated = [(0, 61), (10, 123), (20, 234), (30, 424), (35, 562), (40, 738), (50, 1235)]

type Row = Int where 0 <= it < 7

// Two runners share a first hour, and the air differs in the second.
test "air that's no warmer and holds no more water leaves the runner no hotter" (
  one: Row,
  other: Row,
  humidity_percent: Percent,
  sun_watts: SunWatts,
) {
  (cool, cool_holds) = saturated[min(one, other)]
  (warm, warm_holds) = saturated[max(one, other)]

  // The cooler air is as damp as it can be, while the library may be 2% out for each of them.
  as_damp = min(humidity_percent * warm_holds * 96 / (cool_holds * 100), 100)
  rises = [air(cool, as_damp, sun_watts), air(warm, humidity_percent, sun_watts)].map(weather => {
    var stage = level_stage(metres: 10_000)
    stage.hourly_weather[1] = weather
    run_stage(stage, to_thirst()).steps[60].reading.condition.core_rise_millidegrees
  })

  expect rises[0] <= rises[1]
}

fn snacking(snack_every_minutes: Minutes) -> StageReport {
  plan = StagePlan { ..to_thirst(6), snacks: List.filled(72, dates.name), snack_every_minutes }
  run_stage(level_stage(6, 10_000, air(sun_watts: 800)), plan, [Food { ..dates, portions: 72 }])
}

test "a runner who's stopped for water with full bottles is told that food was in the way" {
  often = snacking(10)
  expect often.outcome == :stopped(:water) and ended_at(often) == (558, 43_192)
  expect often.end.water_ml == 3000 and often.food_blocked_drinking_ms == 378 * 60_000

  seldom = snacking(20)
  expect seldom.finish_ms == 600 * 60_000 and seldom.food_blocked_drinking_ms == 0
}

fn loaf_at(minute: Minutes, water_ml: Millilitres = 3000) -> StagePlan {
  var plan = StagePlan { ..to_thirst(), snacks: [small_loaf.name], snack_every_minutes: minute }
  plan.legs[0].water_ml = water_ml
  plan
}

test "food keeps a runner from drinking for as long as it alone fills the stomach" {
  day = run_stage(level_stage(metres: 10_000), loaf_at(30), [small_loaf])
  expect day.food_blocked_drinking_ms == 21 * 60_000

  drunk_ml = day.steps.map(step => step.reading.water_drunk_ml)
  expect drunk_ml[28] < drunk_ml[29] == drunk_ml[50] and drunk_ml[50] < drunk_ml[51]
}

test "it isn't to blame with empty bottles, or for a runner who drinks steadily" {
  plan = each(loaf_at(30, water_ml: 0), StagePlan { ..loaf_at(30), drinking: :ml_per_hour(700) })
  expect run_stage(level_stage(metres: 10_000), plan, [small_loaf]).food_blocked_drinking_ms == 0
}

test "a rest counts, once the runner lacks a millilitre, and so does part of a minute" {
  // This runner loses a quarter of a millilitre a minute, and the loaf never leaves their stomach.
  rates = BodyRates {
    max_sweat_ml_per_hour: 0,
    resting_ml_per_hour: 15,
    gut_kcal_per_hour: 0,
    stomach_ml: Tolerance { slows_at: small_loaf.grams, stops_at: 1500 },
  }

  var stage = level_stage(metres: 10_000), plan = loaf_at(0)
  stage.legs[0].segments[0].metres = 150
  plan.legs[0].rest_minutes = 10
  expect run_stage(stage, plan, [small_loaf], rates).food_blocked_drinking_ms
    == (10 - 4) * 60_000 + 90_000
  expect run_stage(stage, plan, [Food { ..small_loaf, grams: 599 }], rates).food_blocked_drinking_ms
    == 0

  // No step is taken at the cutoff.
  stage.cutoff_minutes = 7
  expect run_stage(stage, plan, [small_loaf], rates).food_blocked_drinking_ms == (7 - 4) * 60_000
}

test "a stomach that never has room to drink is only put down to food that takes up some" {
  rates = BodyRates { stomach_ml: Tolerance { slows_at: 0, stops_at: 1500 } }
  expect run_stage(level_stage(metres: 10_000), to_thirst(), [], rates).food_blocked_drinking_ms
    == 0
  expect run_stage(
    level_stage(metres: 10_000),
    loaf_at(30),
    [Food { ..small_loaf, grams: 0 }],
    rates,
  ).food_blocked_drinking_ms == 0
  expect run_stage(
    level_stage(metres: 10_000),
    loaf_at(30),
    [Food { ..small_loaf, grams: 1 }],
    rates,
  ).food_blocked_drinking_ms == 70 * 60_000
}

test "camp doesn't count, and each stage counts its own time" {
  first = StagePlan { ..loaf_at(30), camp_meals: [small_loaf.name] }
  foods = [Food { ..small_loaf, portions: 2 }]
  days = run_race(
    [level_stage(metres: 10_000), level_stage(metres: 10_000)],
    [first, to_thirst()],
    foods,
  ).stages
  expect days[0].end.eaten_kcal == 2 * small_loaf.kcal
  expect days.map(day => day.food_blocked_drinking_ms) == [21 * 60_000, 0]
}

// This runner loses a millilitre a minute, and drinks nothing.
fn hour_without_drinking(weather: Weather, rates: BodyRates) -> StageReport {
  plan = StagePlan { ..to_thirst(), drinking: :ml_per_hour(0) }
  run_stage(level_stage(weather: weather), plan, [], BodyRates { ..rates, resting_ml_per_hour: 60 })
}

test "a runner who's stopped on the step that reaches the finish hasn't finished" {
  var rates = BodyRates { max_sweat_ml_per_hour: 0 }
  rates.water_deficit_ml = Tolerance { slows_at: 59, stops_at: 60 }
  stopped = hour_without_drinking(air(0), rates)
  expect stopped.outcome == :stopped(:water) and ended_at(stopped) == (60, 6000)
  expect stopped.finish_ms is none and stopped.splits.map(split => split.metre) == [0]

  rates.water_deficit_ml = Tolerance { slows_at: 60, stops_at: 61 }
  finished = hour_without_drinking(air(0), rates)
  expect finished.outcome == :reached_finish and finished.finish_ms == 60 * 60_000
}

test "a runner who's stopped by heat and water in the same step is told that it was heat" {
  frail = Tolerance { slows_at: 0, stops_at: 1 }
  rates = BodyRates { water_deficit_ml: frail }
  both = hour_without_drinking(air(), BodyRates { ..rates, heat_millidegrees: frail })
  expect both.outcome == :stopped(:heat) and ended_at(both) == (1, 100)

  thirsty = hour_without_drinking(air(), rates)
  expect thirsty.outcome == :stopped(:water) and ended_at(thirsty) == (1, 100)
}

test "a plan's faults come before the nights', and then the first stage at fault is named" {
  var race = List.filled(3, level_stage()), plans = List.filled(3, to_thirst())
  race[0].hourly_weather.truncate(12)
  race[1].next_start_minutes = 720
  plans[2].snacks = ["figs"]
  expect run_race(race, plans) fails :unknown_food("figs")

  plans[2].snacks = []
  expect run_race(race, plans) fails :weather_too_short(0)

  race[0].hourly_weather.push(air())
  expect run_race(race, plans) fails :next_start_too_early(1)
}

test "a snack that's due at the very moment of the finish stays in the pack, unreported" {
  foods = [Food { ..dates, portions: 2 }]
  plan = StagePlan { ..to_thirst(), snacks: ["dates", "dates"], snack_every_minutes: 30 }
  var stage = level_stage()
  day = run_stage(stage, plan, foods)
  expect day.splits[1].pack.map(food => (food.eaten, food.left)) == [(1, 1)]
  expect day.missed_food.is_empty()

  days = run_race([stage, stage], [plan, to_thirst()], foods).stages
  expect days[1].splits[0].pack == day.splits[1].pack and days[0].missed_food.is_empty()

  stage.legs[0].segments[0].metres = 6001
  longer = run_stage(stage, plan, foods)
  expect longer.finish_ms == 3_600_600 and longer.splits[1].pack[0].eaten == 2
}

test "in deep cold the core never rises, and only the resting water is lost" {
  weather = each(air(-20, 100), air(-20, 0), air(-90, 100))
  day = run_stage(level_stage(weather: weather), to_thirst())
  expect day.finish_ms == 60 * 60_000 and day.slowdowns.is_empty()
  expect day.steps.all(step => step.reading.condition.core_rise_millidegrees == 0)
  expect day.end.water_lost_ml == 49
}
