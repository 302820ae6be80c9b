// How the runner drinks, on the course and in camp, and when food keeps them from it.

import ../helpers {
  easy_day, ended_at, level_stage, minutes_of_eating, run_race, run_stage, run_with_camp,
  short_stage, steady, thirsty_day, to_thirst, two_leg_stage,
}
import ../../model/fixtures { air, big_loaf, dates, noon, small_loaf, sweets }
import ../../model/pack { Food }
import ../../model/plan { StagePlan }
import ../../model/rates { BodyRates, Tolerance }
import ../../model/report { StageReport }
import ../../model/units { Millilitres, Minutes, hour_ms }

// ---- On the course

test "the runner goes on sipping and snacking through a rest" {
  var plan = StagePlan { ..steady(8000), snacks: ["sweets"], snack_every_minutes: 80 }
  plan.legs[1].rest_minutes = 10
  day = run_stage(two_leg_stage(), plan, [sweets])
  expect day.steps[75..85].all(step => step.activity is :at_checkpoint)
  expect day.steps.map(step => step.reading.water_drunk_ml)
    == List.filled_by(160, minute => 10 * (minute + 1))
  expect minutes_of_eating(day) == [80]
}

test "a thirsty runner drinks until the stomach would slow them, and then as fast as it empties" {
  day = thirsty_day()
  arrival = day.splits[1]
  expect arrival.elapsed_ms == 60 * 60_000 and arrival.reading.condition.water_deficit_ml == 1061
  expect day.steps[60..70].map(step => step.reading.water_drunk_ml)
    == List.filled_by(10, minute => 500 + 20 * minute)
  expect day.finish_ms == 100 * 60_000 and day.slowdowns.is_empty()
}

fn day_with_a_loaf() -> StageReport {
  plan = StagePlan {
    ..easy_day(),
    drinking: :to_thirst,
    snacks: ["big loaf"],
    snack_every_minutes: 30,
  }

  run_stage(short_stage(), plan, [big_loaf])
}

test "food comes first, and a stomach that's full of it takes no water" {
  day = day_with_a_loaf()
  expect day.steps[0].reading.water_drunk_ml == 0
  expect day.steps[29].reading.water_drunk_ml == 325 and day.steps[29].reading.eaten_kcal == 0
  expect day.steps[30].reading.eaten_kcal == 3000
  expect day.finish_ms == 60 * 60_000 and day.end.water_drunk_ml == 325
  expect day.dry_spells.is_empty()
}

// ---- In camp

// A hot stage, and then a mild night.
fn day_with_camp(ration_ml: Millilitres) -> StageReport {
  var stage = two_leg_stage()
  for hour in 0..3 { stage.hourly_weather[hour] = noon }
  stage.finish.ration_ml = ration_ml
  run_with_camp(stage, steady(7000))
}

test "in camp the runner drinks to thirst, until the next start" {
  day = day_with_camp(9000)
  expect day.splits[2].reading.condition.water_deficit_ml > 1500
  expect day.end.condition.water_deficit_ml == 0 and day.end.water_ml > 5000
  expect day.steps.last()?.to_ms == 24 * hour_ms
}

test "a short camp ration makes up only its own worth of the deficit" {
  expect day_with_camp(500).end.condition.water_deficit_ml
    == day_with_camp(0).end.condition.water_deficit_ml - 500
}

test "drinking to thirst on the course doesn't change drinking in camp" {
  // There's no water before the finish, and the loaf fills the stomach beyond where it slows.
  var plan = StagePlan { ..easy_day(), camp_meals: ["big loaf"] }
  plan.legs[0].water_ml = 0
  stage = short_stage(150, weather_hours: 3)
  day = run_with_camp(stage, StagePlan { ..plan, drinking: :to_thirst }, [big_loaf])
  expect day == run_with_camp(stage, plan, [big_loaf])
  expect day.steps[60].reading.water_drunk_ml == 20
}

// ---- Food in the way

fn snacking(snack_every_minutes: Minutes) -> StageReport {
  plan = StagePlan { ..to_thirst(6), snacks: List.filled(72, dates.name), snack_every_minutes }
  run_stage(level_stage(6, 10_000, air(sun_watts: 800)), plan, [Food { ..dates, portions: 72 }])
}

test "a runner who's stopped for water with full bottles is told that food was in the way" {
  often = snacking(10)
  expect often.outcome == :stopped(:water) and ended_at(often) == (558, 43_192)
  expect often.end.water_ml == 3000 and often.food_blocked_drinking_ms == 378 * 60_000

  seldom = snacking(20)
  expect seldom.finish_ms == 600 * 60_000 and seldom.food_blocked_drinking_ms == 0
}

fn loaf_at(minute: Minutes, water_ml: Millilitres = 3000) -> StagePlan {
  var plan = StagePlan { ..to_thirst(), snacks: [small_loaf.name], snack_every_minutes: minute }
  plan.legs[0].water_ml = water_ml
  plan
}

// How long food blocks drinking over 10 km.
fn blocked_ms(plan: StagePlan, foods: [Food], rates: BodyRates = BodyRates {}) -> Int {
  run_stage(level_stage(metres: 10_000), plan, foods, rates).food_blocked_drinking_ms
}

test "food keeps a runner from drinking for as long as it alone fills the stomach" {
  day = run_stage(level_stage(metres: 10_000), loaf_at(30), [small_loaf])
  expect day.food_blocked_drinking_ms == 21 * 60_000

  drunk_ml = day.steps.map(step => step.reading.water_drunk_ml)
  expect drunk_ml[28] < drunk_ml[29] == drunk_ml[50] and drunk_ml[50] < drunk_ml[51]
}

test "food isn't in the way with empty bottles, or for a runner who drinks steadily" {
  plan = each(loaf_at(30, water_ml: 0), StagePlan { ..loaf_at(30), drinking: :ml_per_hour(700) })
  expect blocked_ms(plan, [small_loaf]) == 0
}

test "food is in the way in a rest, once the runner lacks a millilitre, and for part of a minute" {
  // This runner loses a quarter of a millilitre a minute, and the loaf never leaves their stomach.
  rates = BodyRates {
    max_sweat_ml_per_hour: 0,
    resting_ml_per_hour: 15,
    gut_kcal_per_hour: 0,
    stomach_ml: Tolerance { slows_at: small_loaf.grams, stops_at: 1500 },
  }

  var stage = level_stage(metres: 150), plan = loaf_at(0)
  plan.legs[0].rest_minutes = 10
  expect run_stage(stage, plan, [small_loaf], rates).food_blocked_drinking_ms
    == (10 - 4) * 60_000 + 90_000
  expect run_stage(stage, plan, [Food { ..small_loaf, grams: 599 }], rates).food_blocked_drinking_ms
    == 0

  // No step is taken at the cutoff.
  stage.cutoff_minutes = 7
  expect run_stage(stage, plan, [small_loaf], rates).food_blocked_drinking_ms == (7 - 4) * 60_000
}

test "a stomach that never has room to drink is only put down to food that takes up some" {
  rates = BodyRates { stomach_ml: Tolerance { slows_at: 0, stops_at: 1500 } }
  expect blocked_ms(to_thirst(), [], rates) == 0
  expect blocked_ms(loaf_at(30), [Food { ..small_loaf, grams: 0 }], rates) == 0
  expect blocked_ms(loaf_at(30), [Food { ..small_loaf, grams: 1 }], rates) == 70 * 60_000
}

test "food is never in the way in camp, and each stage counts its own time" {
  first = StagePlan { ..loaf_at(30), camp_meals: [small_loaf.name] }
  foods = [Food { ..small_loaf, portions: 2 }]
  stage = level_stage(metres: 10_000)
  days = run_race([stage, stage], [first, to_thirst()], foods).stages
  expect days[0].end.eaten_kcal == 2 * small_loaf.kcal
  expect days.map(day => day.food_blocked_drinking_ms) == [21 * 60_000, 0]
}
