// Plans that don't fit the race, and races that would lose a night.

import ../helpers {
  easy_day, level_stage, run_race, run_stage, run_with_camp, short_stage, steady, to_thirst,
  two_leg_stage,
}
import ../../model/fixtures { air, sweets }
import ../../model/pack { Food }
import ../../model/plan { StagePlan }

test "a plan has to match the route" {
  expect run_race([two_leg_stage()], []) fails :wrong_stage_count

  var plan = steady(7000)
  plan.legs[1].speeds.push(7000)
  expect run_stage(two_leg_stage(), plan) fails :wrong_speed_count(0, 1)
  plan.legs.truncate(1)
  expect run_stage(two_leg_stage(), plan) fails :wrong_leg_count(0)
}

test "a menu has to name foods that can be told apart and swallowed" {
  plan = each(
    StagePlan { ..steady(7000), snacks: ["figs"] },
    StagePlan { ..steady(7000), camp_meals: ["figs"] },
  )
  var foods: List<Food> = [sweets]
  expect run_stage(two_leg_stage(), plan, foods) fails :unknown_food("figs")
  foods.push(Food { ..sweets, name: "figs", grams: 1501 })
  expect run_stage(two_leg_stage(), plan, foods) fails :portion_too_large("figs")
  foods[1].grams = 1500
  expect run_stage(two_leg_stage(), plan, foods) succeeds
  foods.push(sweets)
  expect run_stage(two_leg_stage(), plan, foods) fails :repeated_food("sweets")
}

test "the weather has to reach the next start, to the minute" {
  expect run_with_camp(short_stage(180, weather_hours: 3), easy_day()) succeeds
  expect run_with_camp(short_stage(181, weather_hours: 3), easy_day()) fails :weather_too_short(0)
}

test "the stage with no night is named, even if the runner would never get there" {
  at = each(0..3)
  var race = List.filled(4, short_stage(150, weather_hours: 3))
  race[0].cutoff_minutes = 30
  plans = List.filled(4, easy_day())
  expect run_race(race, plans).outcome == :missed_cutoff

  race[at].next_start_minutes = each(0, race[at].cutoff_minutes)
  expect run_race(race, plans) fails :next_start_too_early(at)
  race[at].next_start_minutes = 181
  expect run_race(race, plans) fails :weather_too_short(at)
}

test "a plan's faults come before the nights', and then the first stage at fault is named" {
  var race = List.filled(3, level_stage()), plans = List.filled(3, to_thirst())
  race[0].hourly_weather.truncate(12)
  race[1].next_start_minutes = 720
  plans[2].snacks = ["figs"]
  expect run_race(race, plans) fails :unknown_food("figs")

  plans[2].snacks = []
  expect run_race(race, plans) fails :weather_too_short(0)

  race[0].hourly_weather.push(air())
  expect run_race(race, plans) fails :next_start_too_early(1)
}
