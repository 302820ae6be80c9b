// How long camp lasts, and what's carried into the next day.

import ../helpers { easy_day, end_ms, run_race, run_with_camp, short_stage, steady, two_leg_stage }
import ../../model/fixtures { noon }
import ../../model/units { hour_ms }

test "there's a camp after every stage but the last" {
  report = run_race([two_leg_stage(), two_leg_stage()], [steady(7000), steady(7000)])
  expect report.stages.map(stage => stage.steps.any(step => step.activity is :in_camp))
    == [true, false]
}

test "a forecast that stops at the cutoff doesn't take the night away" {
  expect run_with_camp(short_stage(), easy_day()) fails :weather_too_short(0)

  day = run_with_camp(short_stage(weather_hours: 24), easy_day())
  expect day.finish_ms == 60 * 60_000 and end_ms(day) == 1440 * 60_000
}

test "a night with no food or water makes up nothing" {
  var stage = two_leg_stage(ration_ml: 0)
  stage.finish.ration_ml = 0
  report = run_race([stage, stage], [steady(8000), steady(8000)])
  evening = report.stages[0].splits[2].reading.condition
  morning = report.stages[1].start.condition

  // Resting for those 21½ hours costs 1,075 ml, and 322 kcal of glycogen.
  expect morning.water_deficit_ml >= evening.water_deficit_ml + 1074
  expect morning.glycogen_kcal <= evening.glycogen_kcal - 322
}

test "a runner who's stopped in camp keeps their time for the stage" {
  var stage = two_leg_stage(noon)
  stage.finish.ration_ml = 0
  day = run_with_camp(stage, steady(5000))
  expect day.outcome == :stopped(:water) and day.finish_ms == 4 * hour_ms
}
