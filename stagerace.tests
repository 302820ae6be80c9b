import ./tests/helpers { run_race, run_stage, steady, two_leg_stage }
import ./model/fixtures { noon, sweets }
import ./model/pack { Food }
import ./model/plan { StagePlan }

test "a night with no food or water makes up nothing" {
  var stage = two_leg_stage(ration_ml: 0)
  stage.finish.ration_ml = 0
  report = run_race([stage, stage], [steady(8000), steady(8000)])
  evening = report.stages[0].splits[2].reading.condition
  morning = report.stages[1].start.condition

  // Resting for those 21½ hours costs 1,075 ml, and 322 kcal of glycogen.
  expect morning.water_deficit_ml >= evening.water_deficit_ml + 1074
  expect morning.glycogen_kcal <= evening.glycogen_kcal - 322
}

test "a missed cutoff ends the race" {
  race = [two_leg_stage(), two_leg_stage(), two_leg_stage()]
  report = run_race(race, [steady(7000), steady(1000), steady(7000)])
  expect report.outcome == :missed_cutoff
  expect report.stages.map(stage => stage.outcome) == [:reached_finish, :missed_cutoff]
}

test "there's a camp after every stage but the last" {
  report = run_race([two_leg_stage(), two_leg_stage()], [steady(7000), steady(7000)])
  expect report.stages.map(stage => stage.steps.any(step => step.activity is :in_camp))
    == [true, false]
}

test "a race of no stages is over at once" {
  expect run_race([], []) == Report { outcome: :reached_finish, stages: [], notice }
}

test "whatever the outcome, the only word on safety is that it can't be judged" {
  (stage, speed, outcome) = each(
    (two_leg_stage(), 7000, Outcome.reached_finish),
    (two_leg_stage(), 1000, Outcome.missed_cutoff),
    (two_leg_stage(noon, ration_ml: 0), 2000, Outcome.stopped(:water)),
  )
  report = run_race([stage], [steady(speed)])
  expect report.outcome == outcome

  // This prints every field, including any that's added later.
  words = "{report}".lower_ascii()
  expect words.count("safe") == 1 and words.contains("can't tell you whether any plan is safe")
  expect words.count("medical") == 1 and words.contains("isn't medical advice")
}

test "a plan has to match the route" {
  expect run_race([two_leg_stage()], []) fails :wrong_stage_count

  var plan = steady(7000)
  plan.legs[1].speeds.push(7000)
  expect run_stage(two_leg_stage(), plan) fails :wrong_speed_count(0, 1)
  plan.legs.truncate(1)
  expect run_stage(two_leg_stage(), plan) fails :wrong_leg_count(0)
}

test "a menu has to name foods that can be told apart and swallowed" {
  plan = each(
    StagePlan { ..steady(7000), snacks: ["figs"] },
    StagePlan { ..steady(7000), camp_meals: ["figs"] },
  )
  var foods: List<Food> = [sweets]
  expect run_stage(two_leg_stage(), plan, foods) fails :unknown_food("figs")
  foods.push(Food { ..sweets, name: "figs", grams: 1501 })
  expect run_stage(two_leg_stage(), plan, foods) fails :portion_too_large("figs")
  foods[1].grams = 1500
  expect run_stage(two_leg_stage(), plan, foods) succeeds
  foods.push(sweets)
  expect run_stage(two_leg_stage(), plan, foods) fails :repeated_food("sweets")
}
