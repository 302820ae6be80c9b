import ../tests/helpers { run_stage, run_with_camp, steady, two_leg_stage }
import ./fixtures { noon }
import ./rates { BodyRates }
import ./route { Segment }

test "an unhindered runner's splits are the planned ones" {
  var plan = steady(8000)
  plan.legs[1] = LegPlan { water_ml: 1500, rest_minutes: 10, speeds: [5000] }
  day = run_stage(two_leg_stage(), plan)
  expect day.splits.map(split => (split.checkpoint, split.metre, split.elapsed_ms))
    == [("Start", 0, 0), ("Well", 10_000, 75 * minute_ms), ("Camp", 20_000, 205 * minute_ms)]
  expect day.outcome == :reached_finish and day.finish_ms == 205 * minute_ms
}

test "finishing on the stroke of the cutoff counts" {
  expect run_stage(Stage { ..two_leg_stage(), cutoff_minutes: 150 }, steady(8000)).outcome
    == :reached_finish

  late = run_stage(Stage { ..two_leg_stage(), cutoff_minutes: 150 }, steady(7999))
  expect late.outcome == :missed_cutoff and late.finish_ms is none and late.splits.size == 2
  expect late.steps.last()?.to_ms == 150 * minute_ms
}

test "so does a pace that just meets it, over legs that don't take whole milliseconds" {
  // That's 35 km in ten hours.
  var stage = two_leg_stage()
  stage.legs[0].segments[0].metres = 20_000
  stage.legs[1].segments[0].metres = 15_000
  day = run_stage(stage, steady(3500))
  expect day.slowdowns.is_empty()
  expect day.outcome == :reached_finish and day.finish_ms == 10 * hour_ms
}

test "the cutoff can pass during a rest" {
  var plan = steady(8000)
  plan.legs[1].rest_minutes = 100_000
  day = run_stage(two_leg_stage(), plan)
  expect day.outcome == :missed_cutoff and day.steps.last()?.to_metre == 10_000
}

test "a runner who can't sweat is stopped by heat, and one with no water by thirst" {
  expect run_stage(two_leg_stage(noon), steady(8000), rates: BodyRates {
    max_sweat_ml_per_hour: 0,
  }).outcome == :stopped(:heat)

  expect run_stage(two_leg_stage(noon, ration_ml: 0), steady(2000)).outcome == :stopped(:water)
}

test "cutting a route into short segments hardly changes the result" {
  var stage = two_leg_stage(noon), plan = steady(12_000)
  whole = run_stage(stage, plan).splits[2]
  for edit leg in stage.legs {
    leg.segments = List.filled(1000, Segment { ..leg.segments[0], metres: 10 })
  }

  for edit leg in plan.legs { leg.speeds = List.filled(1000, 12_000) }
  cut = run_stage(stage, plan).splits[2]
  expect (cut.elapsed_ms - whole.elapsed_ms).abs() < whole.elapsed_ms / 200
  expect (cut.reading.burned_kcal - whole.reading.burned_kcal).abs() < 5
}

test "a runner who's stopped in camp keeps their time for the stage" {
  var stage = two_leg_stage(noon)
  stage.finish.ration_ml = 0
  day = run_with_camp(stage, steady(5000))
  expect day.outcome == :stopped(:water) and day.finish_ms == 4 * hour_ms
}
