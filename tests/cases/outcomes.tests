// How a stage and a race end: at the finish, at the cutoff, or with the runner stopped.

import ../helpers { ended_at, level_stage, run_race, run_stage, steady, to_thirst, two_leg_stage }
import ../../model/fixtures { air, noon }
import ../../model/heat { Weather }
import ../../model/plan { LegPlan, StagePlan }
import ../../model/rates { BodyRates, Tolerance }
import ../../model/report { Outcome, Report, StageReport }
import ../../model/route { Stage }
import ../../model/units { hour_ms, minute_ms }

// ---- Finishing

test "an unhindered runner's splits are the planned ones" {
  var plan = steady(8000)
  plan.legs[1] = LegPlan { water_ml: 1500, rest_minutes: 10, speeds: [5000] }
  day = run_stage(two_leg_stage(), plan)
  expect day.splits.map(split => (split.checkpoint, split.metre, split.elapsed_ms))
    == [("Start", 0, 0), ("Well", 10_000, 75 * minute_ms), ("Camp", 20_000, 205 * minute_ms)]
  expect day.outcome == :reached_finish and day.finish_ms == 205 * minute_ms
}

test "a race of no stages is over at once" {
  notice = "This is an imagined runner with assumed rates. It isn't medical advice, "
    + "and it can't tell you whether any plan is safe."
  expect run_race([], []) == Report { outcome: :reached_finish, stages: [], notice }
}

// ---- Cutoffs

test "finishing on the stroke of the cutoff counts" {
  expect run_stage(Stage { ..two_leg_stage(), cutoff_minutes: 150 }, steady(8000)).outcome
    == :reached_finish

  late = run_stage(Stage { ..two_leg_stage(), cutoff_minutes: 150 }, steady(7999))
  expect late.outcome == :missed_cutoff and late.finish_ms is none and late.splits.size == 2
  expect late.steps.last()?.to_ms == 150 * minute_ms
}

test "a pace that just meets the cutoff makes it, over legs that don't take whole milliseconds" {
  // That's 35 km in ten hours.
  var stage = two_leg_stage()
  stage.legs[0].segments[0].metres = 20_000
  stage.legs[1].segments[0].metres = 15_000
  day = run_stage(stage, steady(3500))
  expect day.slowdowns.is_empty()
  expect day.outcome == :reached_finish and day.finish_ms == 10 * hour_ms
}

test "the cutoff can pass during a rest" {
  var plan = steady(8000)
  plan.legs[1].rest_minutes = 100_000
  day = run_stage(two_leg_stage(), plan)
  expect day.outcome == :missed_cutoff and day.steps.last()?.to_metre == 10_000
}

test "a missed cutoff ends the race" {
  race = [two_leg_stage(), two_leg_stage(), two_leg_stage()]
  report = run_race(race, [steady(7000), steady(1000), steady(7000)])
  expect report.outcome == :missed_cutoff
  expect report.stages.map(stage => stage.outcome) == [:reached_finish, :missed_cutoff]
}

// ---- Being stopped

test "a runner who can't sweat is stopped by heat, and one with no water by thirst" {
  rates = BodyRates { max_sweat_ml_per_hour: 0 }
  expect run_stage(two_leg_stage(noon), steady(8000), rates: rates).outcome == :stopped(:heat)
  expect run_stage(two_leg_stage(noon, ration_ml: 0), steady(2000)).outcome == :stopped(:water)
}

// This runner loses a millilitre a minute, and drinks nothing.
fn hour_without_drinking(weather: Weather, rates: BodyRates) -> StageReport {
  plan = StagePlan { ..to_thirst(), drinking: :ml_per_hour(0) }
  run_stage(level_stage(weather: weather), plan, [], BodyRates { ..rates, resting_ml_per_hour: 60 })
}

test "a runner who's stopped on the step that reaches the finish hasn't finished" {
  var rates = BodyRates { max_sweat_ml_per_hour: 0 }
  rates.water_deficit_ml = Tolerance { slows_at: 59, stops_at: 60 }
  stopped = hour_without_drinking(air(0), rates)
  expect stopped.outcome == :stopped(:water) and ended_at(stopped) == (60, 6000)
  expect stopped.finish_ms is none and stopped.splits.map(split => split.metre) == [0]

  rates.water_deficit_ml = Tolerance { slows_at: 60, stops_at: 61 }
  finished = hour_without_drinking(air(0), rates)
  expect finished.outcome == :reached_finish and finished.finish_ms == 60 * 60_000
}

test "a runner who's stopped by heat and water in the same step is told that it was heat" {
  frail = Tolerance { slows_at: 0, stops_at: 1 }
  rates = BodyRates { water_deficit_ml: frail }
  both = hour_without_drinking(air(), BodyRates { ..rates, heat_millidegrees: frail })
  expect both.outcome == :stopped(:heat) and ended_at(both) == (1, 100)

  thirsty = hour_without_drinking(air(), rates)
  expect thirsty.outcome == :stopped(:water) and ended_at(thirsty) == (1, 100)
}

// ---- The notice

test "whatever the outcome, the only word on safety is that it can't be judged" {
  (stage, speed, outcome) = each(
    (two_leg_stage(), 7000, Outcome.reached_finish),
    (two_leg_stage(), 1000, Outcome.missed_cutoff),
    (two_leg_stage(noon, ration_ml: 0), 2000, Outcome.stopped(:water)),
  )
  report = run_race([stage], [steady(speed)])
  expect report.outcome == outcome

  // This prints every field, including any that's added later.
  words = "{report}".lower_ascii()
  expect words.count("safe") == 1 and words.contains("can't tell you whether any plan is safe")
  expect words.count("medical") == 1 and words.contains("isn't medical advice")
}
