// Worked cases on a firm, level track, in weather that never changes.

import ./helpers { ended_at, level_stage, run_race, run_stage, to_thirst }
import ../model/fixtures { air }
import ../model/heat { Weather }
import ../model/plan { StagePlan }
import ../model/rates { BodyRates, Tolerance }
import ../model/report { StageReport }

// This runner loses a millilitre a minute, and drinks nothing.
fn hour_without_drinking(weather: Weather, rates: BodyRates) -> StageReport {
  plan = StagePlan { ..to_thirst(), drinking: :ml_per_hour(0) }
  run_stage(level_stage(weather: weather), plan, [], BodyRates { ..rates, resting_ml_per_hour: 60 })
}

test "a runner who's stopped on the step that reaches the finish hasn't finished" {
  var rates = BodyRates { max_sweat_ml_per_hour: 0 }
  rates.water_deficit_ml = Tolerance { slows_at: 59, stops_at: 60 }
  stopped = hour_without_drinking(air(0), rates)
  expect stopped.outcome == :stopped(:water) and ended_at(stopped) == (60, 6000)
  expect stopped.finish_ms is none and stopped.splits.map(split => split.metre) == [0]

  rates.water_deficit_ml = Tolerance { slows_at: 60, stops_at: 61 }
  finished = hour_without_drinking(air(0), rates)
  expect finished.outcome == :reached_finish and finished.finish_ms == 60 * 60_000
}

test "a runner who's stopped by heat and water in the same step is told that it was heat" {
  frail = Tolerance { slows_at: 0, stops_at: 1 }
  rates = BodyRates { water_deficit_ml: frail }
  both = hour_without_drinking(air(), BodyRates { ..rates, heat_millidegrees: frail })
  expect both.outcome == :stopped(:heat) and ended_at(both) == (1, 100)

  thirsty = hour_without_drinking(air(), rates)
  expect thirsty.outcome == :stopped(:water) and ended_at(thirsty) == (1, 100)
}

test "a plan's faults come before the nights', and then the first stage at fault is named" {
  var race = List.filled(3, level_stage()), plans = List.filled(3, to_thirst())
  race[0].hourly_weather.truncate(12)
  race[1].next_start_minutes = 720
  plans[2].snacks = ["figs"]
  expect run_race(race, plans) fails :unknown_food("figs")

  plans[2].snacks = []
  expect run_race(race, plans) fails :weather_too_short(0)

  race[0].hourly_weather.push(air())
  expect run_race(race, plans) fails :next_start_too_early(1)
}
