// Worked cases on a firm, level track, in weather that never changes.

import ./helpers { ended_at, level_stage, run_race, run_stage, to_thirst }
import ../model/fixtures { air }
import ../model/heat { SunWatts, Weather }
import ../model/plan { StagePlan }
import ../model/rates { BodyRates, Tolerance }
import ../model/report { StageReport }
import ../model/units { Percent }

fn three_legs_in(weather: Weather) -> StageReport {
  run_stage(level_stage(3, 10_000, weather), to_thirst(3))
}

test "cool air costs less water than hot air, however misty it is" {
  (weather, lost_ml) = each(
    (air(40, 15), 5250),
    (air(20, 47), 3193),
    (air(10, 90), 2170),
    (air(0, 100), 1123),
    (air(15, 100), 2817),
  )
  day = three_legs_in(weather)
  expect day.finish_ms == 300 * 60_000 and day.slowdowns.is_empty()
  expect (day.end.water_lost_ml - lost_ml).abs() * 100 <= lost_ml
}

test "at 35 °C, humidity counts just as it's given" {
  day = three_legs_in(air(35, 60))
  expect day.finish_ms == 300 * 60_000 and day.end.water_lost_ml == 6863
}

test "in air that holds more water than it could at 35 °C, sweat doesn't cool at all" {
  day = three_legs_in(air(45, 70))
  expect day.outcome == :stopped(:heat) and ended_at(day) == (21, 1541)
  expect day.end.water_lost_ml == 427
  expect day == three_legs_in(air(45, 100))
}

// The water in saturated air, in tenths of a hPa, from the tables and not from the library.
const saturated = [(0, 61), (10, 123), (20, 234), (30, 424), (35, 562), (40, 738), (50, 1235)]

type Row = Int where 0 <= it < 7

// Two runners share a first hour, and the air differs in the second.
test "air that's no warmer and holds no more water leaves the runner no hotter" (
  one: Row,
  other: Row,
  humidity_percent: Percent,
  sun_watts: SunWatts,
) {
  (cool, cool_holds) = saturated[min(one, other)]
  (warm, warm_holds) = saturated[max(one, other)]

  // The cooler air is as damp as it can be, while the library may be 2% out for each of them.
  as_damp = min(humidity_percent * warm_holds * 96 / (cool_holds * 100), 100)
  rises = [air(cool, as_damp, sun_watts), air(warm, humidity_percent, sun_watts)].map(weather => {
    var stage = level_stage(metres: 10_000)
    stage.hourly_weather[1] = weather
    run_stage(stage, to_thirst()).steps[60].reading.condition.core_rise_millidegrees
  })

  expect rises[0] <= rises[1]
}

// This runner loses a millilitre a minute, and drinks nothing.
fn hour_without_drinking(weather: Weather, rates: BodyRates) -> StageReport {
  plan = StagePlan { ..to_thirst(), drinking: :ml_per_hour(0) }
  run_stage(level_stage(weather: weather), plan, [], BodyRates { ..rates, resting_ml_per_hour: 60 })
}

test "a runner who's stopped on the step that reaches the finish hasn't finished" {
  var rates = BodyRates { max_sweat_ml_per_hour: 0 }
  rates.water_deficit_ml = Tolerance { slows_at: 59, stops_at: 60 }
  stopped = hour_without_drinking(air(0), rates)
  expect stopped.outcome == :stopped(:water) and ended_at(stopped) == (60, 6000)
  expect stopped.finish_ms is none and stopped.splits.map(split => split.metre) == [0]

  rates.water_deficit_ml = Tolerance { slows_at: 60, stops_at: 61 }
  finished = hour_without_drinking(air(0), rates)
  expect finished.outcome == :reached_finish and finished.finish_ms == 60 * 60_000
}

test "a runner who's stopped by heat and water in the same step is told that it was heat" {
  frail = Tolerance { slows_at: 0, stops_at: 1 }
  rates = BodyRates { water_deficit_ml: frail }
  both = hour_without_drinking(air(), BodyRates { ..rates, heat_millidegrees: frail })
  expect both.outcome == :stopped(:heat) and ended_at(both) == (1, 100)

  thirsty = hour_without_drinking(air(), rates)
  expect thirsty.outcome == :stopped(:water) and ended_at(thirsty) == (1, 100)
}

test "a plan's faults come before the nights', and then the first stage at fault is named" {
  var race = List.filled(3, level_stage()), plans = List.filled(3, to_thirst())
  race[0].hourly_weather.truncate(12)
  race[1].next_start_minutes = 720
  plans[2].snacks = ["figs"]
  expect run_race(race, plans) fails :unknown_food("figs")

  plans[2].snacks = []
  expect run_race(race, plans) fails :weather_too_short(0)

  race[0].hourly_weather.push(air())
  expect run_race(race, plans) fails :next_start_too_early(1)
}

test "in deep cold the core never rises, and only the resting water is lost" {
  weather = each(air(-20, 100), air(-20, 0), air(-90, 100))
  day = run_stage(level_stage(weather: weather), to_thirst())
  expect day.finish_ms == 60 * 60_000 and day.slowdowns.is_empty()
  expect day.steps.all(step => step.reading.condition.core_rise_millidegrees == 0)
  expect day.end.water_lost_ml == 49
}
