// How heat, sun and damp air bear on the runner.

import ../helpers {
  ended_at, level_stage, run_stage, run_with_camp, steady, to_thirst, two_leg_stage,
}
import ../../model/fixtures { air }
import ../../model/heat { SunWatts, Weather }
import ../../model/rates { BodyRates }
import ../../model/report { StageReport }
import ../../model/units { Percent, minute_ms }

test "an hour's weather is felt from its first minute to its last, on the course and in camp" {
  // This runner neither sweats nor burns anything at rest, and 35 °C is their skin's temperature.
  rates = BodyRates { max_sweat_ml_per_hour: 0, resting_kcal_per_hour: 0 }
  var stage = two_leg_stage(Weather { celsius: 35, humidity_percent: 0, sun_watts: 0 })
  var plan = steady(100_000)
  for edit leg in stage.legs { leg.segments[0].metres = 1 }
  plan.legs[0].rest_minutes = 180
  hot_hour = each(0, 1, 2, 4, 23)
  stage.hourly_weather[hot_hour].celsius = 45

  var minutes_of_warming = List<Int>(), rise = 0
  for step in run_with_camp(stage, plan, rates: rates).steps {
    now = step.reading.condition.core_rise_millidegrees
    if now > rise + 10 { minutes_of_warming.push(step.from_ms / minute_ms) }
    rise = now
  }

  expect minutes_of_warming == List.filled_by(60, minute => hot_hour * 60 + minute)
}

test "camp is in the shade" {
  var sunny = two_leg_stage()
  for hour in 3..24 { sunny.hourly_weather[hour].sun_watts = 2000 }
  expect run_with_camp(sunny, steady(8000)) == run_with_camp(two_leg_stage(), steady(8000))
}

fn three_legs_in(weather: Weather) -> StageReport {
  run_stage(level_stage(3, 10_000, weather), to_thirst(3))
}

test "cool air costs less water than hot air, however misty it is" {
  (weather, lost_ml) = each(
    (air(40, 15), 5250),
    (air(20, 47), 3193),
    (air(10, 90), 2170),
    (air(0, 100), 1123),
    (air(15, 100), 2817),
  )
  day = three_legs_in(weather)
  expect day.finish_ms == 300 * 60_000 and day.slowdowns.is_empty()
  expect (day.end.water_lost_ml - lost_ml).abs() * 100 <= lost_ml
}

test "at 35 °C, humidity counts just as it's given" {
  day = three_legs_in(air(35, 60))
  expect day.finish_ms == 300 * 60_000 and day.end.water_lost_ml == 6863
}

test "in air that holds more water than it could at 35 °C, sweat doesn't cool at all" {
  day = three_legs_in(air(45, 70))
  expect day.outcome == :stopped(:heat) and ended_at(day) == (21, 1541)
  expect day.end.water_lost_ml == 427
  expect day == three_legs_in(air(45, 100))
}

test "in deep cold the core never rises, and only the resting water is lost" {
  weather = each(air(-20, 100), air(-20, 0), air(-90, 100))
  day = run_stage(level_stage(weather: weather), to_thirst())
  expect day.finish_ms == 60 * 60_000 and day.slowdowns.is_empty()
  expect day.steps.all(step => step.reading.condition.core_rise_millidegrees == 0)
  expect day.end.water_lost_ml == 49
}

// The water in saturated air, in tenths of a hPa, from the tables and not from the library.
const saturated = [(0, 61), (10, 123), (20, 234), (30, 424), (35, 562), (40, 738), (50, 1235)]

type Row = Int where 0 <= it < 7

// Two runners share a first hour, and the air differs in the second.
test "air that's no warmer and holds no more water leaves the runner no hotter" (
  one: Row,
  other: Row,
  humidity_percent: Percent,
  sun_watts: SunWatts,
) {
  (cool, cool_holds) = saturated[min(one, other)]
  (warm, warm_holds) = saturated[max(one, other)]

  // The cooler air is as damp as it can be, while the library may be 2% out for each of them.
  as_damp = min(humidity_percent * warm_holds * 96 / (cool_holds * 100), 100)
  rises = [air(cool, as_damp, sun_watts), air(warm, humidity_percent, sun_watts)].map(weather => {
    var stage = level_stage(metres: 10_000)
    stage.hourly_weather[1] = weather
    run_stage(stage, to_thirst()).steps[60].reading.condition.core_rise_millidegrees
  })

  expect rises[0] <= rises[1]
}
