// Worked cases on a firm, level track, in weather that never changes.

import ../stagerace { simulate }
import ../model/bottles { Checkpoint }
import ../model/heat { Celsius, SunWatts, Weather }
import ../model/pack { Food }
import ../model/plan { LegPlan, Plan, StagePlan }
import ../model/rates { BodyRates }
import ../model/report { DryBecause, StageReport }
import ../model/route { Leg, Segment, Stage }
import ../model/units { Millilitres, Percent }

const well = Checkpoint { name: "Well", ration_ml: 3000 }
const ten_km = Segment { metres: 10_000, climb_mm: 0, ground_cost_percent: 100 }

fn air(celsius: Celsius = 35, humidity_percent: Percent = 15, sun_watts: SunWatts = 0) -> Weather {
  Weather { celsius, humidity_percent, sun_watts }
}

fn track(legs: Size, weather: Weather = air()) -> Stage {
  Stage {
    name: "Track",
    legs: List.filled(legs, Leg { from: well, segments: [ten_km] }),
    finish: well,
    cutoff_minutes: 720,
    next_start_minutes: 780,
    hourly_weather: List.filled(13, weather),
  }
}

// Each leg takes 100 minutes.
fn to_thirst(legs: Size) -> StagePlan {
  leg = LegPlan { water_ml: 3000, rest_minutes: 0, speeds: [6000] }
  StagePlan { legs: List.filled(legs, leg), drinking: :to_thirst }
}

fn run(
  stage: Stage,
  plan: StagePlan,
  foods: [Food] = [],
  rates: BodyRates = BodyRates {},
) -> StageReport {
  simulate([stage], rates, Plan { gear_grams: 6000, foods, stages: [plan] }).stages[0]
}

fn three_legs_in(weather: Weather) -> StageReport { run(track(3, weather), to_thirst(3)) }

// The minute and the metre.
fn StageReport.ended_at(self) -> (Int, Int)? {
  @steps.last().map(step => (step.to_ms / 60_000, step.to_metre))
}

test "cool air costs less water than hot air, however misty it is" {
  (weather, lost_ml) = each(
    (air(40, 15), 5250),
    (air(20, 47), 3193),
    (air(10, 90), 2170),
    (air(0, 100), 1123),
    (air(15, 100), 2817),
  )
  day = three_legs_in(weather)
  expect day.finish_ms == 300 * 60_000 and day.slowdowns.is_empty()
  expect (day.end.water_lost_ml - lost_ml).abs() * 100 <= lost_ml
}

test "at 35 °C, humidity counts just as it's given" {
  day = three_legs_in(air(35, 60))
  expect day.finish_ms == 300 * 60_000 and day.end.water_lost_ml == 6863
}

test "in air that holds more water than it could at 35 °C, sweat doesn't cool at all" {
  day = three_legs_in(air(45, 70))
  expect day.outcome == :stopped(:heat) and day.ended_at() == (21, 1541)
  expect day.end.water_lost_ml == 427
  expect day == three_legs_in(air(45, 100))
}

// The water in saturated air, in tenths of a hPa, from the tables and not from the library.
const saturated = [(0, 61), (10, 123), (20, 234), (30, 424), (35, 562), (40, 738), (50, 1235)]

type Row = Int where 0 <= it < 7

// Two runners share a first hour, and the air differs in the second.
test "air that's no warmer and holds no more water leaves the runner no hotter" (
  one: Row,
  other: Row,
  humidity_percent: Percent,
  sun_watts: SunWatts,
) {
  (cool, cool_holds) = saturated[min(one, other)]
  (warm, warm_holds) = saturated[max(one, other)]

  // The cooler air is as damp as it can be, while the library may be 2% out for each of them.
  as_damp = min(humidity_percent * warm_holds * 96 / (cool_holds * 100), 100)
  rises = [air(cool, as_damp, sun_watts), air(warm, humidity_percent, sun_watts)].map(weather => {
    var stage = track(1)
    stage.hourly_weather[1] = weather
    run(stage, to_thirst(1)).steps[60].reading.condition.core_rise_millidegrees
  })

  expect rises[0] <= rises[1]
}

// Legs of 6 km, which take an hour each.
fn rationed(rations_ml: [Millilitres]) -> Stage {
  legs = rations_ml.map(ration_ml => Leg {
    from: Checkpoint { ..well, ration_ml },
    segments: [Segment { ..ten_km, metres: 6000 }],
  })

  Stage { ..track(1), legs }
}

fn asking_for(waters_ml: [Millilitres]) -> StagePlan {
  legs = waters_ml.map(water_ml => LegPlan { water_ml, rest_minutes: 0, speeds: [6000] })
  StagePlan { legs, drinking: :ml_per_hour(700) }
}

// Each dry spell's first and last minute, its cause, and the water that was passed up earlier.
fn StageReport.spells(self) -> List<(Int, Int, DryBecause, Int)> {
  @dry_spells.map(spell => {
    (spell.from_ms / 60_000, spell.to_ms / 60_000, spell.because, spell.passed_up_earlier_ml)
  })
}

test "a dry spell tells of the ration that was left at an earlier checkpoint" {
  expect run(rationed([3000, 0]), asking_for([700, 3000])).spells() == [(60, 120, :ration, 2300)]
  expect run(rationed([700, 0]), asking_for([700, 3000])).spells() == [(60, 120, :ration, 0)]
  expect run(rationed([3000, 0]), asking_for([3000, 3000])).spells().is_empty()
}

test "what was left at a spell's own checkpoint shows in its cause, and counts in later spells" {
  expect run(rationed([3000, 0]), asking_for([350, 3000])).spells()
    == [(30, 60, :plan, 0), (60, 120, :ration, 2650)]
}

test "what a top-up took wasn't passed up" {
  var plan = asking_for([700, 3000])
  plan.legs[0] = LegPlan { ..plan.legs[0], rest_minutes: 30, tops_up: true }
  expect run(rationed([3000, 0]), plan).spells() == [(90, 150, :ration, 1950)]
}

test "water that was poured away was passed up" {
  expect run(rationed([3000, 500, 0]), asking_for([3000, 700, 3000])).spells()
    == [(120, 180, :ration, 1600 + 500)]
}

fn spells_of_two_days(
  camp_ml: Millilitres,
  second: Stage,
  plan: StagePlan,
) -> List<List<(Int, Int, DryBecause, Int)>> {
  first = Stage { ..rationed([3000]), finish: Checkpoint { ..well, ration_ml: camp_ml } }
  stages: List<StagePlan> = [asking_for([700]), plan]
  report = simulate([first, second], BodyRates {}, Plan { gear_grams: 6000, foods: [], stages })
  report.stages.map(day => day.spells())
}

test "a spell in camp tells of its own stage's water, and the next day's doesn't" {
  expect spells_of_two_days(camp_ml: 0, rationed([0]), asking_for([700]))
    == [[(60, 780, :ration, 2300)], [(0, 60, :ration, 0)]]
}

test "what's left from camp, and poured away at the start, was passed up that day" {
  // The runner has 2,593 ml left in the morning.
  expect spells_of_two_days(camp_ml: 5000, rationed([100, 0]), asking_for([700, 700]))
    == [[], [(60, 120, :ration, 2593 - 700 + 100)]]
}

// The first four legs take a minute each, in which the runner drinks 11⅔ ml.
fn passed_up_in_minutes(rations_ml: [Millilitres], waters_ml: [Millilitres]) -> Int? {
  var stage = rationed(rations_ml)
  for edit leg in stage.legs[..4] { leg.segments[0].metres = 100 }
  run(stage, asking_for(waters_ml)).dry_spells.last()?.passed_up_earlier_ml
}

test "each pouring is rounded down, and spilled drops don't count" {
  // A third of a millilitre is lost at each of three checkpoints.
  expect passed_up_in_minutes([100, 0, 0, 0, 0], [100, 80, 60, 40, 40]) == 3 * 8
  expect passed_up_in_minutes([100, 12, 12, 12, 0], [100, 100, 100, 100, 100]) == 0
}
