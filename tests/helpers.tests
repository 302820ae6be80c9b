// Three stages with a plan for each, which the tests vary, and the ways to run them and read the
// report.

import ../stagerace { simulate }
import ../model/fixtures { air, mild, track, warm }
import ../model/heat { Weather }
import ../model/limits { Limit, MetresPerHour }
import ../model/pack { Food }
import ../model/plan { Drinking, LegPlan, Plan, StagePlan }
import ../model/rates { BodyRates }
import ../model/report { Report, StageReport, Step }
import ../model/route { Checkpoint, Leg, Length, Stage }
import ../model/units { Grams, Millilitres, Minutes }

pub fn run_race(
  race: [Stage],
  plans: [StagePlan],
  foods: [Food] = [],
  rates: BodyRates = BodyRates {},
  gear_grams: Grams = 6000,
) -> Report {
  simulate(race, rates, Plan { gear_grams, foods, stages: plans })
}

// The stage is the whole race, so it has no camp.
pub fn run_stage(
  stage: Stage,
  plan: StagePlan,
  foods: [Food] = [],
  rates: BodyRates = BodyRates {},
  gear_grams: Grams = 6000,
) -> StageReport {
  run_race([stage], [plan], foods, rates, gear_grams).stages[0]
}

// Another stage follows this one, so its report includes a camp.
pub fn run_with_camp(
  stage: Stage,
  plan: StagePlan,
  foods: [Food] = [],
  rates: BodyRates = BodyRates {},
) -> StageReport {
  run_race([stage, short_stage()], [plan, easy_day()], foods, rates).stages[0]
}

pub fn level_leg(metres: Length, ration_ml: Millilitres = 3000, from: Str = "Well") -> Leg {
  Leg { from: Checkpoint { name: from, ration_ml }, segments: [track(metres)] }
}

// Equal legs, with time to spare, in weather that never changes.
pub fn level_stage(legs: Size = 1, metres: Length = 6000, weather: Weather = air()) -> Stage {
  Stage {
    name: "Level",
    legs: List.filled(legs, level_leg(metres)),
    finish: Checkpoint { name: "Well", ration_ml: 3000 },
    cutoff_minutes: 720,
    next_start_minutes: 780,
    hourly_weather: List.filled(13, weather),
  }
}

// A plan for `level_stage`, at 100 metres a minute.
pub fn to_thirst(legs: Size = 1) -> StagePlan {
  leg = LegPlan { water_ml: 3000, rest_minutes: 0, speeds: [6000] }
  StagePlan { legs: List.filled(legs, leg), drinking: :to_thirst }
}

// One leg of 6 km in warm sunshine, with a cutoff of two hours.
pub fn short_stage(next_start_minutes: Minutes = 1440, weather_hours: Size = 2) -> Stage {
  hourly_weather = List.filled(weather_hours, warm)
  Stage { ..level_stage(), cutoff_minutes: 120, next_start_minutes, hourly_weather }
}

// A plan for `short_stage`, which takes an hour. Its meals are dates.
pub fn easy_day(meals: Size = 0) -> StagePlan {
  StagePlan {
    legs: [LegPlan { water_ml: 2000, rest_minutes: 0, speeds: [6000] }],
    drinking: :ml_per_hour(700),
    camp_meals: List.filled(meals, "dates"),
  }
}

pub const rest_and_top_up = LegPlan {
  water_ml: 2000,
  rest_minutes: 30,
  speeds: [6000],
  tops_up: true,
}

// `short_stage`, with a rest at the start line.
pub fn resting_day(
  leg: LegPlan = rest_and_top_up,
  ration_ml: Millilitres = 3000,
  cutoff_minutes: Minutes = 180,
  drinking: Drinking = :ml_per_hour(700),
  rates: BodyRates = BodyRates {},
) -> StageReport {
  var stage = Stage { ..short_stage(weather_hours: 3), cutoff_minutes }
  stage.legs[0].from.ration_ml = ration_ml
  run_stage(stage, StagePlan { legs: [leg], drinking }, rates: rates)
}

// Nine fast kilometres with no water, and then a rest at a checkpoint that has plenty.
pub fn thirsty_day(tops_up: Bool = false) -> StageReport {
  var stage = short_stage()
  stage.legs = [level_leg(9000), level_leg(3000)]
  legs = [
    LegPlan { water_ml: 0, rest_minutes: 0, speeds: [9000] },
    LegPlan { water_ml: 2000, rest_minutes: 10, speeds: [6000], tops_up },
  ]

  run_stage(stage, StagePlan { legs, drinking: :to_thirst })
}

// Two legs of 10 km, in a day of 24 hours.
pub fn two_leg_stage(weather: Weather = mild, ration_ml: Millilitres = 1500) -> Stage {
  Stage {
    name: "Two legs",
    legs: ["Start", "Well"].map(name => level_leg(10_000, ration_ml, name)),
    finish: Checkpoint { name: "Camp", ration_ml: 5000 },
    cutoff_minutes: 600,
    next_start_minutes: 24 * 60,
    hourly_weather: List.filled(24, weather),
  }
}

// A plan for `two_leg_stage`.
pub fn steady(speed: MetresPerHour) -> StagePlan {
  leg = LegPlan { water_ml: 1500, rest_minutes: 0, speeds: [speed] }
  StagePlan { legs: [leg, leg], drinking: :ml_per_hour(600) }
}

pub fn with_dinner(plan: StagePlan) -> StagePlan {
  StagePlan { ..plan, camp_meals: ["sweets", "sweets", "sweets"] }
}

pub fn end_ms(day: StageReport) -> Int? { day.steps.last()?.to_ms }

// The minute and the metre.
pub fn ended_at(day: StageReport) -> (Int, Int)? {
  day.steps.last().map(step => (step.to_ms / 60_000, step.to_metre))
}

// The limit of each slowdown.
pub fn limits_of(day: StageReport) -> List<Limit> { day.slowdowns.map(slowdown => slowdown.limit) }

// The time of each top-up, and the water that it took.
pub fn top_ups_of(day: StageReport) -> List<(Int, Int)> {
  day.splits.filter_map(split => split.top_up.map(top_up => (top_up.elapsed_ms, top_up.taken_ml)))
}

pub fn minutes_of_eating(day: StageReport) -> List<Int> {
  var minutes = List<Int>(), eaten_kcal = 0
  for step in day.steps {
    if step.reading.eaten_kcal > eaten_kcal { minutes.push(step.from_ms / 60_000) }
    eaten_kcal = step.reading.eaten_kcal
  }

  minutes
}

// The planned speed, and the speed.
pub fn speeds_of(step: Step) -> (Int, Int)? {
  :running(pace) = step.activity else return none
  (pace.planned_speed, pace.speed)
}
