// Draws races at random.

import random
import ./audits { audited }
import ../stagerace { simulate }
import ../model/heat { Weather }
import ../model/pack { Food }
import ../model/plan { LegPlan, Plan, StagePlan }
import ../model/rates { BodyRates, Tolerance }
import ../model/report { Report }
import ../model/route { Checkpoint, Leg, Segment, Stage }

// The ways that a plan is run.
pub table Tactics                | is_by_effort_and_thirst: Bool | tops_up: Bool {
  set_speeds                     | false                         | false
  effort_and_thirst              | true                          | false
  set_speeds_with_top_ups        | false                         | true
  effort_and_thirst_with_top_ups | true                          | true
}

// All that `simulate` is given.
pub data Race { stages: List<Stage>, rates: BodyRates, plan: Plan }

pub fn Race.run(self) -> Report { simulate(@stages, @rates, @plan) }
pub fn Race.audit(self) -> Report { audited(@stages, @rates, @plan) }

// The default body, over three days that a real race might have.
pub fn plausible_race(seed: u64, tactics: Tactics) -> Race {
  var rng = random.new(seed)
  foods = ["dates", "nuts"].map(name => Food {
    name,
    grams: rng.below(400),
    kcal: rng.below(900),
    carb_percent: rng.below(101),
    portions: u16(rng.below(12)),
  })

  stages = List.filled_by(3, _ => random_stage(edit rng))
  var plans = stages.map(stage => random_plan(edit rng, stage, foods))
  adopt(edit rng, edit plans, tactics)
  Race {
    stages,
    rates: BodyRates {},
    plan: Plan { gear_grams: rng.below(12_000), foods, stages: plans },
  }
}

// An odd body, and days of an hour or two, so that stages and camps often end with food still due.
pub fn cramped_race(seed: u64, tactics: Tactics) -> Race {
  var rng = random.new(seed)
  rates = random_rates(edit rng)
  foods = ["dates", "nuts", "soup"].map(name => Food {
    name,
    grams: rng.below(rates.stomach_ml.stops_at + 1),
    kcal: rng.below(300),
    carb_percent: rng.below(101),
    portions: u16(rng.below(12)),
  })

  var stages = List.filled_by(3, _ => random_stage(edit rng))
  for edit stage in stages {
    stage.finish.ration_ml /= 20
    stage.cutoff_minutes = 45 + rng.below(76)
    stage.next_start_minutes = stage.cutoff_minutes + 1 + rng.below(rng.between(1, 60))
    stage.hourly_weather.truncate(stage.next_start_minutes.ceil_div(60))
    for edit leg in stage.legs {
      for edit segment in leg.segments {
        segment.metres = 1 + segment.metres / 6
        segment.climb_mm /= 10
      }
    }
  }

  var plans = stages.map(stage => random_plan(edit rng, stage, foods))
  for edit plan in plans { plan.camp_meals += plan.snacks + plan.snacks }
  adopt(edit rng, edit plans, tactics)
  Race { stages, rates, plan: Plan { gear_grams: rng.below(12_000), foods, stages: plans } }
}

fn random_stage(edit rng: random.Rng) -> Stage {
  legs = List.filled_by(1 + rng.below(3), _ => Leg {
    from: Checkpoint { name: "Well", ration_ml: rng.below(3000) },
    segments: List.filled_by(1 + rng.below(3), _ => Segment {
      metres: 1 + rng.below(8000),
      climb_mm: rng.below(200_000),
      ground_cost_percent: 100 + rng.below(80),
    }),
  })

  cutoff_minutes = 360 + rng.below(361)
  Stage {
    name: "Random",
    legs,
    finish: Checkpoint { name: "Camp", ration_ml: rng.below(8000) },
    cutoff_minutes,
    next_start_minutes: rng.between(cutoff_minutes + 1, 13 * 60),
    hourly_weather: List.filled_by(13, _ => Weather {
      celsius: 10 + rng.below(40),
      humidity_percent: rng.below(60),
      sun_watts: rng.below(1100),
    }),
  }
}

fn random_plan(edit rng: random.Rng, stage: Stage, foods: [Food]) -> StagePlan {
  StagePlan {
    legs: stage.legs.map(leg => LegPlan {
      water_ml: rng.below(3000),
      rest_minutes: rng.below(15),
      speeds: leg.segments.map(_ => 3000 + rng.below(9000)),
    }),
    drinking: :ml_per_hour(rng.below(2000)),
    snacks: List.filled_by(rng.below(10), _ => foods[rng.below(foods.size)].name),
    snack_every_minutes: rng.below(60),
    camp_meals: List.filled_by(rng.below(5), _ => foods[rng.below(foods.size)].name),
  }
}

fn adopt(edit rng: random.Rng, edit plans: List<StagePlan>, tactics: Tactics) {
  if tactics.is_by_effort_and_thirst { add_effort_and_thirst(edit rng, edit plans) }
  if tactics.tops_up { add_top_ups(edit rng, edit plans) }
}

// Has about half of the stages drink to thirst, and gives about half of the legs an effort.
fn add_effort_and_thirst(edit rng: random.Rng, edit plans: List<StagePlan>) {
  for edit plan in plans {
    if rng.below(2) == 0 { plan.drinking = :to_thirst }
    for edit leg in plan.legs {
      if rng.below(2) == 0 { leg.effort_percent = rng.between(20, 100) }
    }
  }
}

// Has most of the legs top up, and lengthens the rests so that some run dry.
fn add_top_ups(edit rng: random.Rng, edit plans: List<StagePlan>) {
  for edit plan in plans {
    for edit leg in plan.legs {
      leg.tops_up = rng.below(4) > 0
      leg.rest_minutes *= rng.between(1, 4)
      leg.water_ml /= rng.between(1, 6)
    }
  }
}

fn random_rates(edit rng: random.Rng) -> BodyRates {
  BodyRates {
    grams: 40_000 + rng.below(60_000),
    running_cost: 500 + rng.below(1000),
    climbing_cost: rng.below(15),
    resting_kcal_per_hour: rng.below(150),
    max_work_kcal_per_hour: 400 + rng.below(1000),
    glycogen_kcal: rng.below(1000),
    carb_percent_at_rest: rng.below(101),
    gut_ml_per_hour: rng.below(2000),
    gut_kcal_per_hour: rng.below(600),
    gut_percent_flat_out: rng.below(101),
    max_sweat_ml_per_hour: rng.below(2500),
    resting_ml_per_hour: rng.below(200),
    air_kcal_per_hour_per_degree: rng.below(30),
    full_sun_kcal_per_hour: rng.below(200),
    heat_millidegrees: random_tolerance(edit rng, 6000),
    water_deficit_ml: random_tolerance(edit rng, 3000),
    stomach_ml: random_tolerance(edit rng, 1500),
    low_glycogen_kcal: 1 + rng.below(800),
    work_percent_on_fat: rng.below(101),
  }
}

fn random_tolerance(edit rng: random.Rng, most: Int) -> Tolerance {
  slows_at = rng.below(most / 2)
  Tolerance { slows_at, stops_at: slows_at + 1 + rng.below(most / 2) }
}
