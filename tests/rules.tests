// Generated races, which have to pass the audits.

import random
import ./audits { audited }
import ../stagerace { simulate }
import ../model/heat { Weather }
import ../model/pack { Food }
import ../model/plan { LegPlan, Plan, StagePlan }
import ../model/rates { BodyRates, Tolerance }
import ../model/report { DryBecause, Report }
import ../model/route { Checkpoint, Leg, Segment, Stage }

fn random_stage(edit rng: random.Rng) -> Stage {
  legs = List.filled_by(1 + rng.below(3), _ => Leg {
    from: Checkpoint { name: "Well", ration_ml: rng.below(3000) },
    segments: List.filled_by(1 + rng.below(3), _ => Segment {
      metres: 1 + rng.below(8000),
      climb_mm: rng.below(200_000),
      ground_cost_percent: 100 + rng.below(80),
    }),
  })

  cutoff_minutes = 360 + rng.below(361)
  Stage {
    name: "Random",
    legs,
    finish: Checkpoint { name: "Camp", ration_ml: rng.below(8000) },
    cutoff_minutes,
    next_start_minutes: rng.between(cutoff_minutes + 1, 13 * 60),
    hourly_weather: List.filled_by(13, _ => Weather {
      celsius: 10 + rng.below(40),
      humidity_percent: rng.below(60),
      sun_watts: rng.below(1100),
    }),
  }
}

fn random_plan(edit rng: random.Rng, stage: Stage, foods: [Food]) -> StagePlan {
  StagePlan {
    legs: stage.legs.map(leg => LegPlan {
      water_ml: rng.below(3000),
      rest_minutes: rng.below(15),
      speeds: leg.segments.map(_ => 3000 + rng.below(9000)),
    }),
    drinking: :ml_per_hour(rng.below(2000)),
    snacks: List.filled_by(rng.below(10), _ => foods[rng.below(foods.size)].name),
    snack_every_minutes: rng.below(60),
    camp_meals: List.filled_by(rng.below(5), _ => foods[rng.below(foods.size)].name),
  }
}

// Has about half of the stages drink to thirst, and gives about half of the legs an effort.
fn add_choices(edit rng: random.Rng, edit stages: List<StagePlan>) {
  for edit stage in stages {
    if rng.below(2) == 0 { stage.drinking = :to_thirst }
    for edit leg in stage.legs {
      if rng.below(2) == 0 { leg.effort_percent = rng.between(20, 100) }
    }
  }
}

// Has most of the legs top up, and lengthens the rests so that some run dry.
fn add_top_ups(edit rng: random.Rng, edit stages: List<StagePlan>) {
  for edit stage in stages {
    for edit leg in stage.legs {
      leg.tops_up = rng.below(4) > 0
      leg.rest_minutes *= rng.between(1, 4)
      leg.water_ml /= rng.between(1, 6)
    }
  }
}

fn plausible_race(seed: u64, has_choices: Bool, has_top_ups: Bool = false) -> (List<Stage>, Plan) {
  var rng = random.new(seed)
  foods = ["dates", "nuts"].map(name => Food {
    name,
    grams: rng.below(400),
    kcal: rng.below(900),
    carb_percent: rng.below(101),
    portions: u16(rng.below(12)),
  })

  race = List.filled_by(3, _ => random_stage(edit rng))
  var stages = race.map(stage => random_plan(edit rng, stage, foods))
  if has_choices { add_choices(edit rng, edit stages) }
  if has_top_ups { add_top_ups(edit rng, edit stages) }
  (race, Plan { gear_grams: rng.below(12_000), foods, stages })
}

fn audit_random_race(seed: u64, has_choices: Bool = false) -> Report {
  (race, plan) = plausible_race(seed, has_choices)
  audited(race, BodyRates {}, plan)
}

test "plausible races keep the rules" (seed: u64) { _ = audit_random_race(seed) }

test "plausible races keep the rules by effort and thirst" (seed: u64) {
  _ = audit_random_race(seed, has_choices: true)
}

test "plausible races keep the rules with top-ups" (seed: u64) {
  (race, plan) = plausible_race(seed, has_choices: seed % 2 == 0, has_top_ups: true)
  _ = audited(race, BodyRates {}, plan)
}

// Cuts each ration to just what was taken from it, where odd drops can decide a dry spell's blame.
test "and with rations that the top-ups just use up" (seed: u64) {
  (race, plan) = plausible_race(seed, has_choices: seed % 2 == 0, has_top_ups: true)
  var tight = copy race
  for at, day in simulate(race, BodyRates {}, plan).stages {
    for leg, split in day.splits {
      top_up = split.top_up else continue
      tight[at].legs[leg].from.ration_ml = split.refill_ml + top_up.taken_ml
    }
  }

  _ = audited(tight, BodyRates {}, plan)
}

test "the plausible races meet every limit, and finish as well as fail" {
  var limits = Set<Text>(), finishes = 0
  for seed in 0..40 {
    report = audit_random_race(u64(seed))
    if report.outcome is :reached_finish { finishes += 1 }
    for slowdown in report.stages.flat_map(day => day.slowdowns) { limits.add(slowdown.limit.name) }
  }

  expect limits.size == 5 and 0 < finishes < 40
}

// Runs the race again for each dry spell on the course, asking for more water at its checkpoint.
// Returns what the spells were put down to.
fn audit_by_asking_for_more(seed: u64, has_top_ups: Bool = false) -> List<DryBecause> {
  (race, plan) = plausible_race(seed, has_choices: seed % 2 == 0, has_top_ups)
  report = simulate(race, BodyRates {}, plan)
  for at, day in report.stages {
    for spell in day.dry_spells {
      leg = day.splits.count(split => split.elapsed_ms <= spell.from_ms) - 1
      if leg == race[at].legs.size {
        expect spell.because == :ration
        continue
      }

      var greedy = copy plan
      greedy.stages[at].legs[leg].water_ml = 1_000_000
      most_ml = simulate(race, BodyRates {}, greedy).stages[at].splits[leg].reading.water_ml
      split = day.splits[leg]
      if split.top_up is some(top_up) and top_up.elapsed_ms <= spell.from_ms {
        // With full bottles and no ration left, it's down to drops that the readings don't show.
        got_ml = split.reading.water_ml + top_up.taken_ml
        is_full = top_up.reading.water_ml == plan.stages[at].legs[leg].water_ml
        if is_full and most_ml == got_ml { continue }
        expect (spell.because is :plan) == (most_ml > got_ml)
      } else {
        expect (spell.because is :plan) == (most_ml > split.reading.water_ml)
      }
    }
  }

  report.stages.flat_map(day => day.dry_spells.map(spell => spell.because))
}

test "a dry spell is put down to the plan just when asking for more gives more" (seed: u64) {
  _ = audit_by_asking_for_more(seed)
}

test "so is one before or after a top-up" (seed: u64) {
  _ = audit_by_asking_for_more(seed, has_top_ups: true)
}

test "the plausible races run dry before and after a top-up, for both reasons" {
  var seen = Set<Text>()
  for seed in 0..40 {
    (race, plan) = plausible_race(u64(seed), has_choices: seed % 2 == 0, has_top_ups: true)
    for day in simulate(race, BodyRates {}, plan).stages {
      for spell in day.dry_spells {
        split = day.splits[day.splits.count(other => other.elapsed_ms <= spell.from_ms) - 1]
        top_up = split.top_up else continue
        seen.add(
          "{spell.because} {if spell.from_ms < top_up.elapsed_ms { "before" } else { "after" }}"
        )
      }
    }
  }

  expect seen.keys().sorted() == ["plan after", "plan before", "ration after", "ration before"]
}

test "the plausible races run dry for both reasons" {
  reasons = List.filled_by(10, seed => audit_by_asking_for_more(u64(seed))).flat_map(list => list)
  expect reasons.has(:plan) and reasons.has(:ration)
}

fn random_tolerance(edit rng: random.Rng, most: Int) -> Tolerance {
  slows_at = rng.below(most / 2)
  Tolerance { slows_at, stops_at: slows_at + 1 + rng.below(most / 2) }
}

fn random_rates(edit rng: random.Rng) -> BodyRates {
  BodyRates {
    grams: 40_000 + rng.below(60_000),
    running_cost: 500 + rng.below(1000),
    climbing_cost: rng.below(15),
    resting_kcal_per_hour: rng.below(150),
    max_work_kcal_per_hour: 400 + rng.below(1000),
    glycogen_kcal: rng.below(1000),
    carb_percent_at_rest: rng.below(101),
    gut_ml_per_hour: rng.below(2000),
    gut_kcal_per_hour: rng.below(600),
    gut_percent_flat_out: rng.below(101),
    max_sweat_ml_per_hour: rng.below(2500),
    resting_ml_per_hour: rng.below(200),
    air_kcal_per_hour_per_degree: rng.below(30),
    full_sun_kcal_per_hour: rng.below(200),
    heat_millidegrees: random_tolerance(edit rng, 6000),
    water_deficit_ml: random_tolerance(edit rng, 3000),
    stomach_ml: random_tolerance(edit rng, 1500),
    low_glycogen_kcal: 1 + rng.below(800),
    work_percent_on_fat: rng.below(101),
  }
}

// An odd body, and days of an hour or two, so that stages and camps often end with food still due.
fn audit_cramped_race(seed: u64, has_choices: Bool = false, has_top_ups: Bool = false) -> Report {
  var rng = random.new(seed)
  rates = random_rates(edit rng)
  foods = ["dates", "nuts", "soup"].map(name => Food {
    name,
    grams: rng.below(rates.stomach_ml.stops_at + 1),
    kcal: rng.below(300),
    carb_percent: rng.below(101),
    portions: u16(rng.below(12)),
  })

  var race = List.filled_by(3, _ => random_stage(edit rng))
  for edit stage in race {
    stage.finish.ration_ml /= 20
    stage.cutoff_minutes = 45 + rng.below(76)
    stage.next_start_minutes = stage.cutoff_minutes + 1 + rng.below(rng.between(1, 60))
    stage.hourly_weather.truncate(stage.next_start_minutes.ceil_div(60))
    for edit leg in stage.legs {
      for edit segment in leg.segments {
        segment.metres = 1 + segment.metres / 6
        segment.climb_mm /= 10
      }
    }
  }

  var stages = race.map(stage => random_plan(edit rng, stage, foods))
  for edit plan in stages { plan.camp_meals += plan.snacks + plan.snacks }
  if has_choices { add_choices(edit rng, edit stages) }
  if has_top_ups { add_top_ups(edit rng, edit stages) }
  audited(race, rates, Plan { gear_grams: rng.below(12_000), foods, stages })
}

test "cramped races keep the rules" (seed: u64) { _ = audit_cramped_race(seed) }

test "cramped races keep the rules by effort and thirst" (seed: u64) {
  _ = audit_cramped_race(seed, has_choices: true)
}

test "cramped races keep the rules with top-ups" (seed: u64) {
  _ = audit_cramped_race(seed, has_choices: seed % 2 == 0, has_top_ups: true)
}

test "the cramped races end in every way, and miss food for every reason" {
  var seen = Set<Text>()
  for seed in 0..300 {
    for day in audit_cramped_race(u64(seed)).stages {
      seen.add(
        "{day.outcome}, {if day.finish_ms is none { "short of" } else { "past" }} the finish"
      )
      for food in day.missed_food { seen.add(food.because.name) }
    }
  }

  expect seen.keys().sorted() == [
    "missed_cutoff, short of the finish",
    "no_room",
    "no_time",
    "none_left",
    "reached_finish, past the finish",
    "stopped(heat), past the finish",
    "stopped(heat), short of the finish",
    "stopped(water), past the finish",
    "stopped(water), short of the finish",
  ]
}
