// A route editor may cut the same ground into any number of segments, and that mustn't change the
// race. These don't use the plain version, which would share a mistake in how steps are rounded.

import random
import ./helpers { easy_day, short_stage, run_stage, steady, two_leg_stage }
import ../model/fixtures { mild, noon, sweets, track }
import ../model/heat { Weather }
import ../model/limits { EffortPercent, MetresPerHour }
import ../model/pack { Food }
import ../model/plan { LegPlan, StagePlan }
import ../model/rates { BodyRates }
import ../model/report { Reading, StageReport }
import ../model/route { Checkpoint, Climb, Leg, Length, Segment, Stage }
import ../model/units { Minutes }

test "cutting a route into short segments hardly changes the result" {
  var stage = two_leg_stage(noon), plan = steady(12_000)
  whole = run_stage(stage, plan).splits[2]
  for edit leg in stage.legs {
    leg.segments = List.filled(1000, Segment { ..leg.segments[0], metres: 10 })
  }

  for edit leg in plan.legs { leg.speeds = List.filled(1000, 12_000) }
  cut = run_stage(stage, plan).splits[2]
  expect (cut.elapsed_ms - whole.elapsed_ms).abs() < whole.elapsed_ms / 200
  expect (cut.reading.burned_kcal - whole.reading.burned_kcal).abs() < 5
}

test "a gentle slope is no harder for being cut up" {
  // Two kilometres at 2%.
  metres = each(2000, 10, 1)
  var stage = short_stage(), plan = easy_day()
  stage.legs[0].segments =
    List.filled(2000 / metres, Segment { ..track(metres), climb_mm: metres * 20 })
  plan.legs[0].speeds = List.filled(2000 / metres, 8000)
  day = run_stage(stage, plan)
  expect day.finish_ms == 15 * 60_000 and day.slowdowns.is_empty() and day.end.burned_kcal == 194
}

// A piece of track, and the speed that's planned for it.
data Piece { metres: Length, speed: MetresPerHour, climb_mm: Climb = 0 }

// Each leg begins with a minute's rest.
fn run_pieces(legs: [List<Piece>], cutoff_minutes: Minutes) -> StageReport {
  well = Checkpoint { name: "Well", ration_ml: 1500 }
  stage = Stage {
    name: "Track",
    legs: legs.map(pieces => Leg {
      from: well,
      segments: pieces.map(piece => Segment {
        metres: piece.metres,
        climb_mm: piece.climb_mm,
        ground_cost_percent: 100,
      }),
    }),
    finish: well,
    cutoff_minutes,
    next_start_minutes: 0,
    hourly_weather: List.filled(3, mild),
  }

  plan = StagePlan {
    legs: legs.map(pieces => LegPlan {
      water_ml: 1500,
      rest_minutes: 1,
      speeds: pieces.map(piece => piece.speed),
    }),
    drinking: :ml_per_hour(500),
  }

  run_stage(stage, plan, gear_grams: 5000)
}

test "a plan that adds up to the cutoff just makes it, however it's cut up" (seed: u64) {
  var rng = random.new(seed)

  // A whole number of minutes at each of a few easy speeds, cut at random and shuffled.
  var pieces = List<Piece>(), minutes = 0
  longest = rng.between(1, 500)
  for _ in 0..rng.between(1, 4) {
    (metres_a_minute, spent) = (rng.between(20, 140), rng.between(1, 30))
    minutes += spent
    var left = metres_a_minute * spent
    while left > 0 {
      metres = min(rng.between(1, longest), left)
      pieces.push(Piece { metres, speed: metres_a_minute * 60 })
      left -= metres
    }
  }

  rng.shuffle(edit pieces)
  var legs = pieces.chunks(pieces.size.ceil_div(rng.between(1, 4))).map(chunk => copy chunk)
  minutes += legs.size

  day = run_pieces(legs, minutes)
  expect day.slowdowns.is_empty()
  expect day.outcome == :reached_finish and day.finish_ms == minutes * 60_000

  legs[0][0].metres += 1
  expect run_pieces(legs, minutes).outcome == :missed_cutoff
}

test "a slope costs just its height, however it's cut up" (seed: u64) {
  var rng = random.new(seed)

  // A kilometre at up to 10%, at a speed that's easy even there.
  (mm_a_metre, speed) = (rng.between(1, 100), MetresPerHour(rng.between(2000, 4000)))
  longest = [1, 10, 100, 1000][rng.below(4)]
  var pieces = List<Piece>(), left = 1000
  while left > 0 {
    metres = min(rng.between(1, longest), left)
    pieces.push(Piece { metres, speed, climb_mm: metres * mm_a_metre })
    left -= metres
  }

  slope = run_pieces([pieces], 60)
  level = run_pieces([[Piece { metres: 1000, speed }]], 60)
  expect slope.slowdowns.is_empty() and slope.finish_ms == level.finish_ms

  // Raising 76.5 kg costs 688.5 thousandths of a kcal a metre, and the readings are rounded down.
  climbing_kcal = mm_a_metre * 6885 / 10_000
  expect (slope.end.burned_kcal - level.end.burned_kcal - climbing_kcal).abs() <= 1
}

// Runs 12 km in segments of this length. The seed decides everything else, and keeps the effort
// easy enough that no limit bites, since a longer step would be slower to notice one.
fn finish_after_cutting(seed: u64, metres: Length) -> Reading {
  var rng = random.new(seed)
  count = 12_000 / metres
  segment = Segment { metres, climb_mm: 0, ground_cost_percent: rng.between(90, 120) }
  well = Checkpoint { name: "Well", ration_ml: 3000 }
  stage = Stage {
    name: "Cut",
    legs: [Leg { from: well, segments: List.filled(count, segment) }],
    finish: well,
    cutoff_minutes: 240,
    next_start_minutes: 0,
    hourly_weather: List.filled_by(4, _ => Weather {
      celsius: rng.between(20, 38),
      humidity_percent: rng.between(0, 30),
      sun_watts: rng.between(0, 1000),
    }),
  }

  speeds = List.filled(count, MetresPerHour(rng.between(3000, 6000)))
  plan = StagePlan {
    legs: [LegPlan { water_ml: 3000, rest_minutes: 0, speeds }],
    drinking: :ml_per_hour(rng.between(400, 800)),
    snacks: ["sweets", "sweets", "sweets"],
    snack_every_minutes: rng.between(10, 60),
  }

  rates = BodyRates {
    resting_kcal_per_hour: rng.between(50, 100),
    resting_ml_per_hour: rng.between(20, 80),
    gut_kcal_per_hour: rng.between(60, 400),
  }

  foods = [Food { ..sweets, carb_percent: rng.between(0, 100) }]
  day = run_stage(stage, plan, foods, rates, gear_grams: 5000)
  expect day.outcome == :reached_finish and day.slowdowns.is_empty()
  day.end
}

test "the same ground costs the same fuel and water, however it's cut up" (seed: u64) {
  // Both have short steps, because rates are steady in a step. Over a whole minute, that lag is
  // worth a kcal or a millilitre or two, which would hide a small drift.
  coarse = finish_after_cutting(seed, 10)
  fine = finish_after_cutting(seed, [1, 2, 5][Int(seed % 3)])

  // Readings are rounded down, so two that all but agree can be 1 apart.
  expect (fine.burned_kcal - coarse.burned_kcal).abs() <= 1
  expect (fine.absorbed_kcal - coarse.absorbed_kcal).abs() <= 1
  expect (fine.condition.glycogen_kcal - coarse.condition.glycogen_kcal).abs() <= 1
  expect (fine.water_drunk_ml - coarse.water_drunk_ml).abs() <= 1
  expect (fine.water_absorbed_ml - coarse.water_absorbed_ml).abs() <= 1
  expect (fine.water_lost_ml - coarse.water_lost_ml).abs() <= 1
}

// The runner carries nothing, so their weight stays at 70 kg.
fn run_unladen(
  segments: [Segment],
  speeds: [MetresPerHour],
  effort_percent: EffortPercent?,
) -> StageReport {
  var stage = two_leg_stage()
  stage.legs.truncate(1)
  stage.legs[0].segments = segments
  leg = LegPlan { water_ml: 0, rest_minutes: 0, speeds, effort_percent }
  run_stage(stage, StagePlan { ..steady(1), legs: [leg] }, gear_grams: 0)
}

test "over short pieces of mixed ground, an effort is its speeds worked out by hand" (seed: u64) {
  var rng = random.new(seed)
  (percent, top_speed) = (rng.between(10, 100), MetresPerHour(rng.between(2000, 15_000)))
  segments = List.filled_by(300, _ => Segment {
    metres: rng.between(1, 10),
    climb_mm: 0,
    ground_cost_percent: rng.between(80, 300),
  })

  // Full effort is 900 kcal an hour, and a kilometre of track costs 66.5.
  by_hand = segments.map(segment => {
    MetresPerHour(min(9_000_000 * percent / (665 * segment.ground_cost_percent), top_speed))
  })

  expect run_unladen(segments, List.filled(300, top_speed), percent)
    == run_unladen(segments, by_hand, none)
}

// Runs 20 km of sand under the noon sun, in segments of this length. The seed decides the rest.
fn by_effort_and_thirst(seed: u64, metres: Length) -> StageReport {
  var rng = random.new(seed)
  count = 10_000 / metres
  segment = Segment { metres, climb_mm: metres * 10, ground_cost_percent: rng.between(100, 130) }
  var stage = two_leg_stage(noon), plan = StagePlan { ..steady(1), drinking: :to_thirst }
  for edit leg in stage.legs { leg.segments = List.filled(count, segment) }
  for edit leg in plan.legs {
    leg.speeds = List.filled(count, 12_000)
    leg.effort_percent = rng.between(50, 100)
    leg.water_ml = rng.between(1000, 1500)
  }

  run_stage(stage, plan, gear_grams: 5000)
}

test "cutting hardly changes a race that's run by effort and thirst" (seed: u64) {
  (whole, cut) = (by_effort_and_thirst(seed, 10_000), by_effort_and_thirst(seed, 10))
  expect whole.outcome == :reached_finish and cut.outcome == :reached_finish

  whole_ms = whole.splits[2].elapsed_ms
  expect (cut.splits[2].elapsed_ms - whole_ms).abs() < whole_ms / 200
  expect (cut.end.burned_kcal - whole.end.burned_kcal).abs() < 5
  expect (cut.end.water_lost_ml - whole.end.water_lost_ml).abs() < whole.end.water_lost_ml / 200
}
