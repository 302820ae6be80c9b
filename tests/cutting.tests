// A route editor may cut the same ground into any number of segments, and that mustn't change the
// race. These don't use the plain version, which would share a mistake in how steps are rounded.

import random
import ../stagerace { simulate }
import ../model/bottles { Checkpoint }
import ../model/fixtures { mild }
import ../model/limits { MetresPerHour }
import ../model/plan { LegPlan, Plan, StagePlan }
import ../model/rates { BodyRates }
import ../model/report { StageReport }
import ../model/route { Leg, Length, Segment, Stage }
import ../model/units { Minutes }

// A piece of level track, and the speed that's planned for it.
data Piece { metres: Length, speed: MetresPerHour }

// Each leg begins with a minute's rest.
fn run_track(legs: [List<Piece>], cutoff_minutes: Minutes) -> StageReport {
  well = Checkpoint { name: "Well", ration_ml: 1500 }
  stage = Stage {
    name: "Track",
    legs: legs.map(pieces => Leg {
      from: well,
      segments: pieces.map(piece => Segment {
        metres: piece.metres,
        climb_metres: 0,
        ground_cost_percent: 100,
      }),
    }),
    finish: well,
    cutoff_minutes,
    hourly_weather: List.filled(3, mild),
  }

  plan = StagePlan {
    legs: legs.map(pieces => LegPlan {
      water_ml: 1500,
      rest_minutes: 1,
      speeds: pieces.map(piece => piece.speed),
    }),
    drink_ml_per_hour: 500,
  }

  simulate([stage], BodyRates {}, Plan { gear_grams: 5000, foods: [], stages: [plan] }).stages[0]
}

test "a plan that adds up to the cutoff just makes it, however it's cut up" (seed: u64) {
  var rng = random.new(seed)

  // A whole number of minutes at each of a few easy speeds, cut at random and shuffled.
  var pieces = List<Piece>(), minutes = 0
  longest = rng.between(1, 500)
  for _ in 0..rng.between(1, 4) {
    (metres_a_minute, spent) = (rng.between(20, 140), rng.between(1, 30))
    minutes += spent
    var left = metres_a_minute * spent
    while left > 0 {
      metres = min(rng.between(1, longest), left)
      pieces.push(Piece { metres, speed: metres_a_minute * 60 })
      left -= metres
    }
  }

  rng.shuffle(edit pieces)
  var legs = pieces.chunks(pieces.size.ceil_div(rng.between(1, 4))).map(chunk => copy chunk)
  minutes += legs.size

  day = run_track(legs, minutes)
  expect day.slowdowns.is_empty()
  expect day.outcome == :reached_finish and day.finish_ms == minutes * 60_000

  legs[0][0].metres += 1
  expect run_track(legs, minutes).outcome == :missed_cutoff
}
