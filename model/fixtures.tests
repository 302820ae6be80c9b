// A small stage and a plan for it, which the tests vary.

import ./heat { Weather }
import ./limits { MetresPerHour }
import ./pack { Food }
import ./plan { LegPlan, StagePlan }
import ./route { Checkpoint, Leg, Segment, Stage }
import ./units { Millilitres }

pub const mild = Weather { celsius: 20, humidity_percent: 20, sun_watts: 0 }
pub const noon = Weather { celsius: 42, humidity_percent: 10, sun_watts: 1000 }
pub const dates = Food { name: "dates", grams: 50, kcal: 150, carb_percent: 100, portions: 3 }

// Two legs of 10 km on a level track, in a day of 24 hours.
pub fn flat_stage(weather: Weather = mild, ration_ml: Millilitres = 1500) -> Stage {
  track = Segment { metres: 10_000, climb_mm: 0, ground_cost_percent: 100 }
  Stage {
    name: "Flat",
    legs: ["Start", "Well"].map(name => Leg {
      from: Checkpoint { name, ration_ml },
      segments: [track],
    }),
    finish: Checkpoint { name: "Camp", ration_ml: 5000 },
    cutoff_minutes: 600,
    next_start_minutes: 24 * 60,
    hourly_weather: List.filled(24, weather),
  }
}

pub fn steady(speed: MetresPerHour) -> StagePlan {
  leg = LegPlan { water_ml: 1500, rest_minutes: 0, speeds: [speed] }
  StagePlan { legs: [leg, leg], drinking: :ml_per_hour(600) }
}
