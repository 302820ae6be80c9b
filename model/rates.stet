// What the caller assumes about the imagined runner's body.

import ./units { Percent }

pub type HourlyRate = Int where 0 <= it <= 5000

// The defaults are guesses that make a plausible story. They weren't measured on anyone.
pub data BodyRates {
  // How fast water leaves the stomach at rest.
  gut_ml_per_hour: HourlyRate = 1200,
  // How fast food leaves the stomach at rest.
  gut_kcal_per_hour: HourlyRate = 360,
  // What's left of those two rates at full effort.
  gut_percent_flat_out: Percent = 30,
}
