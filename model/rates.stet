// What the caller assumes about the imagined runner's body.

import ./units { Kilocalories, Percent }

pub type HourlyRate = Int where 0 <= it <= 5000
pub type WorkRate = Int where 1 <= it <= 5000

// The defaults are guesses that make a plausible story. They weren't measured on anyone.
pub data BodyRates {
  // What the body burns while it does nothing.
  resting_kcal_per_hour: HourlyRate = 75,
  // The most that a fresh runner can burn on moving. This is full effort.
  max_work_kcal_per_hour: WorkRate = 900,
  // The glycogen store when it's full, as it is when the race begins.
  glycogen_kcal: Kilocalories = 2000,
  // The share of fuel that's glycogen at rest. At full effort all of it is.
  carb_percent_at_rest: Percent = 20,

  // How fast water leaves the stomach at rest.
  gut_ml_per_hour: HourlyRate = 1200,
  // How fast food leaves the stomach at rest.
  gut_kcal_per_hour: HourlyRate = 360,
  // What's left of those two rates at full effort.
  gut_percent_flat_out: Percent = 30,
}
