// What the caller assumes about the imagined runner's body.

import ./units { Grams, Kilocalories, Percent }

pub type BodyGrams = Grams where it >= 20_000
pub type HourlyRate = Int where 0 <= it <= 5000
pub type AirRate = Int where 0 <= it <= 200
pub type WorkRate = Int where 1 <= it <= 5000

// The defaults are guesses that make a plausible story. They weren't measured on anyone.
pub data BodyRates {
  grams: BodyGrams = 70_000,

  // What the body burns while it does nothing.
  resting_kcal_per_hour: HourlyRate = 75,
  // The most that a fresh runner can burn on moving. This is full effort.
  max_work_kcal_per_hour: WorkRate = 900,
  // The glycogen store when it's full, as it is when the race begins.
  glycogen_kcal: Kilocalories = 2000,
  // The share of fuel that's glycogen at rest. At full effort all of it is.
  carb_percent_at_rest: Percent = 20,

  // How fast water leaves the stomach at rest.
  gut_ml_per_hour: HourlyRate = 1200,
  // How fast food leaves the stomach at rest.
  gut_kcal_per_hour: HourlyRate = 360,
  // What's left of those two rates at full effort.
  gut_percent_flat_out: Percent = 30,

  // Sweat rises with the core temperature, and reaches this at 1.5 °C above normal.
  max_sweat_ml_per_hour: HourlyRate = 1500,
  // Water that's lost in other ways, such as breath.
  resting_ml_per_hour: HourlyRate = 50,
  // The heat that passes between skin and air, for each °C between them.
  air_kcal_per_hour_per_degree: AirRate = 12,
  // The heat that's taken in from sunshine of 1,000 W/m².
  full_sun_kcal_per_hour: HourlyRate = 110,
}
