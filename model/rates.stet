// What the caller assumes about the imagined runner's body.

import ./units { Grams, Kilocalories, Percent }

pub type BodyGrams = Grams where it >= 20_000
pub type HourlyRate = Int where 0 <= it <= 5000
pub type AirRate = Int where 0 <= it <= 200
pub type WorkRate = Int where 1 <= it <= 5000
pub type RunningCost = Int where 1 <= it <= 10_000
pub type ClimbingCost = Int where 0 <= it <= 100
pub type LowGlycogen = Kilocalories where it >= 1
pub type Level = Int where 0 <= it <= 100_000

// Between these two levels of a strain, the work that's allowed falls steadily from all to none.
pub data Tolerance { slows_at: Level, stops_at: Level }
  where slows_at < stops_at, "slows_at has to be below stops_at"

// The defaults are guesses that make a plausible story. They weren't measured on anyone.
pub data BodyRates {
  grams: BodyGrams = 70_000,
  // The cost of firm, level ground, in thousandths of a kcal for each kg that's moved a km.
  running_cost: RunningCost = 950,
  // The cost of climbing, in thousandths of a kcal for each kg that's raised a metre.
  climbing_cost: ClimbingCost = 9,

  // What the body burns while it does nothing.
  resting_kcal_per_hour: HourlyRate = 75,
  // The most that a fresh runner can burn on moving. This is full effort.
  max_work_kcal_per_hour: WorkRate = 900,
  // The glycogen store when it's full, as it is when the race begins.
  glycogen_kcal: Kilocalories = 2000,
  // The share of fuel that's glycogen at rest. At full effort all of it is.
  carb_percent_at_rest: Percent = 20,

  // How fast water leaves the stomach at rest.
  gut_ml_per_hour: HourlyRate = 1200,
  // How fast food leaves the stomach at rest.
  gut_kcal_per_hour: HourlyRate = 360,
  // What's left of those two rates at full effort.
  gut_percent_flat_out: Percent = 30,

  // Sweat rises with the core temperature, and reaches this at 1.5 °C above normal.
  max_sweat_ml_per_hour: HourlyRate = 1500,
  // Water that's lost in other ways, such as breath.
  resting_ml_per_hour: HourlyRate = 50,
  // The heat that passes between skin and air, for each °C between them.
  air_kcal_per_hour_per_degree: AirRate = 12,
  // The heat that's taken in from sunshine of 1,000 W/m².
  full_sun_kcal_per_hour: HourlyRate = 110,

  // The rise in core temperature, in thousandths of a °C. Reaching `stops_at` ends the race.
  heat_millidegrees: Tolerance = Tolerance { slows_at: 1200, stops_at: 3000 },
  // The water deficit. Reaching `stops_at` ends the race.
  water_deficit_ml: Tolerance = Tolerance { slows_at: 1400, stops_at: 6000 },
  // What's in the stomach, with a gram of food as a millilitre. It holds no more than `stops_at`.
  stomach_ml: Tolerance = Tolerance { slows_at: 500, stops_at: 1500 },
  // Below this much glycogen, the work that's allowed falls steadily.
  low_glycogen_kcal: LowGlycogen = 600,
  // The share of full effort that's still allowed with no glycogen.
  work_percent_on_fat: Percent = 40,
}
