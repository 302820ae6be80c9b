// The model's formulas, stated again for the claims. They share no code with the model, so that a
// slip in one can't change the other.

import ./heat { Weather }
import ./rates { BodyRates }
import ./route { Stage }
import ./stomach { Nutrients }

// In a step, a stomach passes on all that it can at this effort, and no more. It may be a calorie
// short, since carbohydrate and fat are each rounded down.
pub spec fn is_digested(
  before: Nutrients,
  after: Nutrients,
  rates: BodyRates,
  effort: Int,
  ms: Int,
) -> Bool {
  held = before.carbs + before.fat
  water = min(before.water, gut_allowance(rates.gut_ml_per_hour, rates, effort, ms))
  energy = min(held, gut_allowance(rates.gut_kcal_per_hour, rates, effort, ms))
  before.water - after.water == water and energy - 1 <= held - after.carbs - after.fat <= energy
}

// This is in thousandths of the unit of `per_hour_at_rest`.
spec fn gut_allowance(per_hour_at_rest: Int, rates: BodyRates, effort: Int, ms: Int) -> Int {
  lost_flat_out = per_hour_at_rest * 10 * (100 - rates.gut_percent_flat_out)
  (per_hour_at_rest * 1000 - lost_flat_out * (effort * effort) / 1_000_000) * ms / 3_600_000
}

pub spec fn is_within_a_minute(from_ms: Int, ms: Int) -> Bool { from_ms % 60_000 + ms <= 60_000 }

pub spec fn is_weather_at(weather: Weather, stage: Stage, now_ms: Int, is_shaded: Bool) -> Bool {
  given = stage.hourly_weather.get(now_ms / 3_600_000) else return false
  weather.celsius == given.celsius
    and weather.humidity_percent == given.humidity_percent
    and weather.sun_watts == if is_shaded { 0 } else { given.sun_watts }
}
