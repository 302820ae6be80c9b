// The model's formulas, stated again for the claims. They share no code with the model, so that a
// slip in one can't change the other.

import ./heat { Weather }
import ./limits { Condition, Limit, Pace }
import ./rates { BodyRates, Tolerance }
import ./route { Segment, Stage }
import ./stomach { Nutrients }

// In a step, a stomach passes on all that it can at this effort, and no more. It may be a unit
// short, since carbohydrate and fat are each rounded down. Food's weight leaves with its energy.
pub spec fn is_digested(
  before: Nutrients,
  after: Nutrients,
  rates: BodyRates,
  effort: Int,
  ms: Int,
) -> Bool {
  held = before.carbs + before.fat
  water = min(before.water, gut_allowance(rates.gut_ml_per_hour, rates, effort, ms))
  energy = min(held, gut_allowance(rates.gut_kcal_per_hour, rates, effort, ms))
  solids = if energy >= held { before.solids } else { before.solids * energy / held }
  before.water - after.water == water
    and energy - 1 <= held - after.carbs - after.fat <= energy
    and before.solids - after.solids == solids
}

// This is in millionths of the unit of `per_hour_at_rest`.
spec fn gut_allowance(per_hour_at_rest: Int, rates: BodyRates, effort: Int, ms: Int) -> Int {
  lost_flat_out = per_hour_at_rest * 10_000 * (100 - rates.gut_percent_flat_out)
  per_hour = per_hour_at_rest * 1_000_000 - lost_flat_out * (effort * effort) / 1_000_000
  per_hour * ms / 3_600_000
}

pub spec fn is_within_a_minute(from_ms: Int, ms: Int) -> Bool { from_ms % 60_000 + ms <= 60_000 }

pub spec fn is_weather_at(weather: Weather, stage: Stage, now_ms: Int, is_shaded: Bool) -> Bool {
  given = stage.hourly_weather.get(now_ms / 3_600_000) else return false
  weather.celsius == given.celsius
    and weather.humidity_percent == given.humidity_percent
    and weather.sun_watts == if is_shaded { 0 } else { given.sun_watts }
}

// What a kilometre of this segment costs, in thousandths of a kcal.
pub spec fn cost_per_km(rates: BodyRates, load_grams: Int, segment: Segment) -> Int {
  grams = rates.grams + load_grams
  (grams * rates.running_cost * segment.ground_cost_percent + 99_999) / 100_000
    + grams * rates.climbing_cost * segment.climb_mm / (1000 * segment.metres)
}

// With an effort, the planned speed is the fastest within it, but from 1 up to the plan's speed.
pub spec fn is_planned_speed(
  speed: Int,
  given: Int,
  effort: Int?,
  rates: BodyRates,
  cost: Int,
) -> Bool {
  opaque
  percent = effort else return speed == given
  work = rates.max_work_kcal_per_hour * 10_000 * percent
  1 <= speed <= given
    and (speed == 1 or speed * cost <= work)
    and (speed == given or (speed + 1) * cost > work)
}

// The most that a limit lets the runner burn on moving, in millionths of a kcal an hour.
pub spec fn work_limit(rates: BodyRates, condition: Condition, limit: Limit) -> Int {
  opaque
  full = rates.max_work_kcal_per_hour * 1_000_000
  on_fat = rates.max_work_kcal_per_hour * 10_000 * rates.work_percent_on_fat
  low = rates.low_glycogen_kcal
  match limit {
    :effort => full
    :heat => share_left(full, rates.heat_millidegrees, condition.core_rise_millidegrees)
    :water => share_left(full, rates.water_deficit_ml, condition.water_deficit_ml)
    :fuel => if condition.glycogen_kcal >= low {
      full
    } else {
      on_fat + (full - on_fat) * condition.glycogen_kcal / low
    }
    :stomach => share_left(full, rates.stomach_ml, condition.stomach_ml)
  }
}

spec fn share_left(work: Int, tolerance: Tolerance, level: Int) -> Int {
  span = tolerance.stops_at - tolerance.slows_at
  margin = tolerance.stops_at - level
  if margin >= span { work } else if margin <= 0 { 0 } else { work * margin / span }
}

// **Named slowdowns.** Every limit allows this speed. If one is named, it's the tightest, and it
// wouldn't allow another metre an hour.
pub spec fn is_fastest_allowed(
  pace: Pace,
  rates: BodyRates,
  condition: Condition,
  cost: Int,
) -> Bool {
  opaque
  every limit: Limit {
    allowed = work_limit(rates, condition, limit)
    pace.speed * cost <= allowed
      and if pace.limit is some(named) {
        least = work_limit(rates, condition, named)
        least <= allowed and (pace.speed + 1) * cost > least
      }
  }
}
