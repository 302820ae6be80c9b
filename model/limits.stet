// Decides how fast the runner can go, and which limit is to blame if that's slower than planned.

import ./heat { Millidegrees }
import ./laws { is_fastest_allowed, is_planned_speed, work_limit }
import ./rates { BodyRates, Tolerance }
import ./units { Millicalories, micro }

// What can force a runner to slow down.
pub type Limit =
  // The planned speed takes more than full effort, on this ground and with this load.
  | effort
  // The core is too hot.
  | heat
  // Too much water has been lost.
  | water
  // Glycogen is low.
  | fuel
  // The stomach is too full.
  | stomach

pub type Amount = Int where it >= 0

// How the runner is doing at one moment.
pub data Condition {
  core_rise_millidegrees: Millidegrees,
  water_deficit_ml: Amount,
  glycogen_kcal: Amount,
  stomach_ml: Amount,
}

pub type MetresPerHour = Int where 1 <= it <= 100_000

// In thousandths of a kcal. Multiplied by a speed, it gives the Millicalories of an hour.
pub type CaloriesPerKm = Int where it >= 1

// A share of full effort.
pub type EffortPercent = Int where 1 <= it <= 100

// Returns the fastest speed whose work is within this effort, but no less than 1, and no more than
// `top_speed`.
pub fn speed_at_effort(
  rates: BodyRates,
  percent: EffortPercent,
  cost: CaloriesPerKm,
  top_speed: MetresPerHour,
) -> MetresPerHour {
  claim is_planned_speed(result, top_speed, percent, rates, cost)

  work = rates.max_work_kcal_per_hour * micro * percent / 100
  (work / cost).clamp(1, top_speed)
}

// Speeds are in metres an hour.
pub data Pace {
  planned_speed: MetresPerHour,
  speed: Amount,
  // What holds the runner below the planned speed, if anything does.
  limit: Limit?,
}
  // **Named slowdowns.**
  where speed <= planned_speed and (speed < planned_speed) == (limit is not none)

pub fn choose_pace(
  rates: BodyRates,
  condition: Condition,
  cost: CaloriesPerKm,
  planned_speed: MetresPerHour,
) -> Pace {
  claim never panics
  claim result.planned_speed == planned_speed

  claim is_fastest_allowed(result, rates, condition, cost)

  // The runner is never sent to mend something that isn't wrong.
  claim if result.limit is some(limit) {
    match limit {
      :effort => planned_speed * cost > rates.max_work_kcal_per_hour * 1_000_000
      :heat => condition.core_rise_millidegrees > rates.heat_millidegrees.slows_at
      :water => condition.water_deficit_ml > rates.water_deficit_ml.slows_at
      :fuel => condition.glycogen_kcal < rates.low_glycogen_kcal
      :stomach => condition.stomach_ml > rates.stomach_ml.slows_at
    }
  }

  limit = tightest_limit(rates, condition)
  speed = min(planned_speed, allowed_work(rates, condition, limit) / cost)
  Pace { planned_speed, speed, limit: if speed < planned_speed { limit } else { none } }
}

// A limit that's under no strain allows full effort, so a tie has to go to `effort`.
fn tightest_limit(rates: BodyRates, condition: Condition) -> Limit {
  var tightest = Limit.effort
  for limit in Limit.all {
    if allowed_work(rates, condition, limit) < allowed_work(rates, condition, tightest) {
      tightest = limit
    }
  }

  tightest
}

// Returns the most that this limit lets the runner burn on moving, in an hour.
fn allowed_work(rates: BodyRates, condition: Condition, limit: Limit) -> Millicalories {
  claim result <= rates.max_work_kcal_per_hour * 1_000_000
  claim result == work_limit(rates, condition, limit)

  full = rates.max_work_kcal_per_hour * micro
  match limit {
    :effort => full
    :heat => taper(full, rates.heat_millidegrees, condition.core_rise_millidegrees)
    :water => taper(full, rates.water_deficit_ml, condition.water_deficit_ml)
    :stomach => taper(full, rates.stomach_ml, condition.stomach_ml)
    :fuel => {
      on_fat = full * rates.work_percent_on_fat / 100
      low = rates.low_glycogen_kcal
      shortfall = low - condition.glycogen_kcal
      on_fat + taper(full - on_fat, Tolerance { slows_at: 0, stops_at: low }, shortfall)
    }
  }
}

fn taper(work: Millicalories, tolerance: Tolerance, level: Int) -> Millicalories {
  claim result <= work

  if level <= tolerance.slows_at { return work }
  if level >= tolerance.stops_at { return 0 }
  work * (tolerance.stops_at - level) / (tolerance.stops_at - tolerance.slows_at)
}

// Returns the limit that ends the race, if one does. A runner can wait out a full stomach, and walk
// on without glycogen.
pub fn stopping_limit(rates: BodyRates, condition: Condition) -> Limit? {
  if condition.core_rise_millidegrees >= rates.heat_millidegrees.stops_at { return :heat }
  if condition.water_deficit_ml >= rates.water_deficit_ml.stops_at { :water } else { none }
}
