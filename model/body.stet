// The runner's body beyond the stomach.

import ./rates { BodyRates }
import ./stomach { Nutrients }
import ./units { Calories, Effort, StepMs, by_effort, full_effort, in_step, milli }

pub type Body {
  pub readonly glycogen: Calories,
  pub readonly burned: Calories = 0,
  pub readonly energy_absorbed: Calories = 0,
}

// A rested body.
pub fn Body.new(rates: BodyRates) -> Body { Body { glycogen: rates.glycogen_kcal * milli } }

// Carbohydrate that doesn't fit in the glycogen store is kept as fat, which never runs out.
pub fn Body.absorb(edit self, rates: BodyRates, nutrients: Nutrients) {
  @glycogen = min(@glycogen + nutrients.carbs, rates.glycogen_kcal * milli)
  @energy_absorbed += nutrients.energy()
}

// Pays for one step. `work` is what moving costs in an hour.
pub fn Body.exert(edit self, rates: BodyRates, work: Calories, ms: StepMs) {
  claim @glycogen <= old @glycogen

  burned = in_step(rates.resting_kcal_per_hour * milli + work, ms)
  carbs: Calories =
    by_effort(burned * rates.carb_percent_at_rest / 100, burned, effort_of(rates, work))
  @glycogen -= min(carbs, @glycogen)  // Fat pays for the rest.
  @burned += burned
}

pub fn effort_of(rates: BodyRates, work: Calories) -> Effort {
  require work <= rates.max_work_kcal_per_hour * milli

  work * full_effort / (rates.max_work_kcal_per_hour * milli)
}
