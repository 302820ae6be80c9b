// The runner's body beyond the stomach: its fuel, its heat and its water.

import ./heat { Weather }
import ./rates { BodyRates }
import ./stomach { Nutrients }
import ./units { Effort, Micrograms, Millicalories, StepMs, by_effort, full_effort, in_step, micro }

pub type Body {
  pub readonly glycogen: Millicalories,
  pub readonly burned: Millicalories = 0,
  pub readonly energy_absorbed: Millicalories = 0,
  // The heat that it holds beyond its normal temperature.
  pub readonly stored_heat: Millicalories = 0,
  pub readonly water_deficit: Micrograms = 0,
  pub readonly water_lost: Micrograms = 0,
  pub readonly water_absorbed: Micrograms = 0,
}
  // **No fresh start.** Only absorbed water makes up for lost water.
  claim @water_deficit >= @water_lost - @water_absorbed

// A rested body.
pub fn Body.new(rates: BodyRates) -> Body { Body { glycogen: rates.glycogen_kcal * micro } }

// Carbohydrate that doesn't fit in the glycogen store is kept as fat, which never runs out. Water
// beyond the deficit is passed, so it can't be stored up.
pub fn Body.absorb(edit self, rates: BodyRates, nutrients: Nutrients) {
  @glycogen = min(@glycogen + nutrients.carbs, rates.glycogen_kcal * micro)
  @energy_absorbed += nutrients.energy()
  @water_deficit -= min(nutrients.water, @water_deficit)
  @water_absorbed += nutrients.water
}

// Pays for one step. `work` is what moving costs in an hour.
pub fn Body.exert(edit self, rates: BodyRates, work: Millicalories, weather: Weather, ms: StepMs) {
  claim @glycogen <= old @glycogen and @water_deficit >= old @water_deficit

  burned = in_step(rates.resting_kcal_per_hour * micro + work, ms)
  carbs: Millicalories =
    by_effort(burned * rates.carb_percent_at_rest / 100, burned, effort_of(rates, work))
  @glycogen -= min(carbs, @glycogen)  // Fat pays for the rest.
  @burned += burned

  rise = @core_rise(rates)
  sweat: Micrograms = in_step(heat.sweat_rate(rates, rise), ms)
  lost = sweat + in_step(rates.resting_ml_per_hour * micro, ms)
  @water_deficit += lost
  @water_lost += lost

  // All that's burned ends up as heat. Cold isn't modelled: the runner puts on a jacket.
  gained = burned + in_step(heat.gain_from_weather(rates, weather, rise), ms)
  @stored_heat = max(@stored_heat + gained - heat.shed_by_sweat(sweat, weather), 0)
}

pub fn Body.core_rise(self, rates: BodyRates) -> heat.Millidegrees {
  heat.core_rise(rates, @stored_heat)
}

pub fn effort_of(rates: BodyRates, work: Millicalories) -> Effort {
  require work <= rates.max_work_kcal_per_hour * micro

  claim result == work / (rates.max_work_kcal_per_hour * 1000)

  work * full_effort / (rates.max_work_kcal_per_hour * micro)
}
