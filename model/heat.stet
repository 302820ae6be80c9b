// How a body gains heat from the weather, and sheds it by sweating.

import ./rates { BodyRates }
import ./units { Micrograms, Millicalories, Percent, micro }

pub type Celsius = Int where -90 <= it <= 90
pub type SunWatts = Int where 0 <= it <= 2000

pub data Weather {
  celsius: Celsius,
  // The relative humidity, as a forecast gives it.
  humidity_percent: Percent,
  // The sunshine on a square metre. A clear desert noon has about 1,000 W.
  sun_watts: SunWatts,
}

const coldest: Celsius = -90

// The water vapour in saturated air, in thousandths of a pascal, for each degree from the coldest.
const saturation: List<Size> = List.filled_by(181, at => saturation_at(coldest + at))

// This is Magnus's formula, with Alduchov and Eskridge's constants.
fn saturation_at(celsius: Celsius) -> Size {
  pascals = 610.94 * (17.625 * F64(celsius) / (F64(celsius) + 243.04)).exp()
  (pascals * 1000.0).round().to_int() else panic("it's under an atmosphere")
}

// How much water the air holds, as the pressure of its vapour, in 100,000ths of a pascal.
pub fn Weather.vapour(self) -> Int { saturation[@celsius - coldest] * @humidity_percent }

pub type Millidegrees = Int where it >= 0

const normal_skin: Millidegrees = 35_000
const most_vapour_at_skin = saturation_at(normal_skin / 1000) * 100
const rise_for_full_sweat: Millidegrees = 1500
const calories_per_kg_per_degree = 830
const calories_per_ml_evaporated = 580

pub fn core_rise(rates: BodyRates, stored_heat: Millicalories) -> Millidegrees {
  calories_per_degree = rates.grams * calories_per_kg_per_degree / 1000
  stored_heat / calories_per_degree
}

// Returns the sweat of an hour.
pub fn sweat_rate(rates: BodyRates, rise: Millidegrees) -> Micrograms {
  rates.max_sweat_ml_per_hour * micro * min(rise, rise_for_full_sweat) / rise_for_full_sweat
}

// Returns the heat that sun and air add in an hour. It's negative if they cool the runner.
pub fn gain_from_weather(rates: BodyRates, weather: Weather, rise: Millidegrees) -> Int {
  from_air = rates.air_kcal_per_hour_per_degree * (weather.celsius * 1000 - normal_skin - rise)
  calories = from_air + rates.full_sun_kcal_per_hour * weather.sun_watts
  calories * 1000
}

// A humidity, in hundredths of a percent.
const sodden = 10_000
type Dampness = Int where 0 <= it <= sodden

// Sweat evaporates from warm skin, so what counts is how humid this air would be at that warmth.
fn dampness(weather: Weather) -> Dampness {
  min(weather.vapour() * sodden / most_vapour_at_skin, sodden)
}

// Only sweat that evaporates cools. The share that drips off is the square of the dampness.
pub fn shed_by_sweat(sweat: Micrograms, weather: Weather) -> Millicalories {
  damp = dampness(weather)
  dripped = sweat * (damp * damp) / (sodden * sodden)
  (sweat - dripped) * calories_per_ml_evaporated / 1000
}

pub proof fn drier_air_cools_no_less(sweat: Micrograms, drier: Weather, damper: Weather) {
  require drier.vapour() <= damper.vapour()

  claim shed_by_sweat(sweat, drier) >= shed_by_sweat(sweat, damper)

  // The share that drips off is the square of the dampness, and squaring keeps their order.
  prove dampness(drier) * dampness(drier) <= dampness(damper) * dampness(damper)
}
