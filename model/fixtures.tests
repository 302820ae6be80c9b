// The weather, ground and foods that the tests share.

import ./heat { Celsius, SunWatts, Weather }
import ./pack { Food }
import ./route { Length, Segment }
import ./units { Percent }

pub const mild = Weather { celsius: 20, humidity_percent: 20, sun_watts: 0 }
pub const warm = Weather { celsius: 25, humidity_percent: 15, sun_watts: 500 }
pub const noon = Weather { celsius: 42, humidity_percent: 10, sun_watts: 1000 }

// Unless it's told otherwise, this is dry shade, as warm as skin.
pub fn air(
  celsius: Celsius = 35,
  humidity_percent: Percent = 15,
  sun_watts: SunWatts = 0,
) -> Weather {
  Weather { celsius, humidity_percent, sun_watts }
}

// Firm, level ground.
pub fn track(metres: Length) -> Segment {
  Segment { metres, climb_mm: 0, ground_cost_percent: 100 }
}

// These are the demo's.
pub const dates = Food { name: "dates", grams: 45, kcal: 130, carb_percent: 95, portions: 1 }

// These have round numbers.
pub const sweets = Food { name: "sweets", grams: 50, kcal: 150, carb_percent: 100, portions: 3 }

// Either is enough to slow a runner with the default stomach, and two big ones don't fit in it.
pub const small_loaf = Food {
  name: "small loaf",
  grams: 600,
  kcal: 600,
  carb_percent: 50,
  portions: 1,
}

pub const big_loaf = Food {
  name: "big loaf",
  grams: 1000,
  kcal: 3000,
  carb_percent: 60,
  portions: 1,
}
