// What the runner means to do.

import ./limits { EffortPercent, MetresPerHour }
import ./pack { Food }
import ./rates { BodyRates, HourlyRate }
import ./route { Stage }
import ./rules/endings { has_nights }
import ./units { Grams, Millilitres, Minutes }

pub data LegPlan {
  // How much water to have on filling up where the leg begins. Any more is poured away.
  water_ml: Millilitres,
  // How long to rest there after filling up.
  rest_minutes: Minutes,
  // A speed for each of the leg's segments, in metres an hour. With an effort, they're top speeds.
  speeds: List<MetresPerHour>,
  // If this is given, each step is planned at the fastest speed whose work is within this share of
  // full effort, on that ground and with the load as the step begins.
  effort_percent: EffortPercent? = none,
  // Whether to fill the bottles back up to `water_ml` as the rest ends, from what's left of the
  // checkpoint's ration. With no rest, it changes nothing.
  tops_up: Bool = false,
}

// How the runner drinks on the course, running or resting.
pub type Drinking =
  // Sipped steadily, while there's water and room for it.
  | ml_per_hour(HourlyRate)
  // As each step begins, the water deficit less what's already in the stomach. It never fills the
  // stomach beyond its `slows_at`.
  | to_thirst

pub data StagePlan {
  // One for each of the stage's legs.
  legs: List<LegPlan>,
  // From the start to the finish. It makes no difference in camp.
  drinking: Drinking,
  // Names of foods, with a name for each portion. They're eaten on the course in this order, and
  // any that the finish comes before stay in the pack.
  snacks: List<Text> = [],
  // The time to the first snack, and from each to the next.
  snack_every_minutes: Minutes = 45,
  // Names of foods too. The first is due at the finish, and they're spread evenly over the camp.
  camp_meals: List<Text> = [],
}

pub data Plan {
  // All that's carried apart from food and water.
  gear_grams: Grams,
  foods: List<Food>,
  // One for each of the race's stages.
  stages: List<StagePlan>,
}

// Why a plan can't be tried on a race. Stages and legs are numbered from 0 here, and from 1 in the
// message.
pub type BadPlan =
  | wrong_stage_count
  | wrong_leg_count(stage: Size)
  | wrong_speed_count(stage: Size, leg: Size)
  | repeated_food(Text)
  | unknown_food(Text)
  // A portion on a menu is larger than the stomach, so it would hold up all that come after it.
  | portion_too_large(Text)
  // The food weighs over a tonne. Without a bound, the cost of carrying it could overflow.
  | food_too_heavy
  // This stage's next start isn't later than its cutoff, so a finisher could be left with no camp.
  | next_start_too_early(stage: Size)
  // This stage's weather runs out before its next start.
  | weather_too_short(stage: Size)

pub BadPlan is Shown {
  fn text(self) -> Text {
    match self {
      :wrong_stage_count => "the plan and the race have different numbers of stages"
      :wrong_leg_count(stage) => "stage {stage + 1} needs one plan for each leg"
      :wrong_speed_count(stage, leg) =>
        "leg {leg + 1} of stage {stage + 1} needs one speed for each segment"
      :repeated_food(name) => "two foods are called {name}"
      :unknown_food(name) => "{name} is on a menu, but isn't one of the plan's foods"
      :portion_too_large(name) => "a portion of {name} is more than the stomach holds"
      :food_too_heavy => "the food weighs more than a tonne"
      :next_start_too_early(stage) =>
        "the next start of stage {stage + 1} has to be later than its cutoff"
      :weather_too_short(stage) =>
        "the weather of stage {stage + 1} has to last until its next start"
    }
  }
}

pub spec fn Plan.fits(self, race: [Stage], rates: BodyRates) -> Bool {
  @stages.size == race.size
    and has_distinct_names(@foods)
    and @foods.sum(food => food.grams * food.portions) <= 1_000_000
    and every i, plan in @stages { plan.fits(race[i], @foods, rates) }
}

spec fn has_distinct_names(foods: [Food]) -> Bool {
  every j in 0..foods.size {
    every i in 0..j { foods[i].name != foods[j].name }
  }
}

spec fn StagePlan.fits(self, stage: Stage, foods: [Food], rates: BodyRates) -> Bool {
  @legs.size == stage.legs.size
    and (every i, leg in @legs { leg.speeds.size == stage.legs[i].segments.size })
    and every name in @snacks + @camp_meals {
      any food in foods {
        food.name == name and food.grams <= rates.stomach_ml.stops_at
      }
    }
}

pub fn Plan.validate(self, race: [Stage], rates: BodyRates) fails BadPlan {
  claim succeeds == @fits(race, rates)

  if @stages.size != race.size { fail :wrong_stage_count }

  var portion_grams = Map<Text, Grams>(), total: Grams = 0
  for at, food in @foods {
    invariant every earlier in @foods[..at] { portion_grams.get(earlier.name) == earlier.grams }
    invariant every name, _ in portion_grams {
      any earlier in @foods[..at] { earlier.name == name }
    }

    if portion_grams.has(food.name) { fail :repeated_food(food.name) }
    portion_grams[food.name] = food.grams
    total = Grams.of(total + food.grams * food.portions) else fail :food_too_heavy
  }

  for stage, plan in @stages {
    if plan.legs.size != race[stage].legs.size { fail :wrong_leg_count(stage) }
    for leg, route in race[stage].legs {
      if plan.legs[leg].speeds.size != route.segments.size { fail :wrong_speed_count(stage, leg) }
    }

    for name in plan.snacks + plan.camp_meals {
      grams = portion_grams.get(name) else fail :unknown_food(name)
      if grams > rates.stomach_ml.stops_at { fail :portion_too_large(name) }
    }
  }
}

// The last stage has no night, so its next start can be anything.
pub fn validate_nights(race: [Stage]) fails BadPlan {
  claim succeeds == has_nights(race)

  for at in 0..race.size - 1 {
    stage = race[at]
    if stage.next_start_minutes <= stage.cutoff_minutes { fail :next_start_too_early(at) }
    if stage.next_start_minutes > stage.hourly_weather.size * 60 { fail :weather_too_short(at) }
  }
}
