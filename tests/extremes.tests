// Races with numbers from all over their ranges, which have to pass the audits without overflowing.

import ./audits { audited }
import ../model/heat { Weather }
import ../model/limits { EffortPercent, MetresPerHour }
import ../model/pack { Food }
import ../model/plan { Drinking, LegPlan, Plan, StagePlan }
import ../model/rates { BodyRates, Tolerance }
import ../model/route { Checkpoint, Leg, Segment, Stage }
import ../model/units { Grams, Millilitres }

// Two stages of one segment each, with two hours to run it and the shortest night after that.
data ShortRace {
  rates: BodyRates,
  segment: Segment,
  weather: Weather,
  speed: MetresPerHour,
  gear_grams: Grams,
  // Each ration, and what's asked for.
  water_ml: Millilitres,
  drinking: Drinking,
  effort_percent: EffortPercent?,
}

// Every food that fits in the stomach is eaten twice at the start, and once in camp.
fn ShortRace.audit(self, foods: [Food]) {
  well = Checkpoint { name: "Well", ration_ml: @water_ml }
  stage = Stage {
    name: "Short",
    legs: [Leg { from: well, segments: [@segment] }],
    finish: well,
    cutoff_minutes: 120,
    next_start_minutes: 121,
    hourly_weather: List.filled(3, @weather),
  }

  menu = foods.filter(food => food.grams <= @rates.stomach_ml.stops_at).map(food => food.name)
  leg = LegPlan {
    water_ml: @water_ml,
    rest_minutes: 0,
    speeds: [@speed],
    effort_percent: @effort_percent,
  }

  plan = StagePlan {
    legs: [leg],
    drinking: @drinking,
    snacks: menu + menu,
    snack_every_minutes: 0,
    camp_meals: menu,
  }

  _ = audited([stage, stage], @rates, Plan { gear_grams: @gear_grams, foods, stages: [plan, plan] })
}

test "any short race that the types allow keeps the rules, unless its food is too heavy" (
  race: ShortRace,
  food: Food,
) {
  var is_refused = false
  race.audit([food]) catch :food_too_heavy { is_refused = true }
  expect is_refused == (food.grams * food.portions > 1_000_000)
}

test "the largest numbers don't overflow" {
  tough = Tolerance { slows_at: 99_999, stops_at: 100_000 }
  rates = BodyRates {
    grams: each(20_000, 1_000_000),
    running_cost: 10_000,
    climbing_cost: 100,
    resting_kcal_per_hour: 5000,
    max_work_kcal_per_hour: 5000,
    gut_kcal_per_hour: 5000,
    heat_millidegrees: tough,
    water_deficit_ml: tough,
    stomach_ml: tough,
  }

  race = ShortRace {
    rates,
    segment: Segment {
      metres: each(1, 1_000_000),
      climb_mm: 10_000_000,
      ground_cost_percent: 1000,
    },
    weather: Weather { celsius: 90, humidity_percent: 100, sun_watts: 2000 },
    speed: 100_000,
    gear_grams: 1_000_000,
    water_ml: 1_000_000,
    drinking: :ml_per_hour(5000),
    effort_percent: none,
  }

  feast = Food { name: "feast", grams: 100_000, kcal: 100_000, carb_percent: 50, portions: 10 }
  foods = [feast] + thousand_foods(grams: 0)
  race.audit(foods)
  ShortRace { ..race, drinking: :to_thirst, effort_percent: 100 }.audit(foods)

  too_much = each(
    foods + [Food { ..feast, name: "crumb", grams: 1, portions: 1 }],
    thousand_foods(grams: 100_000),
    thousand_foods(grams: 1_000_000),
  )
  expect race.audit(too_much) fails :food_too_heavy
}

fn thousand_foods(grams: Grams) -> List<Food> {
  List.filled_by(1000, at => Food {
    name: "{at}",
    grams,
    kcal: 100_000,
    carb_percent: 50,
    portions: 65_535,
  })
}
