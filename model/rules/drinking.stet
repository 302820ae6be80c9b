// What's drunk in one step on the course: **Only to thirst** and **Food in the way.** A report is
// too coarse to show these, so they compare the runner `before` the step with the runner `after`
// it.

import ../plan { Drinking }
import ../runner { Runner }

// Running or resting, the runner takes as much of the plan's sip, or of their thirst, as the
// bottles hold, and as the stomach has room for after any food.
pub spec fn drinks_as_planned(before: Runner, after: Runner, drinking: Drinking, ms: Int) -> Bool {
  drunk = drunk_between(before, after)
  filled = before.stomach.contents.water + food_in_stomach(before, after)
  match drinking {
    :ml_per_hour(rate) => {
      sip = min(rate * ms * 1_000_000 / 3_600_000, before.bottles.water)
      drunk == min(sip, before.rates.stomach_ml.stops_at * 1_000_000 - filled)
    }
    // **Only to thirst.** `Runner.drink_to_thirst` claims that this never slows the runner.
    :to_thirst => {
      sip = min(water_lacking(before), before.bottles.water)
      drunk == max(min(sip, before.rates.stomach_ml.slows_at * 1_000_000 - filled), 0)
    }
  }
}

// **Food in the way.** The step is counted in full if food is in the way, and otherwise not at all.
// So time that's counted is time without a drink, and a runner who's owed one and goes without has
// the time counted.
pub spec fn counts_food_in_the_way(
  before: Runner,
  after: Runner,
  drinking: Drinking,
  passed_ms: Int,
  counted_ms: Int,
) -> Bool {
  drunk = drunk_between(before, after)
  counted_ms == (if is_food_in_the_way(before, after, drinking) { passed_ms } else { 0 })
    and (if counted_ms > 0 { drunk == 0 })
    and (if is_owed_a_drink(before, drinking) { drunk > 0 or counted_ms == passed_ms })
}

// The runner wants a drink, and food alone leaves no room for one.
spec fn is_food_in_the_way(before: Runner, after: Runner, drinking: Drinking) -> Bool {
  food = food_in_stomach(before, after)
  wants_a_drink(before, drinking)
    and food > 0
    and food >= before.rates.stomach_ml.slows_at * 1_000_000
}

// The runner wants a drink, and only food could keep them from it. There's no water in their
// stomach, and it isn't one that never has room to drink.
spec fn is_owed_a_drink(runner: Runner, drinking: Drinking) -> Bool {
  wants_a_drink(runner, drinking)
    and runner.stomach.contents.water == 0
    and runner.rates.stomach_ml.slows_at > 0
}

spec fn drunk_between(before: Runner, after: Runner) -> Int {
  after.bottles.drunk - before.bottles.drunk
}

// The runner drinks to thirst, has a millilitre, and lacks one.
spec fn wants_a_drink(runner: Runner, drinking: Drinking) -> Bool {
  drinking is :to_thirst
    and runner.bottles.water >= 1_000_000
    and water_lacking(runner) >= 1_000_000
}

spec fn water_lacking(runner: Runner) -> Int {
  runner.body.water_deficit - runner.stomach.contents.water
}

// The food in the stomach when it's time to drink, which is just after the step's snacks.
spec fn food_in_stomach(before: Runner, after: Runner) -> Int {
  just_eaten = (before.pack.food_grams() - after.pack.food_grams()) * 1_000_000
  before.stomach.contents.solids + just_eaten
}
