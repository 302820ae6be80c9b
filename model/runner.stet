// The whole runner. Food and water go one way: from the pack and the bottles, through the stomach,
// into the body.

import ./body { Body, effort_of }
import ./bottles { Bottles, Filling }
import ./heat { Weather }
import ./laws { cost_per_km, is_digested, work_limit }
import ./limits { CaloriesPerKm, Condition }
import ./pack { Pack }
import ./rates { BodyRates }
import ./route { Segment }
import ./stomach { Nutrients, Stomach }
import ./units { Micrograms, Millicalories, Millilitres, StepMs, in_step, micro }

pub type Runner {
  pub readonly rates: BodyRates,
  pub readonly pack: Pack,
  pub readonly bottles: Bottles,
  pub readonly stomach: Stomach,
  pub readonly body: Body,
}
  // **Stomach first.** The body has absorbed just what was swallowed and has left the stomach.
  claim @body.water_absorbed == @bottles.drunk - @stomach.contents.water
  claim @body.energy_absorbed
    == @pack.supplies.sum(supply => supply.eaten * supply.food.kcal) * 1_000_000
      - @stomach.contents.carbs
      - @stomach.contents.fat
  claim @stomach.contents.mass() <= @rates.stomach_ml.stops_at * 1_000_000
  claim every method { @rates == old @rates }
  claim every method except [pass_time] { identical(@body, old @body) }
  // Only carbohydrate that has left the stomach refills glycogen.
  claim every method {
    @body.glycogen - old @body.glycogen
      <= (@pack.eaten_carbs() - @stomach.contents.carbs)
        - ((old @pack).eaten_carbs() - old @stomach.contents.carbs)
  }
  // **Only what's packed.**
  claim every method { @pack.packing() == (old @pack).packing() }
  // **No fresh start.**
  claim every method { @descends_from(old self) }
  // **Rations.**
  claim every method except [fill_bottles] { @bottles.taken_ml == old @bottles.taken_ml }

// No total has fallen, and only what was absorbed has made up for water or glycogen.
pub spec fn Runner.descends_from(self, earlier: Runner) -> Bool {
  lost = @body.water_lost - earlier.body.water_lost
  absorbed = @body.water_absorbed - earlier.body.water_absorbed
  fed = @body.energy_absorbed - earlier.body.energy_absorbed
  @body.water_deficit >= earlier.body.water_deficit + lost - absorbed
    and @body.glycogen <= earlier.body.glycogen + fed
    and lost >= 0
    and absorbed >= 0
    and fed >= 0
    and @body.burned >= earlier.body.burned
    and @bottles.drunk >= earlier.bottles.drunk
    and @pack.supplies.sum(supply => supply.eaten * supply.food.kcal)
      >= earlier.pack.supplies.sum(supply => supply.eaten * supply.food.kcal)
}

// A rested runner, with empty bottles and an empty stomach.
pub fn Runner.new(rates: BodyRates, take pack: Pack) -> Runner {
  require every supply in pack.supplies { supply.eaten == 0 }

  Runner { rates, pack, bottles: Bottles(), stomach: Stomach(), body: Body(rates) }
}

pub spec fn Runner.is_in(self, condition: Condition) -> Bool {
  calories_per_degree = @rates.grams * 830 / 1000
  condition.core_rise_millidegrees == @body.stored_heat / calories_per_degree
    and condition.water_deficit_ml == @body.water_deficit / 1_000_000
    and condition.glycogen_kcal == @body.glycogen / 1_000_000
    and condition.stomach_ml == (@stomach.contents.water + @stomach.contents.solids) / 1_000_000
}

pub fn Runner.condition(self) -> Condition {
  claim @is_in(result)

  Condition {
    core_rise_millidegrees: @body.core_rise(@rates),
    water_deficit_ml: @body.water_deficit / micro,
    glycogen_kcal: @body.glycogen / micro,
    stomach_ml: @stomach.contents.mass() / micro,
  }
}

// The load, in a form that proofs can use.
pub spec fn Runner.carried(self) -> Int {
  (@pack.gear_grams + @pack.food_grams()) * 1_000_000
    + @bottles.water
    + @stomach.contents.water
    + @stomach.contents.solids
}

// What's in the stomach counts, or swallowing would help at once by lightening the pack.
pub fn Runner.load(self) -> Int {
  claim result == @carried()

  @pack.grams() * micro + @bottles.water + @stomach.contents.mass()
}

pub fn Runner.cost_of(self, segment: Segment) -> CaloriesPerKm {
  claim result == cost_per_km(@rates, @carried() / 1_000_000, segment)

  grams = @rates.grams + @load() / micro
  level = (grams * @rates.running_cost * segment.ground_cost_percent).ceil_div(1000 * 100)
  level + grams * @rates.climbing_cost * segment.climb_mm / (segment.metres * 1000)
}

// How much of the water deficit isn't already on its way.
pub fn Runner.thirst(self) -> Micrograms { max(@body.water_deficit - @stomach.contents.water, 0) }

fn Runner.stomach_room(self) -> Int {
  @rates.stomach_ml.stops_at * micro - @stomach.contents.mass()
}

pub fn Runner.fill_bottles(edit self, offered_ml: Millilitres, wanted_ml: Millilitres?) -> Filling {
  @bottles.fill(offered_ml, wanted_ml)
}

// Drinks as much of `wanted` as the bottles hold and the stomach has room for.
pub fn Runner.drink(edit self, wanted: Micrograms) {
  claim @carried() == (old self).carried()
  claim @bottles.drunk - old @bottles.drunk
    == min(min(wanted, old @bottles.water), (old self).stomach_room())

  water = @bottles.draw(min(wanted, @stomach_room()))
  @stomach.swallow(Nutrients { water })
}

// Drinks what the body lacks, but stops where the stomach would begin to slow the runner.
pub fn Runner.drink_to_thirst(edit self) {
  // **Only to thirst.** After a drink, no more water is on its way than the body lacks, and the
  // stomach still allows full effort.
  claim if @bottles.drunk > old @bottles.drunk {
    @stomach.contents.water <= @body.water_deficit and every condition: Condition {
      if @is_in(condition) {
        work_limit(@rates, condition, :stomach) == work_limit(@rates, condition, :effort)
      }
    }
  }

  comfortable_room = max(@rates.stomach_ml.slows_at * micro - @stomach.contents.mass(), 0)
  @drink(min(@thirst(), comfortable_room))
}

// The runner is thirsty and has water, but food alone leaves `drink_to_thirst` no room.
pub fn Runner.is_too_full_of_food_to_drink(self) -> Bool {
  food = @stomach.contents.solids
  food > 0
    and food >= @rates.stomach_ml.slows_at * micro
    and @thirst() >= micro
    and @bottles.water >= micro
}

pub type Bite = eaten | no_room | none_left

pub fn Runner.eat(edit self, name: Str) -> Bite {
  claim @carried() == (old self).carried()
  claim @pack.portions_eaten()
    == (old @pack).portions_eaten() + if result is :eaten { 1 } else { 0 }
  claim (result is :none_left) == not (old @pack).has_left(name)
  claim every other: Text {
    if @pack.has_left(other) { (old @pack).has_left(other) }
  }

  at = @pack.find(name) else return :none_left
  portion = Nutrients.in_portion(@pack.supplies[at].food)
  if portion.mass() > @stomach_room() { return :no_room }

  @pack.take_portion(at)
  @stomach.swallow(portion)
  :eaten
}

// Lives through one step. `work` is what moving costs in an hour.
pub fn Runner.pass_time(edit self, work: Millicalories, weather: Weather, ms: StepMs) {
  // **Stomach first.** The body gains no more than the stomach loses.
  claim old @body.water_deficit - @body.water_deficit
    <= old @stomach.contents.water - @stomach.contents.water
  claim @body.glycogen - old @body.glycogen <= old @stomach.contents.carbs - @stomach.contents.carbs

  // It loses what it can pass on at this very effort.
  claim is_digested(
    old @stomach.contents,
    @stomach.contents,
    @rates,
    effort: work / (@rates.max_work_kcal_per_hour * 1000),
    ms,
  )

  @body.exert(@rates, work, weather, ms)
  absorbed = @stomach.release(@rates, effort_of(@rates, work), ms)
  @body.absorb(@rates, absorbed)
}

// **Kinder air.** This is here for its claim, which can't itself take two steps.
pub fn kinder_air_is_no_hotter(
  runner: Runner,
  work: Millicalories,
  kinder: Weather,
  harsher: Weather,
  ms: StepMs,
) -> Bool {
  require kinder.sun_watts == harsher.sun_watts
  require kinder.celsius <= harsher.celsius and kinder.vapour() <= harsher.vapour()

  claim result

  spec rise = runner.body.core_rise(runner.rates)
  proof heat.drier_air_cools_no_less(
    in_step(heat.sweat_rate(runner.rates, rise), ms),
    kinder,
    harsher,
  )

  var cooler = copy runner, hotter = copy runner
  cooler.pass_time(work, kinder, ms)
  hotter.pass_time(work, harsher, ms)
  cooler.condition().core_rise_millidegrees <= hotter.condition().core_rise_millidegrees
}
