// The food and gear on the runner's back. Nothing is added once the race has begun.

import ./units { Grams, Kilocalories, Percent }

// One kind of food. Its weight and energy are those of one portion.
pub data Food {
  name: Text,
  grams: Grams,
  kcal: Kilocalories,
  // The share of its energy that can refill glycogen. The rest counts as fat.
  carb_percent: Percent,
  // How many portions are packed for the whole race.
  portions: u16,
}

// A food, and how many of its portions are gone.
pub data Supply { food: Food, eaten: Size }

pub fn Supply.left(self) -> Int { Int(@food.portions) - @eaten }

pub type Pack { pub readonly gear_grams: Grams, pub readonly supplies: List<Supply> }
  // **Only what's packed.**
  claim every supply in @supplies { supply.eaten <= supply.food.portions }
  claim every method { @packing() == (old self).packing() }

pub fn Pack.new(gear_grams: Grams, foods: [Food]) -> Pack {
  claim result.packing() == Packing { gear_grams, foods }
  claim every supply in result.supplies { supply.eaten == 0 }

  Pack { gear_grams, supplies: foods.map(food => Supply { food, eaten: 0 }) }
}

// What was packed before the race.
pub spec data Packing { gear_grams: Int, foods: List<Food> }

pub spec fn Pack.packing(self) -> Packing {
  Packing { gear_grams: @gear_grams, foods: @supplies.map(supply => supply.food) }
}

pub fn Pack.grams(self) -> Int {
  @gear_grams + @supplies.sum(supply => supply.left() * supply.food.grams)
}

pub fn Pack.eaten_kcal(self) -> Int { @supplies.sum(supply => supply.eaten * supply.food.kcal) }

// How many portions of each food are gone.
pub spec fn Pack.eaten(self) -> [Int] { @supplies.map(supply => Int(supply.eaten)) }

pub spec fn Pack.food_grams(self) -> Int {
  @supplies.sum(supply => (supply.food.portions - supply.eaten) * supply.food.grams)
}

pub spec fn Pack.has_left(self, name: Str) -> Bool {
  any supply in @supplies {
    supply.food.name == name and supply.eaten < supply.food.portions
  }
}

pub spec fn Pack.portions_eaten(self) -> Int { @supplies.sum(supply => supply.eaten) }

// In millionths of a kcal.
pub spec fn Pack.eaten_carbs(self) -> Int {
  @supplies.sum(supply => supply.eaten * (supply.food.kcal * supply.food.carb_percent * 10_000))
}

// Returns the position of the food with this name, unless none of it is left.
pub fn Pack.find(self, name: Str) -> Size? {
  @supplies.find_where(supply => supply.food.name == name and supply.left() > 0)
}

pub fn Pack.take_portion(edit self, at: Size) {
  require at < @supplies.size and @supplies[at].left() > 0

  claim @grams() == (old self).grams() - @supplies[at].food.grams
  claim @eaten_kcal() == (old self).eaten_kcal() + @supplies[at].food.kcal

  @supplies[at].eaten += 1
}
