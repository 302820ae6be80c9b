// Food and drink wait here until they're absorbed, which takes longer at high effort.

import ./laws { is_digested }
import ./pack { Food }
import ./rates { BodyRates, HourlyRate }
import ./units { Effort, Micrograms, Millicalories, Percent, StepMs, by_effort, in_step, micro }

pub data Nutrients {
  water: Micrograms = 0,
  solids: Micrograms = 0,
  carbs: Millicalories = 0,
  fat: Millicalories = 0,
}

pub fn Nutrients.in_portion(food: Food) -> Nutrients {
  claim result.carbs == food.kcal * food.carb_percent * 10_000
  claim result.carbs + result.fat == food.kcal * 1_000_000
  claim result.solids == food.grams * 1_000_000 and result.water == 0

  energy = food.kcal * micro
  carbs = energy * food.carb_percent / 100
  Nutrients { solids: food.grams * micro, carbs, fat: energy - carbs }
}

pub fn Nutrients.mass(self) -> Micrograms { @water + @solids }
pub fn Nutrients.energy(self) -> Millicalories { @carbs + @fat }

pub type Stomach { pub readonly contents: Nutrients = Nutrients {} }

pub fn Stomach.new() -> Stomach { Stomach {} }

pub fn Stomach.swallow(edit self, mouthful: Nutrients) {
  @contents.water += mouthful.water
  @contents.solids += mouthful.solids
  @contents.carbs += mouthful.carbs
  @contents.fat += mouthful.fat
}

// Removes and returns what's absorbed in one step.
pub fn Stomach.release(edit self, rates: BodyRates, effort: Effort, ms: StepMs) -> Nutrients {
  claim @contents.water + result.water == old @contents.water
  claim @contents.solids + result.solids == old @contents.solids
  claim @contents.carbs + result.carbs == old @contents.carbs
  claim @contents.fat + result.fat == old @contents.fat
  claim is_digested(old @contents, @contents, rates, effort, ms)

  water = in_step(gut_rate(rates.gut_ml_per_hour, rates.gut_percent_flat_out, effort), ms)
  energy = in_step(gut_rate(rates.gut_kcal_per_hour, rates.gut_percent_flat_out, effort), ms)

  // The food is well mixed, so each part of it leaves in proportion to its energy.
  held = @contents.energy()
  released = Nutrients {
    water: min(water, @contents.water),
    solids: share_of(@contents.solids, energy, held),
    carbs: share_of(@contents.carbs, energy, held),
    fat: share_of(@contents.fat, energy, held),
  }

  @contents.water -= released.water
  @contents.solids -= released.solids
  @contents.carbs -= released.carbs
  @contents.fat -= released.fat
  released
}

// Returns how much the stomach can pass on in an hour, in millionths of the unit of `at_rest`.
fn gut_rate(at_rest: HourlyRate, percent_flat_out: Percent, effort: Effort) -> Int {
  claim 0 <= result <= at_rest * 1_000_000
  claim result
    == at_rest * 1_000_000
      - at_rest * 10_000 * (100 - percent_flat_out) * (effort * effort) / 1_000_000

  by_effort(at_rest * micro, at_rest * micro * percent_flat_out / 100, effort)
}

pub proof fn effort_never_speeds_the_gut(
  rate: HourlyRate,
  kept: Percent,
  easy: Effort,
  hard: Effort,
) {
  require easy <= hard

  claim gut_rate(rate, kept, hard) <= gut_rate(rate, kept, easy)

  prove easy * easy <= hard * hard
}

fn share_of(amount: Int, part: Millicalories, whole: Millicalories) -> Int {
  if part >= whole { amount } else { Int(i128(amount) * part / whole) }
}
