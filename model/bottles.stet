// The runner's water, and an account of where it went.

import ./units { Micrograms, Millilitres, micro }

pub data Checkpoint {
  name: Text,
  // The most water that a runner may take here.
  ration_ml: Millilitres,
}

pub type Bottles {
  pub readonly water: Micrograms = 0,
  pub readonly taken_ml: Int = 0,
  pub readonly drunk: Micrograms = 0,
  pub readonly poured_away: Micrograms = 0,
}
  // **Rations.** All of the water came from `refill`.
  claim @water + @drunk + @poured_away == @taken_ml * micro
  claim every method except [refill] { @taken_ml == old @taken_ml }

pub fn Bottles.new() -> Bottles { Bottles {} }

// Brings the water as near to `wanted_ml` as the ration allows, pouring away any that's over it.
// With no `wanted_ml`, takes the whole ration. Returns how much was taken.
pub fn Bottles.refill(edit self, checkpoint: Checkpoint, wanted_ml: Millilitres?) -> Millilitres {
  // **Rations.**
  claim result <= checkpoint.ration_ml
  claim @taken_ml == old @taken_ml + result

  // The runner leaves short of water only if the ration is used up.
  claim result == checkpoint.ration_ml or (wanted_ml is some(ml) and @water == ml * micro)
  claim if wanted_ml is some(ml) { @water <= ml * micro }

  available = @water + checkpoint.ration_ml * micro
  kept = if wanted_ml is some(ml) { min(ml * micro, available) } else { available }

  // A ration is given in whole millilitres, and the odd drops are spilled.
  taken = max(kept - @water, 0).ceil_div(micro)
  @poured_away += @water + taken * micro - kept
  @water = kept
  @taken_ml += taken
  taken
}

// Returns what was wanted, or all that's left if that's less.
pub fn Bottles.draw(edit self, wanted: Micrograms) -> Micrograms {
  drawn = min(wanted, @water)
  @water -= drawn
  @drunk += drawn
  drawn
}
