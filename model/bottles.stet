// The runner's water, and an account of where it went.

import ./units { Micrograms, Millilitres, micro }

pub type Bottles {
  pub readonly water: Micrograms = 0,
  pub readonly taken_ml: Int = 0,
  pub readonly drunk: Micrograms = 0,
  pub readonly poured_away: Micrograms = 0,
  pub readonly spilled: Micrograms = 0,
}
  // **Rations.** All of the water came from `fill`.
  claim @water + @drunk + @poured_away + @spilled == @taken_ml * 1_000_000
  claim every method except [fill] { @taken_ml == old @taken_ml }

pub fn Bottles.new() -> Bottles { Bottles {} }

// What happened at one refill or top-up.
pub data Filling {
  taken_ml: Millilitres = 0,
  // What the bottles already held beyond what was wanted.
  poured_away: Micrograms = 0,
  // Water is taken in whole millilitres, and these are the odd drops that weren't wanted.
  spilled: Micrograms = 0,
}

// Brings the water as near to `wanted_ml` as `offered_ml` allows. With no `wanted_ml`, takes all
// that's offered.
pub fn Bottles.fill(edit self, offered_ml: Millilitres, wanted_ml: Millilitres?) -> Filling {
  // **Rations.**
  claim result.taken_ml <= offered_ml
  claim @taken_ml == old @taken_ml + result.taken_ml

  // The runner leaves short of water only if the ration is used up.
  claim result.taken_ml == offered_ml or (wanted_ml is some(ml) and @water == ml * 1_000_000)
  claim if wanted_ml is some(ml) { @water <= ml * 1_000_000 }

  available = @water + offered_ml * micro
  kept = if wanted_ml is some(ml) { min(ml * micro, available) } else { available }
  gained = max(kept - @water, 0)
  taken_ml = gained.ceil_div(micro)
  filling = Filling {
    taken_ml,
    poured_away: max(@water - kept, 0),
    spilled: taken_ml * micro - gained,
  }

  @water = kept
  @taken_ml += taken_ml
  @poured_away += filling.poured_away
  @spilled += filling.spilled
  filling
}

// Returns what was wanted, or all that's left if that's less.
pub fn Bottles.draw(edit self, wanted: Micrograms) -> Micrograms {
  drawn = min(wanted, @water)
  @water -= drawn
  @drunk += drawn
  drawn
}
