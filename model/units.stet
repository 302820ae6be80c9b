// The model counts in whole numbers, so that its books balance exactly. Callers use grams,
// millilitres and kilocalories, and the model uses millionths of those. They have to be that small,
// because each step rounds down, and a step over a short segment lasts less than a second.

// This is for code. Claims and spec functions write out 1_000_000 on purpose, so that a slip here
// can't change them too.
pub const micro = 1_000_000

// A millilitre of water weighs a gram, so this measures water too.
pub type Micrograms = Int where it >= 0

// Millionths of a kilocalorie.
pub type Millicalories = Int where it >= 0

// The upper ends are far beyond any race. They're there to keep the arithmetic within 64 bits.
pub type Grams = Int where 0 <= it <= 1_000_000
pub type Millilitres = Int where 0 <= it <= 1_000_000
pub type Kilocalories = Int where 0 <= it <= 100_000
pub type Minutes = Int where 0 <= it <= 100_000
pub type Percent = Int where 0 <= it <= 100

pub const minute_ms = 60_000
pub const hour_ms = 3_600_000

// How long one step of the model lasts. Rates are taken to be steady during it.
pub type StepMs = Int where 1 <= it <= minute_ms

// How hard the runner is working, in thousandths of the most that they can.
pub const full_effort = 1000
pub type Effort = Int where 0 <= it <= full_effort

// Returns what an hourly rate comes to in one step.
pub fn in_step(per_hour: Int, ms: StepMs) -> Int { per_hour * ms / hour_ms }

// Moves from `at_rest` to `flat_out` with the square of the effort, so that an easy pace changes
// little, and a hard one a lot.
pub fn by_effort(at_rest: Int, flat_out: Int, effort: Effort) -> Int {
  whole = full_effort * full_effort
  at_rest + (flat_out - at_rest) * (effort * effort) / whole
}
