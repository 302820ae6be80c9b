// The model counts in whole numbers, so that its books balance exactly. Callers use grams,
// millilitres and kilocalories, and the model uses thousandths of those.

pub const milli = 1000

// A millilitre of water weighs a gram, so this measures water too.
pub type Milligrams = Int where it >= 0

// Thousandths of a kilocalorie.
pub type Calories = Int where it >= 0

// The upper ends are far beyond any race. They're there to keep the arithmetic within 64 bits.
pub type Grams = Int where 0 <= it <= 1_000_000
pub type Millilitres = Int where 0 <= it <= 1_000_000
pub type Kilocalories = Int where 0 <= it <= 100_000
pub type Percent = Int where 0 <= it <= 100
