// Shares out a cast's water. Every volume is in whole milliliters.

pub type BottleSize = Int where 1 <= it <= 100_000
pub type Volume = Int where 0 <= it <= 1_000_000
