// Shares out a cast's water. Every volume is in whole milliliters.

pub type BottleSize = Int where 1 <= it <= 100_000
pub type Volume = Int where 0 <= it <= 1_000_000

// Returns the firing that a covered request for `depth` draws from.
pub fn source(firings: [Int], depth: Int) -> Int? {
  firings.min_by(firing => ((firing - depth).abs(), -firing))
}
