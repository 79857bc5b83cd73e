// The world's measures. A leaf is about 20 units long and an ant 2, and y runs down.
import random { Rng }

// The world moves in steps of this many seconds.
pub const tick: F32 = 1.0 / 60.0

// A day and a night last this long.
pub const day_seconds = 300

pub fn ticks_in(seconds: Int) -> Int { seconds * 60 }

pub const farthest = 1_000_000

// A length as the rules keep it. It's rounded up, so that no gap seems narrower than it is, and one
// that isn't a number is out of any reach.
pub fn hundredths(length: F32) -> Size {
  // Rounding never takes a length past the limit for touching, for air in a chain or for earshot.
  claim (result <= 50) == (length <= 0.5)
  claim (result <= 100) == (length <= 1)
  claim (result <= 2400) == (length <= 24)

  if length.is_nan() { return farthest }
  (length * 100).ceil().to_int_clamped(0, farthest)
}

expect hundredths(F32.nan()) == farthest

pub fn random_between(edit rng: Rng, low: F32, high: F32) -> F32 {
  low + (high - low) * F32(rng.float())
}
