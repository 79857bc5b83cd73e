// The world's measures. A leaf is about 20 units long and an ant 2, and y runs down.
import random { Rng }

// The world moves in steps of this many seconds.
pub const tick: F32 = 1.0 / 60.0

// A day and a night last this long.
pub const day_seconds = 300

pub fn ticks_in(seconds: Int) -> Int { seconds * 60 }

// A length as the rules keep it. It's rounded up, so that no gap seems narrower than it is.
pub fn hundredths(length: F32) -> Size {
  // Rounding never takes a length past the limit for touching, for air in a chain or for earshot.
  claim if length >= 0 { (result <= 50) == (length <= 0.5) }
  claim if length >= 0 { (result <= 100) == (length <= 1) }
  claim if length >= 0 { (result <= 2400) == (length <= 24) }

  (length * 100).ceil().to_int_clamped(0, 1_000_000)
}

pub fn random_between(edit rng: Rng, low: F32, high: F32) -> F32 {
  low + (high - low) * F32(rng.float())
}
