// Random numbers that repeat for the same seed, so that the same design always gets the same
// result. Every speck rolls at every tick, and a 32-bit hash is much quicker in a browser than
// `random`.
import shading

pub type Dice { rolls: u32 }

pub fn Dice.new(seed: u32) -> Dice { Dice { rolls: seed } }

// From 0.0 up to 1.0.
pub fn Dice.roll(edit self) -> F64 {
  @rolls = @rolls +% 1
  F64(shading.random(@rolls))
}

pub fn Dice.between(edit self, low: F64, high: F64) -> F64 { low + (high - low) * @roll() }

pub fn Dice.below(edit self, limit: Int) -> Int {
  (@roll() * F64(limit)).to_int_clamped(0, limit - 1)
}

pub fn Dice.chance(edit self, probability: F64) -> Bool { @roll() < probability }
