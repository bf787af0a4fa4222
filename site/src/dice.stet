// Random numbers that a seed repeats. std's generator works in 64 bits, which is slow in a browser,
// and every drop rolls several times in each step.
import math { tau }
import shading { Vec2, mix }
import ./grid { Side }

pub type Dice { state: u32 }

pub fn Dice.new(seed: u32) -> Dice { Dice { state: (seed *% 0x9e3779b9) | 1 } }

// From 0 up to 1. This is Marsaglia's xorshift.
pub fn Dice.roll(edit self) -> F32 {
  @state ^= @state <<% 13
  @state ^= @state >> 17
  @state ^= @state <<% 5
  F32(@state >> 8) / 16_777_216
}

pub fn Dice.chance(edit self, probability: F32) -> Bool { @roll() < probability }
pub fn Dice.between(edit self, low: F32, high: F32) -> F32 { mix(low, high, @roll()) }
pub fn Dice.below(edit self, count: u16) -> Int { (@roll() * F32(count)).to_int_clamped(0, 65_535) }
pub fn Dice.direction(edit self) -> Vec2 { shading.direction(@roll() * tau) }

pub fn Dice.side(edit self) -> Side {
  if @chance(0.5) { -1 } else { 1 }
}

test "rolls are spread evenly from 0 up to 1" (seed: u32) {
  var dice = Dice(seed)
  rolls = List.filled_by(2000, _ => dice.roll())
  expect rolls.all(roll => 0 <= roll < 1)
  expect 350 < rolls.count(roll => roll < 0.25) < 650
}
