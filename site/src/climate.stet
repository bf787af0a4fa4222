// An ice age comes and goes in each hundred thousand years.
import math
import shading { mix, sin, smoothstep }

pub const cycle_years = 100_000

// Both run from 0 to 1.
pub data Climate { cold: F32, rain: F32 }

pub fn in_year(year: Int) -> Climate {
  phase = F32(year.floor_mod(cycle_years)) / F32(cycle_years)
  cold = smoothstep(0.42, 0.52, phase) * smoothstep(0.74, 0.66, phase)
  showers = 0.65 - sin(phase * 11 * math.tau) * 0.35
  Climate { cold, rain: showers * mix(1, 0.6, cold) }
}

expect in_year(0).cold == 0 and in_year(60_000).cold == 1 and in_year(90_000).cold == 0

test "the rain never stops" (year: Int) { expect 0.1 < in_year(year).rain <= 1 }
