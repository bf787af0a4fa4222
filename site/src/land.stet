// The lie of the land before any rain falls. The water and the shaders both use these formulas, so
// the beds that look soft are the ones that wear away. Distances are in cells.
import shading { Vec2, mix, noise, sin, smoothstep, vec2 }

pub const cliff_top = 588

// The height of the ground: a rolling top, and then a cliff down to the river.
pub fn surface(x: F32) -> F32 {
  top = 76 + sin(x * 0.0105 + 2.1) * 9 + sin(x * 0.031) * 2.5 + smoothstep(420, 640, x) * 34
  ledges = sin(x * 0.33) * 2.4 + sin(x * 0.14 + 1) * 1.2
  mix(top, 384, smoothstep(cliff_top, 680, x + ledges))
}

pub fn is_outdoors(at: Vec2) -> Bool { at.y < surface(at.x) }

// The top of the shale on which the limestone rests. No water gets below it.
pub fn basement(x: F32) -> F32 { 362 + x * 0.012 + sin(x * 0.021) * 3 }

// How far down the pile of tilted, gently folded beds a place is. Each whole number is one bed.
pub fn bedding(at: Vec2) -> F32 {
  depth = at.y - at.x * 0.045 + sin(at.x * 0.012 + 0.6) * 6
  depth / 11 + sin(depth * 0.13) * 0.42
}

// How readily the rock dissolves, from 0 to 1. It varies from bed to bed, which leaves ledges, and
// from place to place, which leaves chambers with narrows between them.
pub fn softness(at: Vec2) -> F32 {
  swell = sin(at.x * 0.036 + at.y * 0.027 - 1.2) * 0.2
  region = smoothstep(0.1, 0.85, noise(at * vec2(0.013, 0.011) + vec2(3.3, 7.1)) + swell)
  bed = noise(vec2(at.x * 0.02, bedding(at) * 1.3))
  region * 0.52 + bed * 0.22 + noise(at * 0.06) * 0.2 + noise(at * 0.19) * 0.06
}
