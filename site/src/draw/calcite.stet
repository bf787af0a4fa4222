// Dripstone, rounded and wet, with a band for each change in the weather while it grew.
import shading {
  Rgb, Rgba, Vec2, mix, noise, saturate, smoothstep, srgb, tanh, transparent, vec2, white,
}
import ./ground { Ground }
import ./light { Light }
import ./stage { Stage }

const ivory = srgb(0xfff4dc)
const honey = srgb(0xf0b866)
const rust = srgb(0xb85c2e)

pub fn color_at(at: Vec2, ground: Ground, light: Light, stage: Stage) -> Rgba {
  here = ground.at(at)
  cover = stage.cover((here.solid() - 0.42) * 1.5) * smoothstep(0, 0.05, here.dripstone)
  if cover <= 0 { return transparent }

  // A formation is thickest where there's most of it on both sides, so this runs from about -1 at
  // its left edge to 1 at its right.
  (left, right) = (ground.around(at - vec2(1.3, 0), 0.8), ground.around(at + vec2(1.3, 0), 0.8))
  breadth = smoothstep(0.5, 0.95, ground.around(at, 2).solid())
  folds = (noise(vec2(at.x * 0.75 + noise(at * 0.13) * 1.6, at.y * 0.05)) - 0.5) * breadth
  facing = left.solid() - right.solid() + folds * 1.3

  shade = mix(1.05, 0.34, smoothstep(-0.6, 0.85, facing))
  gleam = saturate(1 - (facing + 0.38).abs() * 6) * noise(at * vec2(1.2, 0.5)) * 0.3

  // Calcite is pale enough to show in the gloom, and mustn't burn out beside a lamp.
  lit = (light.at(at) * 1.5 + 0.16).map(tanh) * 1.08
  ((band(ground.date(at)) * shade + white * gleam) * lit).with_alpha(cover)
}

fn band(date: Vec2) -> Rgb {
  stain = noise(date * 2.3 + 5) * 0.5 + noise(date * 6.5) * 0.36 + noise(date * 15) * 0.14
  ivory.mix(honey, smoothstep(0.38, 0.52, stain)).mix(rust, smoothstep(0.56, 0.74, stain))
}
