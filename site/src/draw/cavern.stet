// The far wall of the cave, and the water that fills it below the water level.
import shading { Rgba, Vec2, abs, exp, mix, noise, smoothstep, srgb, transparent, vec2 }
import ../land
import ./ground { Ground }
import ./stage { Stage }

const wall = srgb(0x565068)
const shallows = srgb(0x2fc4c0)
const deeps = srgb(0x0a4a78)
const foam = srgb(0xd0fff8)

pub fn wall_at(at: Vec2, ground: Ground, stage: Stage) -> Rgba {
  cover = stage.cover(at.y - land.surface(at.x) - 0.5)
  if cover <= 0 { return transparent }

  scallops =
    noise(at * vec2(0.07, 0.11)) * 0.5 + noise(at * vec2(0.3, 0.05)) * 0.3 + noise(at * 0.5) * 0.12
  corner = smoothstep(0, 0.7, (ground.around(at, 3).rock() + ground.around(at, 4).rock()) / 2)
  (wall * (0.5 + scallops) * mix(1, 0.3, corner)).with_alpha(cover)
}

// Water is drawn over everything in it. Rock that's soaked only takes a tint.
pub fn water_at(at: Vec2, ground: Ground, stage: Stage) -> Rgba {
  depth = stage.depth_in_water(at)
  if depth < -2 { return transparent }

  here = ground.at(at)
  openness = stage.cover((0.5 - here.rock()) * 1.5)
  drift = at * vec2(0.07, 0.2) - vec2(stage.time * 0.5, 0)
  ripples = smoothstep(0.12, 0, abs(noise(drift) - noise(drift * 1.3 + vec2(stage.time * 0.3, 7))))
  surface = smoothstep(0.5 + stage.pixel, 0.1, depth)

  color =
    deeps.mix(shallows, exp(-depth / 26) * 0.6 + ripples * 0.07 * openness).mix(foam, surface * 0.6)
  soaked = (0.09 + surface * 0.12) * (1 - here.clay)
  color.with_alpha(stage.cover(depth) * mix(soaked, 0.8, openness))
}
