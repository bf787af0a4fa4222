// The far wall of the cave, and the water that fills it below the water level.
import shading { Rgba, Vec2, abs, exp, mix, noise, smoothstep, srgb, tanh, transparent, vec2 }
import ../land
import ./ground { Ground }
import ./light { Light }
import ./stage { Stage }

const wall = srgb(0x474452)
const shallows = srgb(0x2fc4c0)
const deeps = srgb(0x0a4a78)
const foam = srgb(0xd0fff8)

pub fn wall_at(at: Vec2, ground: Ground, light: Light, stage: Stage) -> Rgba {
  cover = stage.cover(at.y - land.surface(at.x) - 0.5)
  if cover <= 0 { return transparent }

  corner = smoothstep(0, 0.7, (ground.around(at, 3).rock + ground.around(at, 4).rock) / 2)
  (wall * light.at(at) * relief(at) * mix(1, 0.4, corner)).with_alpha(cover)
}

// The wall has buttresses and alcoves. Each alcove is darkest just inside its edge.
fn relief(at: Vec2) -> F32 {
  rough = noise(at * vec2(0.16, 0.22)) * 0.6 + noise(at * 0.55) * 0.28 + noise(at * 1.7) * 0.12
  recess = noise(at * vec2(0.034, 0.022)) + noise(at * vec2(0.09, 0.07)) * 0.3 + rough * 0.1
  alcove = smoothstep(0.72, 0.74, recess) * mix(0.42, 0.22, smoothstep(0.74, 0.92, recess))
    + smoothstep(0.95, 0.97, recess) * 0.35
  ledges = noise(vec2(at.x * 0.03, land.bedding(at) * 2.5 + rough * 0.6))
  (0.5 + rough * 0.45 + ledges * 0.35) * (1 - alcove)
}

// Water is drawn over everything in it. Rock that's soaked only takes a tint.
pub fn water_at(at: Vec2, ground: Ground, light: Light, stage: Stage) -> Rgba {
  depth = stage.depth_in_water(at)
  if depth < -2 { return transparent }

  here = ground.at(at)
  openness = stage.cover((0.5 - here.rock) * 1.5)
  drift = at * vec2(0.07, 0.2) - vec2(stage.time * 0.5, 0)
  ripples = smoothstep(0.12, 0, abs(noise(drift) - noise(drift * 1.3 + vec2(stage.time * 0.3, 7))))
  surface = smoothstep(0.5 + stage.pixel, 0.1, depth)

  color =
    deeps.mix(shallows, exp(-depth / 26) * 0.6 + ripples * 0.02 * openness).mix(foam, surface * 0.6)
  soaked = (0.09 + surface * 0.12) * (1 - here.clay)
  lit = (light.at(at) * 0.55 + 0.3).map(tanh) * 1.25
  (
    color * lit + shallows * light.at(at) * (0.04 + ripples * 0.03) * openness * exp(-depth / 50)
  ).with_alpha(stage.cover(depth) * mix(soaked, 0.8, openness))
}
