// Everything out of doors and far away: the sky, the hills beyond the river, and the weather.
import shading {
  Rgb, Rgba, Vec2, abs, exp, floor, fract, mix, noise, sin, smoothstep, srgb, vec2, white,
}
import ../land
import ../world { cloud_radius }
import ./stage { Stage }

const zenith = srgb(0x3d679f)
const horizon = srgb(0xffd3a0)
const icy_zenith = srgb(0x6c7fae)
const icy_horizon = srgb(0xe6ddea)
const sunlight = srgb(0xffdf9c)
const rain_cloud = srgb(0x56608a)
const valley_mist = srgb(0x9fa8f0)
const forest = srgb(0x1f4a4c)
const glacier = srgb(0x7c96c4)

const sun = vec2(668, 66)

pub fn color_at(at: Vec2, stage: Stage) -> Rgb {
  // The hill is drawn over this, so what it hides needn't be worked out.
  if at.y > land.surface(at.x) + 12 { return forest }

  cold = stage.climate.cold
  haze = horizon.mix(icy_horizon, cold)
  from_sun = (at - sun).length()
  glare =
    sunlight * (exp(-from_sun / 55) * 0.55 + smoothstep(9.5, 8.5, from_sun)) * (1 - cold * 0.6)

  var color = zenith.mix(icy_zenith, cold).mix(haze, smoothstep(-25, 115, at.y).powi(2)) + glare
  color = with_clouds(color, haze, at, stage)
  for range in 0..5 { color = with_hills(color, haze, at, stage, F32(range)) }
  if at.y > stage.water_level { return color * 0.3 }

  color.mix(white, raindrops(at, stage) * (1 - cold) + snowflakes(at, stage) * cold)
}

fn billows(at: Vec2) -> F32 {
  noise(at) * 0.54 + noise(at * 2.1) * 0.27 + noise(at * 4.7) * 0.13 + noise(at * 10.3) * 0.06
}

// A cloud is lit on the side where it thins toward the low sun.
fn with_clouds(behind: Rgb, haze: Rgb, at: Vec2, stage: Stage) -> Rgb {
  drift = vec2(at.x * 0.011 - stage.time * 0.03, at.y * 0.036)
  thickness = billows(drift)
  cover =
    smoothstep(0.56, 0.72, thickness + stage.climate.rain * 0.2 - smoothstep(5, 85, at.y) * 0.36)
  lit = smoothstep(-0.06, 0.16, thickness - billows(drift + vec2(0.08, 0.18)))
  behind.mix(rain_cloud.mix(haze, lit * 0.6 + stage.climate.cold * 0.2), cover * 0.9)
}

// Range 0 is the farthest. The nearer ones are the sides of the valley, which show as it drains.
fn with_hills(behind: Rgb, haze: Rgb, at: Vec2, stage: Stage, range: F32) -> Rgb {
  along = vec2(at.x * (0.021 - range * 0.001), range * 7)
  treetops = noise(along * 31) * range * 1.1
  ridge = 106 + range * (8 + range * 11) - noise(along) * 46 - noise(along * 3.1) * 11 - treetops
  slope =
    forest.mix(glacier * (1.3 - range * 0.26), stage.climate.cold).mix(zenith, 0.5 - range * 0.12)
  mist = 0.42 * exp(-range * 0.8) + smoothstep(0, 90, at.y - ridge) * 0.16 * exp(-range * 0.4)
  behind.mix(slope.mix(haze.mix(valley_mist, 0.45 + range * 0.13), mist), stage.cover(at.y - ridge))
}

fn raindrops(at: Vec2, stage: Stage) -> F32 {
  lane = (at.x - at.y * 0.16) / 1.7
  along = at.y / 34 - stage.time * 4.2 + noise(vec2(floor(lane), 0)) * 50
  if noise(vec2(floor(lane), floor(along))) > stage.climate.rain * 0.6 { return 0 }

  smoothstep(0.24, 0, abs(fract(lane) - 0.5)) * smoothstep(0.72, 1, fract(along)) * 0.16
}

fn snowflakes(at: Vec2, stage: Stage) -> F32 {
  tile = vec2(at.x + sin(at.y * 0.08 + stage.time) * 3, at.y - stage.time * 14) / 11
  flake = vec2(noise(tile.map(floor)), noise(tile.map(floor) + 40)) * 0.7 + 0.15
  smoothstep(0.03 + flake.x * 0.06, 0.015, (tile.map(fract) - flake).length()) * 0.8
}

// The cloud that the guide holds over the hill, and the rain under it.
pub fn cloudburst_at(at: Vec2, middle: F32, stage: Stage) -> Rgba {
  offset = at - vec2(middle, min(land.surface(middle), 110) - 46)
  puffs = billows(offset * 0.13 + vec2(stage.time * 0.4, 0))
  height: F32 = if offset.y < 0 { 13 } else { 5 }
  cloud =
    smoothstep(0, 0.1, 0.65 + puffs * 0.8 - (offset / vec2(cloud_radius + 9, height)).length())
  streaks = smoothstep(0.5, 0.9, noise(vec2(at.x * 1.6, at.y * 0.09 - stage.time * 11)))
  shower =
    smoothstep(cloud_radius + 3, cloud_radius - 5, abs(offset.x)) * smoothstep(0, 3, offset.y)
  vapor = rain_cloud * (0.25 + puffs * 1.1 + smoothstep(2, -16, offset.y) * 1.6)
  glacier
    .mix(white, streaks)
    .mix(vapor, cloud)
    .with_alpha(max(cloud, shower * (0.16 + streaks * 0.45)))
}
