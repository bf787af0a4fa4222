// The cut face of the hill: beds of limestone with fossils in them, cracks, clay and soil.
import shading {
  Rgb, Rgba, Vec2, abs, floor, fract, ln, mix, noise, sin, smoothstep, srgb, tanh, transparent,
  vec2,
}
import ../land
import ./ground { Ground }
import ./light { Light }
import ./stage { Stage }

const cream = srgb(0xdab58a)
const buff = srgb(0xa27c64)
const deep_tint = srgb(0x7072b4)
const terracotta = srgb(0xa8644a)
const shale = srgb(0x2b2a38)
const soil = srgb(0x4d3524)

pub fn color_at(at: Vec2, ground: Ground, light: Light, stage: Stage) -> Rgba {
  here = ground.at(at)
  cover = stage.cover((here.rock - 0.5) * 1.5)
  if cover <= 0 { return transparent }

  var color = limestone(at, stage.pixel)

  // A crack has pale, fresh lips, so that it shows even in the darkest beds.
  color *= 1 + 0.9 * smoothstep(0.02, 0.25, here.crack) - 1.8 * smoothstep(0.3, 0.55, here.crack)
  color = color.mix(soil * (0.7 + noise(at * 1.3) * 0.6), soil_cover(at))
  if here.clay > 0.1 {
    color =
      color.mix(clay(at), smoothstep(0.55, 0.7, here.clay + 1 - here.rock + noise(at * 0.5) * 0.35))
  }

  // The rim of a hole catches the light that's in it.
  rim = smoothstep(0.98, 0.5, ground.around(at, 1.3).rock)
  (color * (light.at(at).map(tanh) * rim * 2.2 + 1)).with_alpha(cover)
}

// A number from 0 to 1 that's the same all over one square of a pattern.
fn tile_random(at: Vec2) -> F32 { noise(at.map(floor)) }

fn limestone(at: Vec2, pixel: F32) -> Rgb {
  bed = land.bedding(at) + (noise(at * 0.09) - 0.5) * 0.12 + (noise(at * 0.6) - 0.5) * 0.04
  shade = tile_random(vec2(3, bed))

  // Joints divide each bed into blocks, which are staggered from one bed to the next.
  block = at.x / (36 + shade * 50) + shade * 40 + noise(at * 0.16) * 0.07
  parting = smoothstep(0.025 + pixel * 0.06, 0, 0.5 - abs(fract(bed) - 0.5))
  joint = smoothstep(0.004 + pixel * 0.008, 0, 0.5 - abs(fract(block) - 0.5))
  grain = noise(vec2(at.x * 0.05, bed * 7)) * 0.24
    + noise(at * 0.7) * 0.12
    + noise(at * 2.6).powi(4) * 0.3

  tone =
    0.66 + grain + tile_random(vec2(block, bed)) * 0.1 - parting * 0.3 - joint * 0.13 + fossil(at)
  color = buff.mix(cream, shade) * tone

  // The face dims with depth, so that the lit chambers stand out against it.
  color.mix(color * deep_tint * 0.8, smoothstep(-20, 240, at.y))
}

// How much an ammonite lightens or darkens the rock. One tile in five has one.
fn fossil(at: Vec2) -> F32 {
  luck = tile_random(at / 34)
  radius = 2.2 + luck * 11
  from_center = ((at / 34).map(fract) - 0.5) * 34 + vec2(sin(luck * 700), sin(luck * 1100)) * 11
  distance = from_center.length() / radius
  if luck > 0.2 or distance > 1.5 or distance < 0.01 { return 0 }

  turned = from_center.rotate(shading.direction(luck * 300))
  angle = turned.x.atan2(turned.y)
  coil = ln(distance) * 1.7 - angle / 6.2832
  if coil > 0 { return 0 }

  wall = smoothstep(0.3, 0.5, abs(fract(coil) - 0.5))
  mix(0.42 + sin(angle * 18) * 0.16, -0.3, wall)
}

// Soil lies on the hilltop, and slips off the cliff.
fn soil_cover(at: Vec2) -> F32 {
  thickness = (3.5 + noise(at * vec2(0.2, 0.1)) * 4) * smoothstep(135, 105, at.y)
  smoothstep(0.6, -0.6, at.y - land.surface(at.x) - thickness) * smoothstep(0, 1, thickness)
}

// The shale under the hill is clay too, but far older and darker.
fn clay(at: Vec2) -> Rgb {
  layers = noise(vec2(at.x * 0.05, at.y * 0.9 + noise(at * 0.06) * 4))
  young = terracotta * mix(1, 0.45, smoothstep(80, 330, at.y))
  young.mix(shale, smoothstep(-3, -1.5, at.y - land.basement(at.x))) * (0.65 + layers * 0.55)
}
