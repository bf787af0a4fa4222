// The turf and the trees on the hilltop, or their stumps. The broad-leaved trees die back in an ice
// age.
import shading {
  Quad, Rgba, Vec2, abs, fract, mix, noise, random, sin, smoothstep, srgb, transparent, vec2,
}
import ../land
import ./ground { Ground }
import ./stage { Stage }

const leaf_shade = srgb(0x1d4436)
const leaf_light = srgb(0x9ab04c)
const bark = srgb(0x35271f)
const cut_wood = srgb(0xe0b070)
const snow = srgb(0xf2f6ff)

pub data Tree { foot: Vec2, height: F32, is_conifer: Bool }

// Trees stand in clumps, where a slow noise is high.
pub fn plant() -> List<Tree> {
  seedlings = List.filled_by(120, k => {
    x = random(3 * k) * (land.cliff_top - 8)
    Tree {
      foot: vec2(x, land.surface(x) + 1),
      height: 11 + random(3 * k + 1) * 14,
      is_conifer: random(3 * k + 2) < 0.35,
    }
  })

  seedlings
    .filter(tree => noise(vec2(tree.foot.x * 0.024, 5)) > 0.45)
    .sorted_by(tree => -tree.height.to_int_clamped())
}

pub fn Tree.quad(self) -> Quad { Quad.square(@foot - vec2(0, @height / 2), @height * 0.6) }

pub fn Tree.color_at(self, at: Vec2, stage: Stage) -> Rgba {
  if stage.woods == :felled { return @stump_at(at, stage) }

  size = @height * (1 - stage.climate.cold * (if @is_conifer { 0.25 } else { 0.999 }))

  // These are in tree heights, from the foot of the trunk.
  up = (@foot.y - at.y) / size
  across = (at.x - @foot.x) / size - sin(stage.time * 1.3 + @foot.x * 0.05) * 0.025 * up
  leaves = noise(at * 0.55) * 0.65 + noise(at * 1.5) * 0.35
  crown = if @is_conifer {
    min((1 - up) * (0.34 - fract(up * 6) * 0.13) - abs(across), up - 0.16)
  } else {
    0.27 + leaves * 0.17 - vec2(across * 0.9, (up - 0.62) * 1.1).length()
  }

  sunny = smoothstep(0.2, 1.3, across * 1.3 + up * 0.55 + leaves * 0.6)
  green = leaf_shade.mix(leaf_light, sunny * (if @is_conifer { 0.25 } else { 0.8 }))
  frosted = green.mix(snow, stage.climate.cold * smoothstep(0.3, 0.7, fract(up * 6)) * 0.7)
  trunk = min(0.03 - abs(across), min(0.5 - up, up))
  bark.mix(frosted, stage.cover(crown * size))
    .with_alpha(stage.cover(max(crown, trunk) * size) * smoothstep(0.1, 2, size))
}

// A stump is stouter than its trunk was, to be seen from afar, and stands clear of the snow.
fn Tree.stump_at(self, at: Vec2, stage: Stage) -> Rgba {
  // These are in cells.
  (up, across) = (@foot.y - at.y, at.x - @foot.x)
  half_width = 0.7 + @height * 0.035 + smoothstep(3.5, 0.5, up) * 0.7
  below_cut = 5.2 + @height * 0.08 + across * sin(@foot.x) * 0.25 - up

  side = bark.mix(
    cut_wood,
    smoothstep(0, 1, across / half_width) * 0.1 + noise(at * vec2(3, 0.4)) * 0.04,
  )
  cut_wood.mix(side, stage.cover(below_cut - 0.8))
    .with_alpha(stage.cover(min(half_width - abs(across), min(below_cut, up + 1))))
}

pub fn turf_at(at: Vec2, ground: Ground, stage: Stage) -> Rgba {
  depth = at.y - land.surface(at.x)
  if abs(depth) > 4 { return transparent }

  blades = mix(noise(vec2(at.x * 2.3, 0)) * 1.3, 1.6, stage.climate.cold)
  cover = stage.cover(min(depth + blades, 1.2 + noise(at * 0.6) - depth))
  grass = leaf_light.mix(leaf_shade, smoothstep(-1.5, 2.2, depth))
  footing = smoothstep(0.2, 0.4, ground.around(at + vec2(0, 2 - depth), 0).rock)
  grass.mix(snow, stage.climate.cold).with_alpha(cover * footing * smoothstep(125, 112, at.y))
}
