// The light underground: daylight that slants down the shafts, and lamps that cast shadows.
import gpu
import graphics as g
import shading { Camera2d, Quad, Rgb, Rgba, Vec2, exp, noise, smoothstep, srgb, transparent, vec2 }
import ../grid
import ../lamps { Lamp }
import ../land
import ../world { World }
import ./ground { Ground }
import ./stage { Stage }

const gloom = srgb(0x5c70ba)
const daylight = srgb(0xcfe2ff)
const torchlight = srgb(0xd8cfc0)
const lamplight = srgb(0xffc07a)
const drowned_lamplight = srgb(0x62d8d0)

pub data Source { at: Vec2, color: Rgb, reach: F32 }

fn Source.of(lamp: Lamp, stage: Stage) -> Source {
  at = lamp.flame()
  color = lamplight.mix(drowned_lamplight, smoothstep(-2, 2, at.y - stage.water_level))
  Source {
    at,
    color: color * lamp.glow * (0.94 + noise(vec2(stage.time * 5, at.x)) * 0.12),
    reach: 125,
  }
}

// Besides the lamps, the guide has a light on her helmet, and the pointer is a torch in the cave.
pub fn sources_in(world: World, torch: Vec2?, stage: Stage) -> List<Source> {
  var sources = world.lamps.all.map(lamp => Source.of(lamp, stage))
  if world.tour.walkers().first() is some(guide) {
    at = guide.foot + vec2(guide.heading * 1.6, -10.2)
    sources.push(Source { at, color: torchlight * guide.presence, reach: 60 })
  }

  if torch is some(at)
      and not land.is_outdoors(at)
      and not world.hill.cell(grid.spot_at(at)).is_bedrock() {
    sources.push(Source { at, color: torchlight, reach: 80 })
  }

  sources
}

pub type Light { map: g.Texture }

pub fn Light.at(self, at: Vec2) -> Rgb { @map.sample(at / grid.size).rgb() }

// Light is soft, so it's worked out for every other cell each way.
pub fn Light.new(edit frame: g.Frame, ground: Ground, sources: gpu.Buffer<Source>) -> Light {
  map = frame.render_to_texture(grid.width / 2, grid.height / 2, transparent, (edit pass) => {
    pass.camera = Camera2d { top_left: Vec2.zero(), size: grid.size }
    pass.fill(pixel => gloom + daylight * sky_seen(pixel.position_2d(), ground))
    pass.draw_quads(
      sources,
      :add,
      source => Quad.square(source.at, source.reach),
      (pixel, source) => source.light_at(pixel.position_2d(), ground).opaque(),
    )
  })

  Light { map }
}

fn sky_seen(at: Vec2, ground: Ground) -> F32 {
  depth = max(at.y - land.surface(at.x), 0)
  var seen: F32 = 0
  for ray in -2..=2 {
    seen += clearness(at, at - vec2(F32(ray) * 0.06, 1) * depth, ground)
  }

  from_mouth = clearness(at, at + vec2(90, -6), ground) * smoothstep(540, 680, at.x)
  seen * 0.4 * exp(-depth / 110) + from_mouth * 1.6
}

fn Source.light_at(self, at: Vec2, ground: Ground) -> Rgb {
  distance = (at - @at).length() / @reach
  strength = 6 / (1 + distance * distance * 26) * smoothstep(1, 0.55, distance)
  @color * strength * clearness(at, @at, ground)
}

const samples = 24

// How much light gets from one place to another. Some passes in front of dripstone, so its shadows
// are partial.
fn clearness(from: Vec2, to: Vec2, ground: Ground) -> F32 {
  var blocked: F32 = 0
  for k in 0..samples {
    here = ground.around(from.mix(to, (F32(k) + 0.5) / samples), 1.4)
    blocked += here.rock * 0.42 + here.dripstone * 0.11
  }

  exp(-blocked * (to - from).length() / samples)
}

// The bright core of a light, and the halo round it in the damp air.
pub fn Source.glare_at(self, at: Vec2) -> Rgba {
  distance = (at - @at).length() / @reach * 125
  (@color * (exp(-distance * distance * 0.8) * 5 + exp(-distance * 0.3) * 0.5)).with_alpha(
    smoothstep(20, 8, distance)
  )
}
