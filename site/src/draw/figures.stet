// People, bats, mammoths and lamp stands. Each is cut out of a square by its distance from a pixel.
import shading { Quad, Rgb, Rgba, Vec2, abs, saturate, sin, smoothstep, srgb, vec2 }
import ../climate
import ../land
import ../tour { Walker }
import ../world { World }
import ./stage { Stage }

const jackets = [srgb(0xe8442e), srgb(0x3d9be0), srgb(0x58c070), srgb(0xc86ad0)]
const helmet = srgb(0xffd23c)
const skin = srgb(0xd9a27e)
const ink = srgb(0x15121c)
const fur = srgb(0x553322)
const tusk = srgb(0xfff6e0)

pub type Kind = person | bat | mammoth | stand

// `scale.x` is negative if the figure faces left.
pub data Figure {
  kind: Kind,
  at: Vec2,
  scale: Vec2 = vec2(1, 1),
  color: Rgb = ink,
  presence: F32 = 1,
}

pub fn all_in(world: World) -> List<Figure> {
  world.lamps.all.map(lamp => Figure { kind: :stand, at: lamp.spot.center(), presence: lamp.glow })
    + world.tour.walkers().map(person)
    + world.colony.map(bat => Figure { kind: :bat, at: bat.at })
    + herd(world.year, world.climate().cold)
}

// The third in line is a child.
fn person(walker: Walker) -> Figure {
  size: F32 = if walker.number == 2 { 0.75 } else { 1.05 }
  Figure {
    kind: :person,
    at: walker.foot,
    scale: vec2(walker.heading, 1) * size,
    color: jackets[walker.number],
    presence: walker.presence,
  }
}

// Mammoths cross the hill in the depths of each ice age.
fn herd(year: Int, cold: F32) -> List<Figure> {
  List.filled_by(3, k => {
    x = F32(year.floor_mod(climate.cycle_years)) * 0.008 - 130 - F32(k) * 23
    size: F32 = if k == 1 { 0.6 } else { 1.1 }
    Figure {
      kind: :mammoth,
      at: vec2(x, land.surface(x) - 1),
      scale: vec2(size, size),
      presence: smoothstep(0.6, 0.9, cold),
    }
  })
}

pub fn Figure.quad(self) -> Quad { Quad.square(@at - vec2(0, 6), 15) }

// Limbs swing by how far a figure has gone, so they keep still while time does.
pub fn Figure.color_at(self, place: Vec2, stage: Stage) -> Rgba {
  at = (place - @at) / @scale * vec2(1, -1)
  shape = match @kind {
    :person => person_at(at, sin(@at.x * 0.9), @color)
    :bat => bat_at(at, sin(@at.x * 0.9 + @at.y * 0.7))
    :mammoth => mammoth_at(at, sin(@at.x * 0.8))
    :stand => stand_at(at)
  }

  shape.color.with_alpha(stage.cover(shape.depth * @scale.y) * @presence)
}

// `depth` is how far inside the shape a place is. In these drawings, y runs up from the ground.
data Shape { depth: F32, color: Rgb }

fn Shape.over(self, behind: Shape) -> Shape {
  Shape {
    depth: max(@depth, behind.depth),
    color: if @depth > min(behind.depth, 0) { @color } else { behind.color },
  }
}

fn blob(at: Vec2, center: Vec2, radius: F32, color: Rgb) -> Shape {
  Shape { depth: radius - (at - center).length(), color }
}

fn limb(at: Vec2, from: Vec2, to: Vec2, radius: F32, color: Rgb) -> Shape {
  along = saturate((at - from).dot(to - from) / (to - from).length_squared())
  blob(at, from.mix(to, along), radius, color)
}

fn legs(at: Vec2, hip: Vec2, swing: F32, radius: F32, color: Rgb) -> Shape {
  limb(vec2(abs(at.x - hip.x), at.y), vec2(0, hip.y), vec2(abs(swing) * 1.4, 0), radius, color)
}

fn person_at(at: Vec2, swing: F32, jacket: Rgb) -> Shape {
  limb(at, vec2(0, 6.8), vec2(swing * 1.3, 4.4), 0.42, jacket * 0.5)
    .over(limb(at, vec2(-0.3, 9.7), vec2(0.5, 9.7), 0.75, helmet))
    .over(blob(at, vec2(0.2, 8.8), 0.9, skin))
    .over(limb(at, vec2(0, 4.7), vec2(0, 6.8), 1.15, jacket))
    .over(legs(at, vec2(0, 4), swing, 0.55, ink))
}

fn bat_at(at: Vec2, flap: F32) -> Shape {
  (half, wrist) = (vec2(abs(at.x), at.y), vec2(1.5, 0.7 + flap * 0.8))
  limb(half, vec2(0, -0.4), vec2(0.2, 0.5), 0.5, ink)
    .over(limb(half, Vec2.zero(), wrist, 0.48, ink))
    .over(limb(half, wrist, vec2(3, flap * 2 - 0.2), 0.28, ink))
}

fn mammoth_at(at: Vec2, swing: F32) -> Shape {
  limb(at, vec2(7, 7), vec2(10, 5.4), 0.45, tusk)
    .over(limb(at, vec2(10, 5.4), vec2(12, 7.4), 0.35, tusk))
    .over(blob(at, vec2(4, 10), 1.3, fur * 0.5))
    .over(blob(at, vec2(5.4, 10.4), 2.8, fur))
    .over(limb(at, vec2(7.2, 9.4), vec2(8.2 + swing * 0.6, 2.6), 0.8, fur))
    .over(limb(at, vec2(-3, 6.8), vec2(1.6, 8.2), 4.1 + sin(at.x * 6) * 0.12, fur))
    .over(legs(at, vec2(2.6, 5), swing, 1.15, fur * 0.6))
    .over(legs(at, vec2(-4, 5), swing, 1.15, fur * 0.6))
}

fn stand_at(at: Vec2) -> Shape {
  limb(at, vec2(0, 0), vec2(0, 6), 0.24, ink).over(limb(at, vec2(0, -0.6), vec2(0, 0.6), 0.6, ink))
}
