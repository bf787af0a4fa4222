// The GPU's copy of the hill's cells, which the shaders read as smooth fields.
import gpu
import graphics as g
import math { tau }
import shading { Rgba, Vec2, direction, floor, rgba, vec2 }
import ../cell { Cell, Seam, full }
import ../grid { Index }
import ../hill { Hill }

// `words` has each cell packed into 32 bits, ready to send.
pub type Ground { words: List<u32>, materials: g.Texture, dates: g.Texture }

// How much of each material there is at a place, from 0 to 1. Edges are where it crosses 0.5.
// `rock` is limestone and clay together.
pub data Mix { rock: F32, dripstone: F32, clay: F32, crack: F32 }

pub fn Mix.solid(self) -> F32 { min(@rock + @dripstone, 1) }

pub fn Ground.new(hill: Hill) -> Ground {
  sampler = g.Sampler { repeats: false, most_mipmaps: 5 }
  ground = Ground {
    words: hill.cells.map(pack),
    materials: g.create_writable_texture(grid.width, grid.height, sampler: sampler),
    dates: g.create_writable_texture(grid.width, grid.height),
  }

  ground.send()
  ground
}

pub fn Ground.update(edit self, hill: Hill, changed: [Index]) {
  for index in changed { @words[index] = pack(hill.cells[index]) }
  if not changed.is_empty() { @send() }
}

fn Ground.send(self) {
  words = gpu.Buffer.of(@words)
  @materials.fill((x, y) => unpack_materials(words.items()[y * grid.width + x]))
  @dates.fill((x, y) => unpack_date(words.items()[y * grid.width + x]))
}

const years_per_mark = 8
const marks_on_dial = 1 << 14

// From the lowest bit, there's a byte of limestone, a byte of dripstone, two bits for the seam, and
// the date. Limestone that's only porous counts as solid, so that seepage doesn't move its edges.
fn pack(here: Cell) -> u32 {
  limestone = min(here.limestone + max(here.limestone - full / 2, 0) * 2, full) * 255 / full
  dripstone = here.dripstone * cell.spread * 255 / full
  date = (here.laid_in / years_per_mark).floor_mod(marks_on_dial)
  u32(limestone) | (u32(dripstone) << 8) | (u32(Int(here.seam)) << 16) | (u32(date) << 18)
}

// A date is a hand on a dial, as long as there's dripstone in the cell. Hands blend well from one
// cell to the next, and lose no precision however many years go by.
fn unpack_date(word: u32) -> Rgba {
  hand = direction(F32(word >> 18) / F32(marks_on_dial) * tau) * Rgba.from_bytes(word).g
  rgba(hand.x, hand.y, 0, 0)
}

fn unpack_materials(word: u32) -> Rgba {
  (stone, seam) = (Rgba.from_bytes(word), (word >> 16) & 3)
  rgba(
    if seam == Int(Seam.clay) { 1 } else { stone.r },
    stone.g,
    if seam == Int(Seam.clay) { 1 } else { 0 },
    if seam == Int(Seam.crack) { 1 } else { 0 },
  )
}

fn mix_of(color: Rgba) -> Mix {
  Mix { rock: color.r, dripstone: color.g, clay: color.b, crack: color.a }
}

// When the dripstone here was laid, as a direction that turns once in 131,072 years.
pub fn Ground.date(self, at: Vec2) -> Vec2 {
  @dates.sample(at / grid.size).rg().normalize_or_zero()
}

// The average over a patch that's 2 to the power of `blur` cells wide.
pub fn Ground.around(self, at: Vec2, blur: F32) -> Mix {
  mix_of(@materials.sample(at / grid.size, mip_level: blur))
}

// Follows a cubic spline through the cells, so that no squares show however far one zooms in. Four
// blended samples stand in for the spline's sixteen cells.
pub fn Ground.at(self, at: Vec2) -> Mix {
  corner = (at - 0.5).map(floor) + 0.5
  (across, down) = (spline_taps(at.x - corner.x), spline_taps(at.y - corner.y))
  upper = @tap(corner + vec2(across.near, down.near))
    .mix(@tap(corner + vec2(across.far, down.near)), across.blend)
  lower = @tap(corner + vec2(across.near, down.far))
    .mix(@tap(corner + vec2(across.far, down.far)), across.blend)
  mix_of(upper.mix(lower, down.blend))
}

fn Ground.tap(self, at: Vec2) -> Rgba { @materials.sample(at / grid.size) }

data Taps { near: F32, far: F32, blend: F32 }

fn spline_taps(t: F32) -> Taps {
  (first, last) = ((1 - t).powi(3) / 6, t.powi(3) / 6)
  second = (3 * t.powi(3) - 6 * t * t + 4) / 6
  blend = 1 - first - second
  Taps { near: second / (first + second) - 1, far: last / blend + 1, blend }
}
