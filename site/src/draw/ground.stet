// The GPU's copy of the hill's cells, which the shaders read as smooth fields.
import gpu
import graphics as g
import shading { Rgba, Vec2, floor, rgba, transparent, vec2 }
import ../cell { Cell, Seam, full }
import ../grid { Index }
import ../hill { Hill }

// `words` has each cell packed into 32 bits, ready to send.
pub type Ground { words: List<u32>, materials: g.Texture }

// How much of each material there is at a place, from 0 to 1. Edges are where it crosses 0.5.
pub data Mix { limestone: F32, dripstone: F32, clay: F32, crack: F32 }

pub fn Mix.rock(self) -> F32 { max(@limestone, @clay) }
pub fn Mix.solid(self) -> F32 { min(@rock() + @dripstone, 1) }

pub fn Ground.new(hill: Hill) -> Ground {
  sampler = g.Sampler { repeats: false, most_mipmaps: 5 }
  ground = Ground {
    words: hill.cells.map(pack),
    materials: g.create_writable_texture(grid.width, grid.height, sampler: sampler),
  }

  ground.send()
  ground
}

fn Ground.send(self) {
  words = gpu.Buffer.of(@words)
  @materials.fill((x, y) => unpack_materials(words.items()[y * grid.width + x]))
}

// From the lowest bit, there's a byte of limestone, a byte of dripstone and two bits for the seam.
fn pack(here: Cell) -> u32 {
  u32(here.limestone * 255 / full)
    | (u32(here.dripstone * cell.spread * 255 / full) << 8)
    | (u32(Int(here.seam)) << 16)
}

fn unpack_materials(word: u32) -> Rgba {
  (stone, seam) = (Rgba.from_bytes(word), (word >> 16) & 3)
  rgba(
    stone.r,
    stone.g,
    if seam == Int(Seam.clay) { 1 } else { 0 },
    if seam == Int(Seam.crack) { 1 } else { 0 },
  )
}

fn mix_of(color: Rgba) -> Mix {
  Mix { limestone: color.r, dripstone: color.g, clay: color.b, crack: color.a }
}

// The average over a patch that's 2 to the power of `blur` cells wide.
pub fn Ground.around(self, at: Vec2, blur: F32) -> Mix {
  mix_of(@materials.sample(at / grid.size, mip_level: blur))
}

// Follows a cubic spline through the cells, so that no squares show however far one zooms in. Four
// blended samples stand in for the spline's sixteen cells.
pub fn Ground.at(self, at: Vec2) -> Mix {
  corner = (at - 0.5).map(floor) + 0.5
  (across, down) = (spline_taps(at.x - corner.x), spline_taps(at.y - corner.y))
  upper = @tap(corner + vec2(across.near, down.near))
    .mix(@tap(corner + vec2(across.far, down.near)), across.blend)
  lower = @tap(corner + vec2(across.near, down.far))
    .mix(@tap(corner + vec2(across.far, down.far)), across.blend)
  mix_of(upper.mix(lower, down.blend))
}

fn Ground.tap(self, at: Vec2) -> Rgba { @materials.sample(at / grid.size) }

data Taps { near: F32, far: F32, blend: F32 }

fn spline_taps(t: F32) -> Taps {
  (first, last) = ((1 - t).powi(3) / 6, t.powi(3) / 6)
  second = (3 * t.powi(3) - 6 * t * t + 4) / 6
  blend = 1 - first - second
  Taps { near: second / (first + second) - 1, far: last / blend + 1, blend }
}
