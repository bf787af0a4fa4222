// The hillsides that a story can start from.
import shading { Vec2, abs, sin, smoothstep, vec2 }
import ./brush { Brush }
import ./cell { Cell, full }
import ./grid
import ./hill { Hill }
import ./land

// One has a gallery that an earlier river left behind, and the other is solid rock.
pub type Start = old_gallery | bare

pub const first_water_level = 204

data Mark { brush: Brush, from: Vec2, to: Vec2 }

const old_marks = [
  Mark { brush: :clay, from: vec2(196, 204), to: vec2(290, 215) },
  Mark { brush: :crack, from: vec2(148, 60), to: vec2(160, 190) },
  Mark { brush: :crack, from: vec2(160, 190), to: vec2(134, 240) },
  Mark { brush: :crack, from: vec2(446, 60), to: vec2(432, 200) },
  Mark { brush: :crack, from: vec2(432, 200), to: vec2(456, 300) },
]

pub fn make(start: Start) -> Hill {
  cells = List.filled_by(grid.cell_count, index => first_cell(grid.spot_of(index).center(), start))
  var hill = Hill(cells, first_water_level)
  if start == :old_gallery {
    for mark in old_marks { mark.brush.stroke(edit hill, mark.from, mark.to) }
  }

  hill
}

// All the stone that a story has, if it starts here.
pub fn total_of(start: Start) -> Int { make(start).total }

// A cell at the edge of the rock is only partly full, which lets the edge be drawn smoothly.
fn first_cell(at: Vec2, start: Start) -> Cell {
  if at.y > land.basement(at.x) { return Cell { seam: :clay } }

  var depth = depth_underground(at)
  if start == :old_gallery { depth = min(depth, distance_from_gallery(at)) }
  Cell { limestone: ((depth + 0.5) * F32(full)).to_int_clamped(0, full) }
}

fn depth_underground(at: Vec2) -> F32 {
  slope = land.surface(at.x + 0.5) - land.surface(at.x - 0.5)
  (at.y - land.surface(at.x)) / max(abs(slope), 1)
}

// This is negative inside the gallery.
fn distance_from_gallery(at: Vec2) -> F32 {
  middle = 146 + at.x * 0.03 + sin(at.x * 0.024 + 1) * 5
  half_height = (10 + land.softness(at) * 31) * smoothstep(0, 70, at.x).sqrt()
  abs(at.y - middle) - half_height + 40 * smoothstep(44, 0, at.x) + 9 * smoothstep(520, 610, at.x)
}
