// The hillside is a slice through the ground, divided into square cells. y runs down.
import shading { Vec2, floor, vec2 }

pub const width = 720
pub const height = 400
pub const cell_count = width * height
pub const size = vec2(F32(width), F32(height))

pub type Index = Int where 0 <= it < cell_count

// Left is -1 and right is 1.
pub type Side = Int where it == -1 or it == 1

// A cell's column and row. A spot may be off the grid.
pub data Spot { x: Int, y: Int }

// Where the cell is in a list of all of them, or none if it's off the grid.
pub fn Spot.index(self) -> Index? {
  if 0 <= @x < width and 0 <= @y < height { @y * width + @x } else { none }
}

pub fn Spot.offset(self, across: Int, down: Int) -> Spot { Spot { x: @x + across, y: @y + down } }
pub fn Spot.above(self) -> Spot { @offset(0, -1) }
pub fn Spot.below(self) -> Spot { @offset(0, 1) }
pub fn Spot.beside(self, across: Int) -> Spot { @offset(across, 0) }

pub inline fn Spot.center(self) -> Vec2 { vec2(F32(@x) + 0.5, F32(@y) + 0.5) }

pub fn spot_of(index: Index) -> Spot { Spot { x: index % width, y: index / width } }

// A point far off the grid gives a spot that's just off it.
pub fn spot_at(point: Vec2) -> Spot {
  Spot { x: floor(point.x).to_int_clamped(-1, width), y: floor(point.y).to_int_clamped(-1, height) }
}

pub proof fn no_two_spots_share_a_cell(a: Spot, b: Spot) {
  claim if a.index() is not none and a.index() == b.index() { a == b }
}
