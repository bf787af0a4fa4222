// Clay stops water. This finds whether it's in a drop's way, and how a buried drop gets out.
import ./grid { Spot }
import ./hill { Hill }

// The claims' own idea of clay and of a clear way, which shares no code with the rest.
pub spec fn is_free(hill: Hill, x: Int, y: Int) -> Bool {
  0 <= x < grid.width and 0 <= y < grid.height and hill.cells[y * grid.width + x].seam != :clay
}

spec fn is_free_by(hill: Hill, from: Spot, to: Spot, row: Int, column: Int) -> Bool {
  (every x in min(from.x, to.x)..=max(from.x, to.x) { is_free(hill, x, row) })
    and (every y in min(from.y, to.y)..=max(from.y, to.y) { is_free(hill, column, y) })
}

pub spec fn has_clear_way(hill: Hill, from: Spot, to: Spot) -> Bool {
  is_free_by(hill, from, to, from.y, to.x) or is_free_by(hill, from, to, to.y, from.x)
}

// Whether water can go from one cell to the other by a row and a column, in either order. So it
// can't jump a thin wall, or slip between two cells of clay that meet at their corners.
pub fn is_way_clear(hill: Hill, from: Spot, to: Spot) -> Bool {
  claim result == has_clear_way(hill, from, to)

  (is_row_clear(hill, from.y, from.x, to.x) and is_column_clear(hill, to.x, from.y, to.y))
    or (is_column_clear(hill, from.x, from.y, to.y) and is_row_clear(hill, to.y, from.x, to.x))
}

fn is_row_clear(hill: Hill, y: Int, from: Int, to: Int) -> Bool {
  claim result == every x in min(from, to)..=max(from, to) { is_free(hill, x, y) }

  for x in min(from, to)..=max(from, to) {
    if hill.is_clay(Spot { x, y }) { return false }
  }

  true
}

fn is_column_clear(hill: Hill, x: Int, from: Int, to: Int) -> Bool {
  claim result == every y in min(from, to)..=max(from, to) { is_free(hill, x, y) }

  for y in min(from, to)..=max(from, to) {
    if hill.is_clay(Spot { x, y }) { return false }
  }

  true
}

// The next cell from one inside clay: up or toward the spring, whichever has less clay to cross.
pub fn way_out(hill: Hill, buried: Spot) -> Spot {
  for distance in 1..grid.height {
    if not hill.is_clay(buried.offset(0, -distance)) { break }
    if not hill.is_clay(buried.beside(distance)) { return buried.beside(1) }
  }

  buried.above()
}
