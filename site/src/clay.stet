// Clay stops water. This finds whether it's in a drop's way, and how to get round it.
import ./grid { Spot }
import ./hill { Hill }

// The claims' own idea of clay and of a clear way, which shares no code with the rest.
pub spec fn is_free(hill: Hill, x: Int, y: Int) -> Bool {
  0 <= x < grid.width and 0 <= y < grid.height and hill.cells[y * grid.width + x].seam != :clay
}

spec fn is_free_by(hill: Hill, from: Spot, to: Spot, row: Int, column: Int) -> Bool {
  (every x in min(from.x, to.x)..=max(from.x, to.x) { is_free(hill, x, row) })
    and (every y in min(from.y, to.y)..=max(from.y, to.y) { is_free(hill, column, y) })
}

pub spec fn has_clear_way(hill: Hill, from: Spot, to: Spot) -> Bool {
  is_free_by(hill, from, to, from.y, to.x) or is_free_by(hill, from, to, to.y, from.x)
}

// Whether water can go from one cell to the other by a row and a column, in either order. So it
// can't jump a thin wall, or slip between two cells of clay that meet at their corners.
pub fn is_way_clear(hill: Hill, from: Spot, to: Spot) -> Bool {
  claim result == has_clear_way(hill, from, to)

  (is_row_clear(hill, from.y, from.x, to.x) and is_column_clear(hill, to.x, from.y, to.y))
    or (is_column_clear(hill, from.x, from.y, to.y) and is_row_clear(hill, to.y, from.x, to.x))
}

fn is_row_clear(hill: Hill, y: Int, from: Int, to: Int) -> Bool {
  claim result == every x in min(from, to)..=max(from, to) { is_free(hill, x, y) }

  for x in min(from, to)..=max(from, to) {
    if hill.is_clay(Spot { x, y }) { return false }
  }

  true
}

fn is_column_clear(hill: Hill, x: Int, from: Int, to: Int) -> Bool {
  claim result == every y in min(from, to)..=max(from, to) { is_free(hill, x, y) }

  for y in min(from, to)..=max(from, to) {
    if hill.is_clay(Spot { x, y }) { return false }
  }

  true
}

// These are in clockwise order.
table Facing | x: Int | y: Int {
  up         | 0      | -1
  right      | 1      | 0
  down       | 0      | 1
  left       | -1     | 0
}

fn Facing.turned(self, hand: Int) -> Facing { Facing.all[(Int(self) + hand).floor_mod(4)] }
fn Facing.from(self, spot: Spot) -> Spot { spot.offset(@x, @y) }

// A walk along the face of a dam, which keeps one hand on the clay, as one would in a maze. `hand`
// is -1 or 1 for left or right, and `column` is the one that it began in.
pub type Detour { hand: Int = 1, facing: Facing = :right, column: Int = 0, cells_left: Int = 0 }

pub fn Detour.new() -> Detour { Detour {} }

// Goes to the cell ahead and turns toward the clay, or turns away if that cell is clay.
fn Detour.feel(edit self, hill: Hill, spot: Spot) -> Spot? {
  ahead = @facing.from(spot)
  is_blocked = hill.is_clay(ahead)
  @facing = @facing.turned(if is_blocked { -@hand } else { @hand })
  if is_blocked { none } else { ahead }
}

data Scout { spot: Spot, detour: Detour, cells: Int = 0 }

// The quicker of the two walks from a cell that has clay on its right to another in the same column
// that hasn't. It's none if they come back to where they began, since clay then seals that cell in.
pub fn way_round(hill: Hill, dammed: Spot) -> Detour? {
  require not hill.is_clay(dammed) and hill.is_clay(dammed.beside(1))

  // Each cell and facing can follow from only one other, so a walk can't fall into a circle that
  // leaves out its start. The compiler hasn't proved that.
  var scouts = [1, -1].map(hand => Scout { spot: dammed, detour: Detour { hand } })
  loop {
    for edit scout in scouts {
      if scout.detour.feel(hill, scout.spot) is some(next) {
        if next.x > dammed.x {
          return Detour { hand: scout.detour.hand, column: dammed.x, cells_left: scout.cells }
        }

        (scout.spot, scout.cells) = (next, scout.cells + 1)
      }

      if scout.spot == dammed and scout.detour.facing == :right { return none }
    }
  }
}

// That this agrees with a flood is only tested.
pub fn is_sealed_in(hill: Hill, spot: Spot) -> Bool {
  not hill.is_clay(spot) and hill.is_clay(spot.beside(1)) and way_round(hill, spot) is none
}

// The next cell of the walk, or none if it's over. It ends early if the guide has rubbed out the
// clay at hand, packed it all round, or opened a shorter way.
pub fn Detour.next(edit self, hill: Hill, spot: Spot) -> Spot? {
  ahead = @facing.from(spot)
  is_at_hand = hill.is_clay(ahead) or hill.is_clay(@facing.turned(@hand).from(ahead))
  if @cells_left > 0 and is_at_hand {
    @cells_left -= 1
    for _ in Facing.all {
      if @feel(hill, spot) is some(next) {
        if next.x > @column { break }
        return next
      }
    }
  }

  @cells_left = 0
  none
}

// The next cell from one inside clay: up or toward the spring, whichever has less clay to cross.
pub fn way_out(hill: Hill, buried: Spot) -> Spot {
  for distance in 1..grid.height {
    if not hill.is_clay(buried.offset(0, -distance)) { break }
    if not hill.is_clay(buried.beside(distance)) { return buried.beside(1) }
  }

  buried.above()
}
