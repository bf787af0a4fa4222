// Clay stops water. This finds whether it's in a drop's way, and how to get round it.
import ./grid { Spot }
import ./hill { Hill }

// Whether water can go from one cell to the other by a row and a column, in either order. So it
// can't jump a thin wall, or slip between two cells of clay that meet at their corners.
pub fn is_way_clear(hill: Hill, from: Spot, to: Spot) -> Bool {
  (is_row_clear(hill, from.y, from.x, to.x) and is_column_clear(hill, to.x, from.y, to.y))
    or (is_column_clear(hill, from.x, from.y, to.y) and is_row_clear(hill, to.y, from.x, to.x))
}

fn is_row_clear(hill: Hill, y: Int, from: Int, to: Int) -> Bool {
  for x in min(from, to)..=max(from, to) {
    if hill.is_clay(Spot { x, y }) { return false }
  }

  true
}

fn is_column_clear(hill: Hill, x: Int, from: Int, to: Int) -> Bool {
  for y in min(from, to)..=max(from, to) {
    if hill.is_clay(Spot { x, y }) { return false }
  }

  true
}

// These are in clockwise order.
table Facing | x: Int | y: Int {
  up         | 0      | -1
  right      | 1      | 0
  down       | 0      | 1
  left       | -1     | 0
}

fn Facing.clockwise(self) -> Facing { Facing.all[(Int(self) + 1) % 4] }
fn Facing.counterclockwise(self) -> Facing { Facing.all[(Int(self) + 3) % 4] }
fn Facing.from(self, spot: Spot) -> Spot { spot.offset(@x, @y) }

// A walk along the face of a dam, which keeps the clay on its right hand, as one would in a maze.
pub type Detour { facing: Facing = :right, cells_left: Int = 0 }

pub fn Detour.new() -> Detour { Detour {} }

// The walk from a cell that has clay on its right to another in the same column that hasn't. It's
// none if the walk comes back to where it began, since clay then seals that cell in on every side.
pub fn way_round(hill: Hill, dammed: Spot) -> Detour? {
  require not hill.is_clay(dammed) and hill.is_clay(dammed.beside(1))

  var spot = dammed, facing = Facing.up, cells = 0
  loop {
    next = facing.from(spot)
    if hill.is_clay(next) {
      if spot == dammed and facing == :right { return none }
      facing = facing.counterclockwise()
    } else if next.x > dammed.x {
      return Detour { cells_left: cells }
    } else {
      (spot, facing, cells) = (next, facing.clockwise(), cells + 1)
    }
  }
}

// The next cell of the walk, or none if it's over. It ends early if the guide has rubbed out the
// clay at hand, or packed it all round.
pub fn Detour.next(edit self, hill: Hill, spot: Spot) -> Spot? {
  ahead = @facing.from(spot)
  is_at_hand = hill.is_clay(ahead) or hill.is_clay(@facing.clockwise().from(ahead))
  if @cells_left > 0 and is_at_hand {
    for _ in Facing.all {
      next = @facing.from(spot)
      if not hill.is_clay(next) {
        self = Detour { facing: @facing.clockwise(), cells_left: @cells_left - 1 }
        return next
      }

      @facing = @facing.counterclockwise()
    }
  }

  @cells_left = 0
  none
}

// The next cell from one inside clay: up or toward the spring, whichever has less clay to cross.
pub fn way_out(hill: Hill, buried: Spot) -> Spot {
  for distance in 1..grid.height {
    if not hill.is_clay(buried.offset(0, -distance)) { break }
    if not hill.is_clay(buried.beside(distance)) { return buried.beside(1) }
  }

  buried.above()
}
