// A stream keeps to its crack. It wears the rock round the crack into a passage, and so often isn't
// in the crack itself. Each drop therefore keeps track of where its crack crosses the row below.
import ./clay
import ./drop { Drop }
import ./grid { Spot }
import ./hill { Hill }

// A crack is rough, so even one that falls a row in three columns may run level for this far.
const widest_jog = 16

// A drop that's this many columns from its crack has fallen into a chamber, and forgets it.
const furthest_stray = 40

// Where the drop's crack crosses the row below it, unless it has no crack or that has ended.
pub fn crack_ahead(drop: Drop, hill: Hill) -> Spot? {
  last = if hill.cell(drop.spot).seam == :crack { drop.spot } else { try drop.crack }
  if (last.x - drop.spot.x).abs() > furthest_stray { return none }
  match last.y - drop.spot.y {
    0 => crack_below(hill, last)
    1 if hill.cell(last).seam == :crack => last
    else => none
  }
}

fn crack_below(hill: Hill, from: Spot) -> Spot? {
  for distance in 0..=widest_jog {
    for side in [1, -1] {
      next = from.offset(side * distance, 1)
      if hill.cell(next).seam == :crack { return next }
    }
  }

  none
}

// From a pool in the passage's floor, a stream cuts along the row to where its crack goes on down.
pub fn way_back(drop: Drop, hill: Hill) -> Spot? {
  crack = try drop.crack
  if not clay.is_way_clear(hill, drop.spot, crack) { return none }
  drop.spot.beside((crack.x - drop.spot.x).clamp(-1, 1))
}

// A crack leads off to one side if, this many rows on, it's over this many columns from the drop.
const rows_ahead = 4
const leeway = 4

// The side to which the drop's crack leads off, unless it's nearly upright or the drop has none.
pub fn lean(drop: Drop, hill: Hill) -> Int? {
  var crack = try drop.crack
  for _ in 1..rows_ahead { crack = crack_below(hill, crack) else crack }
  across = crack.x - drop.spot.x
  if across.abs() > leeway { across.clamp(-1, 1) } else { none }
}
