// Where a drop takes its stone from. It only asks, and the Hill gives no more than it has room for.
import shading { Vec2, smoothstep, vec2 }
import ./cell { full }
import ./clay
import ./dice { Dice }
import ./drop { Drop }
import ./grid { Spot }
import ./hill { Hill }
import ./land
import ./stream

// Seepage opens pores in the rock, but always leaves this much, so it never makes a hole.
const leached = 7000

// A drop takes one part in this many of what a pore has left to give, so the supply fades slowly.
const leach_parts = 14

pub fn leach(drop: Drop, edit hill: Hill, edit dice: Dice) {
  leach_pore(drop, edit hill, drop.spot.offset(dice.below(17) - 8, dice.below(5) - 2))
}

fn leach_pore(drop: Drop, edit hill: Hill, pore: Spot) {
  // A drop takes up stone unless it can hold no more, the pore is spent or clay is in the way.
  spec is_spent = (old hill).cell(pore).limestone < leached + leach_parts
  spec is_in_reach = clay.has_clear_way(old hill, drop.spot, pore)
  claim (hill.loads[drop.id] > old hill.loads[drop.id])
    == (old hill.loads[drop.id] < (old hill).limit() and not is_spent and is_in_reach)

  // Seepage alone never makes a hole.
  claim if (old hill).cell(pore).is_bedrock() { hill.cell(pore).is_bedrock() }

  drop.dissolve(edit hill, pore, max(hill.cell(pore).limestone - leached, 0) / leach_parts)
}

// Water wears the crack that it's in, and splashes the walls of a shaft. It reaches furthest just
// under the turf, where it opens a funnel.
pub fn widen_shaft(drop: Drop, edit hill: Hill, edit dice: Dice) {
  if not dice.chance(0.25) { return }
  toward = dice.direction()

  // In a slanting crack it wears only the roof ahead, since it would sink a shaft of its own
  // through the floor. That passage stays low, so the stream soon has little to take, and stays
  // fresh.
  if stream.lean(drop, hill) is some(side) {
    return etch(drop, edit hill, vec2(toward.x.abs() * F32(side), -toward.y.abs()), 7, 0.012)
  }

  at = drop.spot.center()
  funnel = smoothstep(26, 0, at.y - land.surface(at.x))
  etch(drop, edit hill, toward, 13 + funnel * 14, 0.012)
}

// Where a channel ends, the water that stands in it eats into the floor.
pub fn deepen_shaft(drop: Drop, edit hill: Hill, edit dice: Dice) {
  etch(drop, edit hill, dice.direction(), 7, 0.06)
}

// Under water, a drop's eddies reach the roof as easily as the floor.
pub fn widen_gallery(drop: Drop, edit hill: Hill, edit dice: Dice, cells_swum: F32) {
  if not dice.chance(0.07 * cells_swum) { return }
  x = drop.spot.center().x
  reach = 9 + 34 * smoothstep(0, 90, x) * smoothstep(690, 540, x)
  etch(drop, edit hill, dice.direction(), reach, 0.15)
}

// Dissolves the first stone in one direction. `reach` is how far that can be in the softest rock,
// and `appetite` is the largest share of the drop's room that it can fill.
fn etch(drop: Drop, edit hill: Hill, toward: Vec2, reach: F32, appetite: F32) {
  claim hill.has_only_traded_with(drop.id, old hill)

  if drop.is_aired() { return }
  from = drop.spot.center()
  wall = first_stone(hill, from, toward, reach) else return

  // A river leaves alone the stalactites that hang over it.
  if hill.is_flooded(drop.spot) and not hill.is_flooded(wall) and hill.cell(wall).dripstone > 0 {
    return
  }

  softness = land.softness(wall.center())
  limit = reach * (0.22 + 0.78 * softness)
  strength = (0.2 + softness * softness * 0.8)
    * smoothstep(limit, limit * 0.5, (wall.center() - from).length())
  bite = F32(hill.room(drop.id)) * appetite * strength
  drop.dissolve(edit hill, wall, bite.ceil().to_int_clamped(0, full))
}

fn first_stone(hill: Hill, from: Vec2, toward: Vec2, reach: F32) -> Spot? {
  for distance in 0..reach.to_int_clamped(0, 64) {
    spot = grid.spot_at(from + toward * F32(distance))
    here = hill.cell(spot)
    if here.seam == :clay { return none }
    if here.stone() > 0 { return spot }
  }

  none
}
