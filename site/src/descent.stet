// How a drop finds its way down to the water level. Each function takes it one cell further.
import shading { noise, vec2 }
import ./cell { Cell }
import ./clay
import ./dice { Dice }
import ./drainage { Drainage }
import ./drop { Drop }
import ./erosion
import ./grid { Spot }
import ./hill { Hill }
import ./land
import ./stream

const share_that_soaks_in = 0.1
const longest_runoff = 170

pub fn rain(edit drop: Drop, hill: Hill, edit dice: Dice) {
  if hill.is_clay(drop.spot.below()) { return start_running_off(edit drop, edit dice) }

  drop.move_to(hill, drop.spot.below())
  if drop.motion != :raining { return }
  if not land.is_outdoors(drop.spot.center()) {
    if dice.chance(share_that_soaks_in) { return drop.enter(hill, drop.spot) }
    start_running_off(edit drop, edit dice)
  } else if hill.is_flooded(drop.spot) {
    drop.begin(:gone)
  }
}

fn start_running_off(edit drop: Drop, edit dice: Dice) {
  drop.begin(:running_off)
  (drop.heading, drop.range) = (dice.side(), dice.below(longest_runoff))
}

// Runoff goes down the first crack that it comes to. If it finds none, the grass drinks it.
pub fn run_off(edit drop: Drop, hill: Hill) {
  under_turf = drop.spot.offset(0, 3)
  if hill.cell(under_turf).seam == :crack and clay.is_way_clear(hill, drop.spot, under_turf) {
    return drop.enter(hill, under_turf)
  }

  x = drop.spot.beside(drop.heading).center().x
  if drop.range == 0 or x < 0 or x > land.cliff_top { return drop.begin(:gone) }
  turf = grid.spot_at(vec2(x, land.surface(x)))
  drop.move_to(hill, if hill.is_clay(turf) { turf.above() } else { turf })
  drop.range -= 1
}

pub fn seep(edit drop: Drop, edit hill: Hill, edit dice: Dice) {
  claim drop.goes_on_from(old drop, old hill, hill)

  erosion.leach(drop, edit hill, edit dice)
  along_vein = drop.spot.offset(vein_lean(drop.spot), 1)
  if is_porous(hill.cell(drop.spot.below())) and is_porous(hill.cell(along_vein)) {
    drop.enter(hill, along_vein)
  } else if way_down(hill, drop.spot, is_porous) is some(next) {
    drop.enter(hill, next)
  } else {
    drop.begin(:spilling)
  }
}

// All the drops that seep through a cell leave it the same way. So their paths join up into veins,
// and a roof drips at a few fixed places and not all over.
fn vein_lean(spot: Spot) -> Int {
  lean =
    noise(vec2(F32(spot.x), F32(spot.y))) * 0.55 + noise(spot.center() * vec2(0.16, 0.06)) * 0.45
  if lean < 0.39 { -1 } else if lean > 0.61 { 1 } else { 0 }
}

// Follows a crack or a floor downhill, and soaks into the rock at the bottom.
pub fn trickle(edit drop: Drop, edit hill: Hill, edit dice: Dice) {
  claim drop.goes_on_from(old drop, old hill, hill)

  drop.crack = stream.crack_ahead(drop, hill)
  erosion.widen_shaft(drop, edit hill, edit dice)
  if way_down(hill, drop.spot, is_channel) is some(next) { return drop.enter(hill, next) }
  if stream.way_back(drop, hill) is some(next) { return drop.move_to(hill, next) }
  erosion.deepen_shaft(drop, edit hill, edit dice)
  seep(edit drop, edit hill, edit dice)
}

pub fn fall(edit drop: Drop, edit hill: Hill, edit dice: Dice) {
  drop.crack = stream.crack_ahead(drop, hill)
  erosion.widen_shaft(drop, edit hill, edit dice)

  // Dripstone may have just grown in a stream's way, and mustn't soak it up.
  if drop.crack is not none and not is_channel(hill.cell(drop.spot.below())) {
    return drop.begin(:trickling)
  }

  drop.enter(hill, drop.spot.below())
}

// Dammed water keeps to the way that was found for it, until it's down from the lip of its hollow,
// or it's under water and past the column where it was dammed. Left to itself from there, it can't
// get back to where it was, since it neither climbs nor swims upstream.
pub fn spill(edit drop: Drop, edit hill: Hill, drainage: Drainage, edit dice: Dice) {
  if hill.is_clay(drop.spot) { return drop.ooze(hill, drainage) }
  if hill.is_in_river(drop.spot) { return drop.enter(hill, drop.spot) }

  (ahead, is_flooded) = (drop.spot.beside(1), hill.is_flooded(drop.spot))

  // A dammed current hollows out its way round. Unlike a swimming drop, this one follows the clay
  // and isn't making for the present level's current, so it doesn't matter which one it joined.
  if is_flooded and drop.has_joined_any_current() {
    erosion.widen_gallery(drop, edit hill, edit dice, 1)
  }

  if is_flooded and ahead.x > drop.dammed_at and not hill.is_clay(ahead) {
    return drop.enter(hill, ahead)
  }

  next = drainage.way_on(drop.spot)
  if hill.is_clay(next) and drainage.is_sealed_in(drop.spot) {
    drop.ooze(hill, drainage)
  } else if next.y > drop.spot.y and not is_flooded {
    drop.enter(hill, next)
  } else {
    drop.move_to(hill, next)
  }
}

fn is_channel(here: Cell) -> Bool { here.seam == :crack or here.is_open() }
fn is_porous(here: Cell) -> Bool { here.seam != :clay }

const widest_ledge = 30

// The next cell toward the nearest place in this row from which water can go down.
fn way_down(hill: Hill, from: Spot, can_pass: fn(Cell) -> Bool) -> Spot? {
  if can_pass(hill.cell(from.below())) { return from.below() }

  var next: Spot? = none, nearest = widest_ledge
  for side in [1, -1] {
    var distance = 1
    while distance < nearest and can_pass(hill.cell(from.beside(side * distance))) {
      if can_pass(hill.cell(from.offset(side * distance, 1))) {
        next = from.beside(side)
        nearest = distance
      }

      distance += 1
    }
  }

  next
}
