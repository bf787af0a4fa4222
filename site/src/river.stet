// Below the water level, drops flow sideways to the spring, and hollow out a gallery as they go.
import shading { noise, sin, smoothstep, vec2 }
import ./dice { Dice }
import ./drop { Drop, Motion }
import ./erosion
import ./grid { Spot }
import ./hill { Hill, Level, is_beyond_cliff }
import ./hillside

// Left to itself, the river cuts its valley deeper twice, and each time it drains a gallery.
pub fn natural_level(year: Int) -> Level {
  if year < 26_000 { hillside.first_water_level } else if year < 70_000 { 288 } else { 332 }
}

// Most drops are in open water, so those go this many cells at once, which saves most of a step's
// work.
const stride = 6

fn is_open_water(hill: Hill, spot: Spot) -> Bool {
  hill.is_flooded(spot) and hill.cell(spot).is_open()
}

pub fn swim(edit drop: Drop, edit hill: Hill, edit dice: Dice, base_level: Level) {
  claim drop.goes_on_from(old drop, old hill, hill)

  (at, is_free) = (drop.spot.center(), hill.cell(drop.spot).is_open())
  if is_beyond_cliff(drop.spot) {
    drop.range = plume_length
    return drop.begin(:leaving)
  }

  // Each drop weaves about the current in its own way, once there's room to.
  weave = if is_free { sin(at.x * 0.03 + F32(drop.id)) * F32(drop.id % 8) } else { 0 }
  off_course = course(at.x, hill, base_level) + weave - at.y
  if off_course.abs() < 3 { drop.join_current(base_level) }

  far_ahead = drop.spot.offset(stride, off_course.round().to_int_clamped(-3, 3))
  if is_free and off_course.abs() < 8 and is_open_water(hill, far_ahead) {
    erosion.widen_gallery(drop, edit hill, edit dice, stride)
    drop.speed = Motion.swimming.speed / stride
    drop.move_to(hill, far_ahead)
  } else {
    drop.speed = Motion.swimming.speed
    squeeze_through(edit drop, edit hill, edit dice, off_course, base_level)
  }
}

// Goes on by one cell. `off_course` is how far below the drop the current is.
fn squeeze_through(
  edit drop: Drop,
  edit hill: Hill,
  edit dice: Dice,
  off_course: F32,
  base_level: Level,
) {
  claim drop.goes_on_from(old drop, old hill, hill)

  here = hill.cell(drop.spot)

  // A drop that's still soaking down to the current moves too slowly to open a way. That includes
  // one from an earlier level's current, which would otherwise rot the rock between two galleries.
  // One that has joined this level's opens a way wherever clay turns it.
  if drop.has_joined_current_of(base_level) or here.seam == :crack or not here.is_bedrock() {
    erosion.widen_gallery(drop, edit hill, edit dice, 1)
  }

  next = next_spot(drop, hill, edit dice, off_course) else return drop.begin(:spilling)
  if here.is_open() and hill.cell(next).is_bedrock() {
    erosion.deepen_shaft(drop, edit hill, edit dice)
  }

  drop.enter(hill, next)
}

pub const plume_length = 44

// The drop has come out at the spring. It fans out into the river, and takes its stone away.
pub fn leave(edit drop: Drop, edit hill: Hill, edit dice: Dice) {
  // If the river has fallen, the drop falls after it.
  if not hill.is_in_river(drop.spot) { return drop.enter(hill, drop.spot) }

  if drop.range == 0 or hill.is_clay(drop.spot.beside(1)) {
    hill.carry_out(drop.id, drop.spot)
    return drop.begin(:gone)
  }

  fanned = drop.spot.offset(1, if drop.id % 2 == 0 { -1 } else { 1 })
  is_fanning = dice.chance(F32(drop.id % 7) * 0.07) and is_open_water(hill, fanned)
  drop.move_to(hill, if is_fanning { fanned } else { drop.spot.beside(1) })
  drop.range -= 1
}

// The height of the main current, which wanders along some way under water. It goes by the level
// that the river is making for, so that a falling level doesn't rot all the rock on its way down.
pub fn course(x: F32, hill: Hill, base_level: Level) -> F32 {
  wander =
    (noise(vec2(x * 0.013, F32(base_level) * 0.02 + 2)) - 0.5) * 20 - smoothstep(540, 640, x) * 8
  max(min(F32(base_level) + 40, 324) + wander, F32(hill.water_level) + 4)
}

fn next_spot(drop: Drop, hill: Hill, edit dice: Dice, off_course: F32) -> Spot? {
  toward = if off_course > 0 { 1 } else { -1 }

  ahead = drop.spot.beside(1)
  closer = drop.spot.offset(0, toward)
  is_steering = dice.chance(smoothstep(0.4, 5, off_course.abs()) * 0.85)
  choices = [
    if is_steering { closer } else { ahead },
    ahead,
    ahead.offset(0, toward),
    ahead.offset(0, -toward),
  ]

  // A crack is the easiest way, even if it leads away from the current.
  if hill.cell(drop.spot).seam == :crack {
    along = choices.first_where(spot => hill.cell(spot).seam == :crack and hill.is_flooded(spot))
    if along is not none { return along }
  }

  choices.first_where(spot => hill.cell(spot).seam != :clay and hill.is_flooded(spot))
}
