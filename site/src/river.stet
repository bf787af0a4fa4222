// Below the water level, drops flow sideways to the spring, and hollow out a gallery as they go.
import shading { noise, sin, smoothstep, vec2 }
import ./dice { Dice }
import ./drop { Drop }
import ./erosion
import ./grid { Spot }
import ./hill { Hill, Level }
import ./hillside
import ./land

// Left to itself, the river cuts its valley deeper twice, and each time it drains a gallery.
pub fn natural_level(year: Int) -> Level {
  fall = smoothstep(24_000, 28_000, F32(year)) * 84 + smoothstep(62_000, 67_000, F32(year)) * 42
  (F32(hillside.first_water_level) + fall).to_int_clamped(0, grid.height)
}

pub fn swim(edit drop: Drop, edit hill: Hill, edit dice: Dice) {
  if land.is_outdoors(drop.spot.center()) {
    hill.carry_out(drop.id)
    return drop.begin(:gone)
  }

  erosion.widen_gallery(drop, edit hill, edit dice)
  next = next_spot(drop, hill, edit dice) else return drop.begin(:spilling)
  drop.enter(hill, next)
}

const channel_spacing = 42

// The height of the main current. It wanders along the first of the easier beds that's well under
// water, so that a falling level leaves a few galleries and doesn't rot all the rock between them.
pub fn course(x: F32, level: Level) -> F32 {
  bed = min(((F32(level) + 24) / channel_spacing).ceil() * channel_spacing - 10, 326)
  wander = (noise(vec2(x * 0.013, bed * 0.37)) - 0.5) * 20 - smoothstep(540, 640, x) * 8
  max(bed + wander, F32(level) + 4)
}

fn next_spot(drop: Drop, hill: Hill, edit dice: Dice) -> Spot? {
  // Each drop weaves about the current in its own way, once there's room to.
  at = drop.spot.center()
  weave = if hill.cell(drop.spot).is_open() {
    sin(at.x * 0.03 + F32(drop.id)) * F32(drop.id % 8)
  } else {
    0
  }

  off_course = course(at.x, hill.water_level) + weave - at.y
  toward = if off_course > 0 { 1 } else { -1 }

  ahead = drop.spot.beside(1)
  closer = drop.spot.offset(0, toward)
  is_steering = dice.chance(smoothstep(0.4, 5, off_course.abs()) * 0.85)
  choices = [
    if is_steering { closer } else { ahead },
    ahead,
    ahead.offset(0, toward),
    ahead.offset(0, -toward),
  ]

  // A crack is the easiest way, even if it leads away from the current.
  if hill.cell(drop.spot).seam == :crack
      and choices.first_where(spot => hill.cell(spot).seam == :crack and hill.is_flooded(spot))
        is some(spot) {
    return spot
  }

  choices.first_where(spot => hill.cell(spot).seam != :clay and hill.is_flooded(spot))
}
