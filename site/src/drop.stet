// One drop of water, on its way from a cloud to the spring. The Hill keeps the stone that it holds.
import shading { Vec2 }
import ./descent
import ./dice { Dice }
import ./grid { Spot }
import ./hill { DropId, Hill }
import ./river

// A speed is in cells for each step.
pub table Motion | speed: F32 {
  raining        | 2.6
  running_off    | 1.4
  seeping        | 0.2
  trickling      | 0.8
  falling        | 0.3
  spilling       | 0.5
  swimming       | 1
  gone           | 0
}

// A drop goes from cell to cell, each time `progress` reaches 1. `shown_at` glides after it.
// `heading` is -1 or 1 for left or right, and `range` is how many more cells it will go that way.
pub data Drop {
  id: DropId,
  spot: Spot,
  shown_at: Vec2,
  motion: Motion,
  speed: F32,
  progress: F32 = 0,
  heading: Int = 1,
  range: Int = 0,
}

pub fn Drop.new(id: DropId, spot: Spot, motion: Motion) -> Drop {
  Drop { id, spot, shown_at: spot.center(), motion, speed: motion.speed }
}

pub fn Drop.begin(edit self, motion: Motion) {
  if motion != @motion { (@motion, @speed) = (motion, motion.speed) }
}

const gravity = 0.07
const fastest_fall = 2.6

pub fn Drop.step(edit self, edit hill: Hill, edit dice: Dice) {
  if @motion == :falling { @speed = min(@speed + gravity, fastest_fall) }
  @progress += @speed
  while @progress >= 1 {
    @progress -= 1
    @advance(edit hill, edit dice)
  }

  @shown_at = @shown_at.mix(@spot.center(), 0.25 + min(@speed, 1) * 0.25)
}

fn Drop.advance(edit self, edit hill: Hill, edit dice: Dice) {
  match @motion {
    :raining => descent.rain(edit self, hill, edit dice)
    :running_off => descent.run_off(edit self, hill)
    :seeping => descent.seep(edit self, edit hill, edit dice)
    :trickling => descent.trickle(edit self, edit hill, edit dice)
    :falling => descent.fall(edit self, edit hill, edit dice)
    :spilling => descent.spill(edit self, hill)
    :swimming => river.swim(edit self, edit hill, edit dice)
    :gone => {}
  }
}

// Moves to a cell, and goes on in whatever way suits it.
pub fn Drop.enter(edit self, hill: Hill, spot: Spot) {
  @spot = spot
  @begin(motion_in(hill, spot))
}

fn motion_in(hill: Hill, spot: Spot) -> Motion {
  here = hill.cell(spot)
  if here.seam == :clay { return :spilling }
  if hill.is_flooded(spot) { return :swimming }
  if here.is_open() and hill.cell(spot.below()).is_open() { return :falling }
  if here.is_open() or here.seam == :crack { :trickling } else { :seeping }
}
