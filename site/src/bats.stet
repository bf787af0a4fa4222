// Bats flit about wherever the cave has air.
import shading { Vec2, vec2 }
import ./dice { Dice }
import ./grid
import ./hill { Hill }
import ./lamps
import ./land

const colony_size = 12
const speed = 0.6

// `turn` is in radians for each step. It drifts, so a bat flies in loops and swoops.
pub data Bat { at: Vec2, velocity: Vec2, turn: F32 = 0 }

pub fn step(edit colony: List<Bat>, hill: Hill, edit dice: Dice) {
  for edit bat in colony { bat.fly(hill, edit dice) }
  if colony.size < colony_size and lamps.random_floor(hill, edit dice) is some(floor) {
    colony.push(Bat { at: floor.center() - vec2(0, 20), velocity: dice.direction() * speed })
  }

  colony.retain(bat => can_fly_at(hill, bat.at))
}

fn Bat.fly(edit self, hill: Hill, edit dice: Dice) {
  @turn = @turn * 0.9 + dice.between(-0.03, 0.03)
  swerve = if can_fly_at(hill, @at + @velocity * 12) { @turn } else { 0.25 }

  // Flattening the climb sends them along the galleries.
  @velocity =
    (@velocity.rotate(shading.direction(swerve)) * vec2(1, 0.97)).normalize_or_zero() * speed
  if can_fly_at(hill, @at + @velocity) { @at += @velocity }
}

fn can_fly_at(hill: Hill, at: Vec2) -> Bool {
  spot = grid.spot_at(at)
  not (hill.is_flooded(spot) or hill.cell(spot).is_bedrock() or land.is_outdoors(at))
}
