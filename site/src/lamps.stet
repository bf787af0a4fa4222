// The lamps of the show cave. One is put in each chamber as it opens, and the guide can add more.
import shading { Vec2, vec2 }
import ./dice { Dice }
import ./grid { Spot }
import ./hill { Hill }
import ./land

pub const most_lamps = 28
const most_placed_for_her = 20
const spacing = 92
const grasp = 12

// No lamp comes this near by itself to a place from which she has taken one.
const kept_clear = 40

// `glow` rises from 0 to 1 as a lamp warms up.
pub data Lamp { spot: Spot, glow: F32 = 0 }

pub fn Lamp.flame(self) -> Vec2 { @spot.center() - vec2(0, 6) }

// `taken` has the places from which the guide has taken a lamp.
pub type Lamps { pub readonly all: List<Lamp> = [], taken: Set<Spot> = Set() }
  // No such place is forgotten, and only these two methods stand a lamp.
  claim every method {
    every place in old @taken { @taken.has(place) }
  }
  claim every method except [light_somewhere, toggle] { @all.size <= old @all.size }

pub fn Lamps.new() -> Lamps { Lamps {} }

// A lamp sinks as its floor dissolves, and is lost if it's buried in clay or a shaft opens under
// it.
pub fn Lamps.step(edit self, hill: Hill) {
  for edit lamp in @all {
    lamp.glow = min(lamp.glow + 0.015, 1)
    if not hill.cell(lamp.spot.below()).is_bedrock() { lamp.spot = lamp.spot.below() }
    if not is_clear(hill, lamp.spot) { lamp.move_aside(hill, @taken) }
  }

  @all.retain(
    lamp => not hill.cell(lamp.spot).is_bedrock()
      and [1, 2, 3].any(down => hill.cell(lamp.spot.offset(0, down)).is_bedrock())
  )
}

fn is_clear(hill: Hill, floor: Spot) -> Bool {
  [-2, 0, 2].all(across => hill.cell(floor.offset(across, -6)).is_open())
}

// A mound is growing over the lamp.
fn Lamp.move_aside(edit self, hill: Hill, taken: Set<Spot>) {
  nearby =
    [4, -4, 8, -8, 14, -14].filter_map(across => floor_under(hill, @flame() + vec2(F32(across), 0)))
  @spot = nearby.first_where(floor => {
    is_clear(hill, floor)
      and floor.y < @spot.y + 12
      and taken.all(place => is_near(@spot, place) or not is_near(floor, place))
  }) else @spot
}

fn is_near(a: Spot, b: Spot) -> Bool {
  (across, down) = (a.x - b.x, a.y - b.y)
  across * across + down * down <= kept_clear * kept_clear
}

// Galleries are long and low, so a lamp that's well above or below is in another one.
fn is_lit_from(floor: Spot, place: Spot) -> Bool {
  (across, down) = (floor.x - place.x, floor.y - place.y)
  across * across + 4 * down * down <= spacing * spacing
}

// Tries one place at random, and puts a lamp there if it's in a dark chamber. A place from which
// the guide has taken a lamp counts as lit.
pub fn Lamps.light_somewhere(edit self, hill: Hill, edit dice: Dice) {
  claim every k in 0..old @all.size { identical(@all[k], (old @all)[k]) }
  claim every k in old @all.size..@all.size {
    every place in @taken { not is_near(@all[k].spot, place) }
  }

  floor = random_floor(hill, edit dice) else return
  is_lit = @all.any(lamp => is_lit_from(floor, lamp.spot))
    or @taken.any(place => is_lit_from(floor, place))
  if not is_lit and @all.size < most_placed_for_her { @all.push(Lamp { spot: floor }) }
}

// Takes away the lamp that's here, or else stands one on the floor below.
pub fn Lamps.toggle(edit self, hill: Hill, at: Vec2) {
  claim if @all.size < old @all.size {
    every lamp in old @all {
      @all.any(left => left.spot == lamp.spot) or @taken.has(lamp.spot)
    }
  }

  if @find_at(at) is some(index) {
    @taken.add(@all.remove(index).spot)
  } else if floor_under(hill, at) is some(floor) {
    if @all.size == most_lamps { _ = @all.remove(0) }
    @all.push(Lamp { spot: floor, glow: 1 })
  }
}

pub fn Lamps.can_toggle(self, hill: Hill, at: Vec2) -> Bool {
  @find_at(at) is not none or floor_under(hill, at) is not none
}

fn Lamps.find_at(self, at: Vec2) -> Int? {
  @all.find_where(lamp => (lamp.flame() - at).length() < grasp)
}

// The last cell above the floor, if this place is in the cave. Dripstone doesn't count as floor.
fn floor_under(hill: Hill, at: Vec2) -> Spot? {
  var spot = grid.spot_at(at)
  if at.y < land.surface(at.x) + 3 or hill.cell(spot).is_bedrock() { return none }
  while not hill.cell(spot.below()).is_bedrock() { spot = spot.below() }
  spot
}

// A place on the floor that has room to stand, or none if this try finds no such place.
pub fn random_floor(hill: Hill, edit dice: Dice) -> Spot? {
  floor =
    try floor_under(hill, vec2(dice.between(40, land.cliff_top), dice.between(0, grid.size.y)))
  has_headroom = [1, 6, 11, 16, 21].all(up => hill.cell(floor.offset(0, -up)).is_open())
  is_level = [-6, 6].all(across => {
    hill.cell(floor.offset(across, 5)).is_bedrock()
      and not hill.cell(floor.offset(across, -5)).is_bedrock()
  })

  if has_headroom and is_level { floor } else { none }
}
