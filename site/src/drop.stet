// One drop of water, on its way from a cloud to the spring. The Hill keeps the stone that it holds.
import shading { Vec2 }
import ./cell { Grains }
import ./clay
import ./descent
import ./dice { Dice }
import ./drainage { Drainage }
import ./dripstone { Tip }
import ./grid { Side, Spot }
import ./hill { DropId, Hill, Level, are_others_alike }
import ./river

// A speed is in cells for each step.
pub table Motion | speed: F32 {
  raining        | 2.6
  running_off    | 1.4
  seeping        | 0.2
  trickling      | 0.8
  creeping       | 0.3
  clinging       | 0.4
  hanging        | 0.05
  falling        | 0.3
  spilling       | 0.5
  swimming       | 1
  leaving        | 0.5
  gone           | 0
}

// A drop goes from cell to cell, each time `progress` reaches 1.
// `heading` is the way that it runs off over the grass, or creeps along a roof.
// `range` is how many more cells it will run off, creep, or fan out into the river.
// `surplus` is how many grains it's ready to give back, if it has them, and `tip` is what it will
// drip from.
// `crack` is where the crack that it last ran down crosses the row below it.
// `last_current` is the base level whose current it last joined. Each level has its own current.
// `dammed_at` is the column in which clay last dammed it.
// `has_seeped` is whether it has come through rock since it last dripped or swam.
// Other modules can move it only by `move_to`, `enter` and `ooze`.
pub type Drop {
  pub readonly id: DropId,
  pub readonly spot: Spot,
  pub readonly last_spot: Spot,
  pub motion: Motion,
  pub speed: F32,
  pub readonly progress: F32 = 0,
  pub heading: Side = 1,
  pub range: Int = 0,
  pub surplus: F32 = 0,
  pub tip: Tip = :stalactite,
  pub crack: Spot? = none,
  last_current: Level? = none,
  pub readonly dammed_at: Int = 0,
  has_seeped: Bool = false,
}
  // No drop is led off the edge of the world.
  claim every method { old @spot.index() is none or @spot.index() is not none }

pub fn Drop.new(id: DropId, spot: Spot, motion: Motion) -> Drop {
  Drop { id, spot, last_spot: spot, motion, speed: motion.speed }
}

// A drop that has seeped out into the air dissolves nothing until it's back in rock or water.
pub fn Drop.is_aired(self) -> Bool { @surplus > 0 }

pub fn Drop.join_current(edit self, base_level: Level) { @last_current = base_level }

// When the base level moves, so does the current, and a drop has to find it and join it again.
pub fn Drop.has_joined_current_of(self, base_level: Level) -> Bool { @last_current == base_level }

// This stays true when the base level moves.
pub fn Drop.has_joined_any_current(self) -> Bool { @last_current is not none }

pub fn Drop.position(self) -> Vec2 { @last_spot.center().mix(@spot.center(), @progress) }

pub fn Drop.begin(edit self, motion: Motion) {
  if motion == @motion { return }
  (@motion, @speed) = (motion, motion.speed)
  if motion == :spilling { @dammed_at = @spot.x }
}

// What a drop knows of the times. `base_level` is the level that the river is at, or is making for.
pub data Era { year: Int, base_level: Level }

const gravity = 0.07
const fastest_fall = 2.6

// Rain and runoff may simply vanish, so they mustn't hold stone, and nor may a drop that has gone.
pub spec fn Drop.can_hold_stone(self) -> Bool { @motion is not (:raining | :running_off | :gone) }

// The longer kinds of move each claim this, which keeps the proof of a whole step short.
pub spec fn Drop.goes_on_from(self, before: Drop, hill_before: Hill, hill: Hill) -> Bool {
  @id == before.id
    and (@can_hold_stone() or not before.can_hold_stone())
    and (@spot == before.spot or clay.is_free(hill_before, @spot.x, @spot.y))
    and hill.has_only_traded_with(@id, hill_before)
}

pub fn Drop.step(edit self, edit hill: Hill, drainage: Drainage, edit dice: Dice, era: Era) {
  proved require @can_hold_stone() or hill.loads[@id] == 0
  claim @can_hold_stone() or hill.loads[@id] == 0

  // No drop is led round clay that has gone, or through clay that no longer seals it in.
  proved require drainage.is_up_to_date(hill)
  claim drainage.is_up_to_date(hill)

  // A drop keeps its id, and touches no other drop's stone.
  claim @id == old @id
  claim are_others_alike(old hill.loads, hill.loads, @id)

  // Water makes no cracks, washes away no clay and doesn't move the level.
  claim never uses Hill.set_seam
  claim never uses Hill.set_water_level

  // Stone leaves only with a drop whose journey ends in the river.
  claim hill.carried_out == old hill.carried_out or (@motion == :gone and hill.is_in_river(@spot))

  if @motion == :falling { @speed = min(@speed + gravity, fastest_fall) }
  @progress += @speed
  while @progress >= 1 {
    @progress -= 1
    @last_spot = @spot
    before = @motion
    @advance(edit hill, drainage, edit dice, era)

    // Seepage may run along a crack, a ledge or a bed of clay before it drips.
    @has_seeped = (@has_seeped or before == :seeping) and @motion != :swimming
    match (before, @motion) {
      (_, :falling | :clinging) if @has_seeped => {
        @has_seeped = false
        dripstone.emerge(edit self, hill, edit dice)
      }
      (:falling, :trickling) if @is_aired() =>
        dripstone.splash(edit self, edit hill, edit dice, era.year)
      (:trickling, :trickling) if @is_aired() => dripstone.glaze(edit self, edit hill, era.year)
      else => {}
    }
  }
}

fn Drop.advance(edit self, edit hill: Hill, drainage: Drainage, edit dice: Dice, era: Era) {
  proved require @can_hold_stone() or hill.loads[@id] == 0
  claim @can_hold_stone() or hill.loads[@id] == 0
  claim @id == old @id and are_others_alike(old hill.loads, hill.loads, @id)
  claim hill.water_level == old hill.water_level and hill.clay_changes == old hill.clay_changes

  // A drop gets into clay only if it was already buried, or was sealed in.
  claim if (old hill).is_clay(@spot) {
    (old hill).is_clay(old @spot) or drainage.is_sealed_in(old @spot)
  }

  match @motion {
    :raining => descent.rain(edit self, hill, edit dice)
    :running_off => descent.run_off(edit self, hill)
    :seeping => descent.seep(edit self, edit hill, edit dice)
    :trickling => descent.trickle(edit self, edit hill, edit dice)
    :creeping => dripstone.creep(edit self, hill, edit dice)
    :clinging => dripstone.cling(edit self, edit hill, edit dice, era.year)
    :hanging => dripstone.let_go(edit self, hill)
    :falling => descent.fall(edit self, edit hill, edit dice)
    :spilling => descent.spill(edit self, edit hill, drainage, edit dice)
    :swimming => river.swim(edit self, edit hill, edit dice, era.base_level)
    :leaving => river.leave(edit self, edit hill, edit dice)
    :gone => {}
  }
}

// Takes up stone from a cell nearby, unless clay is in the way.
pub fn Drop.dissolve(self, edit hill: Hill, spot: Spot, wanted: Grains) {
  claim clay.has_clear_way(old hill, @spot, spot) or identical(hill, old hill)

  // Most bites come to nothing, and aren't worth a look for clay.
  if wanted > 0 and clay.is_way_clear(hill, @spot, spot) { hill.dissolve(@id, spot, wanted) }
}

// Leaves dripstone in a cell nearby, unless clay is in the way.
pub fn Drop.deposit(self, edit hill: Hill, spot: Spot, offered: Grains, year: Int) {
  claim clay.has_clear_way(old hill, @spot, spot) or identical(hill, old hill)

  if clay.is_way_clear(hill, @spot, spot) { hill.deposit(@id, spot, offered, year) }
}

// Moves to a cell. If clay is in the way, it stays where it is and is dammed.
pub fn Drop.move_to(edit self, hill: Hill, spot: Spot) {
  claim @spot == if clay.has_clear_way(hill, old @spot, spot) { spot } else { old @spot }

  if clay.is_way_clear(hill, @spot, spot) { @spot = spot } else { @begin(:spilling) }
}

// A drop that the guide has buried, or sealed in on every side, is squeezed out through the clay.
// If it stayed, one sealed pocket could gather all the drops that there are, and end the rain.
pub fn Drop.ooze(edit self, hill: Hill, drainage: Drainage) {
  proved require hill.is_clay(@spot) or drainage.is_sealed_in(@spot)

  next = if hill.is_clay(@spot) { clay.way_out(hill, @spot) } else { @spot.beside(1) }
  if next.index() is none { @enter(hill, @spot) } else { @spot = next }
}

// Moves to a cell, and goes on in whatever way suits it.
pub fn Drop.enter(edit self, hill: Hill, spot: Spot) {
  claim @spot == if clay.has_clear_way(hill, old @spot, spot) { spot } else { old @spot }

  @begin(motion_in(hill, spot))
  @move_to(hill, spot)
  if @motion is :seeping | :swimming { @surplus = 0 }
}

fn motion_in(hill: Hill, spot: Spot) -> Motion {
  here = hill.cell(spot)
  if hill.is_flooded(spot) { return :swimming }
  if here.is_open() and hill.cell(spot.below()).is_open() { return :falling }
  if here.is_open() or here.seam == :crack { return :trickling }
  if here.is_bedrock() { :seeping } else { :clinging }
}
