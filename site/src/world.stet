// The whole of the simulation. It runs on the CPU, and the modules in draw/ only read it.
import shading { Vec2, vec2 }
import ./bats { Bat }
import ./brush { Brush }
import ./climate { Climate }
import ./dice { Dice }
import ./drop { Era }
import ./grid { Index, Spot }
import ./hill { Hill, Level, PackedHill, Woods }
import ./hillside { Start }
import ./lamps { Lamps }
import ./land
import ./river
import ./tour { Tour }
import ./water { Water }

// At 60 steps a second, a hundred thousand years take four minutes.
pub const years_per_step = 7

pub const cloud_radius = 18

// These are in drops for each step.
const heaviest_rain = 9
const cloudburst_rain = 4
const downpour = 12
const inflow = 3

pub const highest_water = 120
pub const lowest_water = 345

// All that the guide can do to the world. One of her deeds may be many acts, as a stroke is.
pub type Act =
  | stroke(Brush, from: Vec2, to: Vec2)
  | toggle_lamp(at: Vec2)
  | set_level(row: Int)
  | hold_cloud(x: F32)
  | end_cloud
  | set_woods(Woods)

// `cloudburst` is where the guide is holding a cloud. Once she has moved the water level, the river
// no longer cuts down by itself.
pub type World {
  pub readonly start: Start,
  pub readonly hill: Hill,
  pub readonly water: Water,
  pub readonly lamps: Lamps = Lamps(),
  pub readonly tour: Tour = Tour(),
  pub readonly colony: List<Bat> = [],
  pub readonly year: Int = 0,
  pub readonly base_level: Level = hillside.first_water_level,
  pub readonly cloudburst: F32? = none,
  pub readonly is_level_held: Bool = false,
  dice: Dice,
}
  claim @water.carries_all_of(@hill.loads)
  claim if hillside.total_of(@start) returns total { @hill.total == total }
  claim every method { @hill.total == old @hill.total and @start == old @start }
  claim every method except [apply] { @hill.woods == old @hill.woods }

// The total is in the cells, the drops that are on their way and the river, and nowhere else.
pub proof fn no_stone_is_stranded(world: World) {
  claim world.hill.cells.sum(cell => cell.limestone + cell.dripstone)
      + world.water.drops.sum(drop => world.hill.loads[drop.id])
      + world.hill.carried_out
    == world.hill.total

  water.drops_hold_all_dissolved_stone(world.water, world.hill)
}

pub fn World.new(start: Start) -> World {
  claim result.start == start and result.hill.woods == :standing

  var world = World { start, hill: hillside.make(start), water: Water(), dice: Dice(1) }
  if start == :old_gallery { world.relive_the_past() }
  world
}

const past_steps = 700
const past_years_per_step = 50

// These steps are counted back from year 0.
const downpour_ends = -400
const current_begins = -300

// The old gallery has been dripping for a long time. A short downpour stands in for those years, so
// that its first formations are grown by the same rules as all the rest.
fn World.relive_the_past(edit self) {
  for step in -past_steps..=0 {
    @year = step * past_years_per_step
    if step < downpour_ends { @add_downpour() }
    if step > downpour_ends { @add_rain() }
    if step > current_begins { @add_inflow() }
    @move_water()
    @move_inhabitants()
  }
}

// A world that's put away, to come back to.
pub type PackedWorld {
  pub readonly start: Start,
  hill: PackedHill,
  water: Water,
  lamps: Lamps,
  tour: Tour,
  colony: List<Bat>,
  pub readonly year: Int,
  base_level: Level,
  cloudburst: F32?,
  is_level_held: Bool,
  dice: Dice,
}
  claim @water.carries_all_of(@hill.loads)
  claim if hillside.total_of(@start) returns total { @hill.total == total }

pub fn World.pack(self) -> PackedWorld {
  // All of it comes back, including any field that's added later.
  claim if result.unpack() returns back {
    back.hill.is_like(@hill) and identical(World { ..back, hill: @hill }, self)
  }

  PackedWorld {
    start: @start,
    hill: @hill.pack(),
    water: @water,
    lamps: @lamps,
    tour: @tour,
    colony: @colony,
    year: @year,
    base_level: @base_level,
    cloudburst: @cloudburst,
    is_level_held: @is_level_held,
    dice: @dice,
  }
}

pub fn PackedWorld.unpack(self) -> World {
  World {
    start: @start,
    hill: @hill.unpack(),
    water: @water,
    lamps: @lamps,
    tour: @tour,
    colony: @colony,
    year: @year,
    base_level: @base_level,
    cloudburst: @cloudburst,
    is_level_held: @is_level_held,
    dice: @dice,
  }
}

pub fn World.drain_changes(edit self) -> List<Index> { @hill.drain_changes() }

pub fn World.climate(self) -> Climate { climate.in_year(@year) }

pub fn World.apply(edit self, act: Act) {
  // A felling or a planting takes effect at once, and changes nothing but the woods.
  claim if act is :set_woods(woods) {
    @hill.woods == woods
      and @hill.is_but_for_woods(old @hill)
      and identical(self, World { ..old self, hill: @hill })
  } else {
    @hill.woods == old @hill.woods
  }

  match act {
    :stroke(with_brush, from, to) => with_brush.stroke(edit @hill, from, to)
    :toggle_lamp(at) => @lamps.toggle(@hill, at)
    :set_level(row) => {
      @base_level = row.clamp(highest_water, lowest_water)
      @hill.set_water_level(@base_level)
      @is_level_held = true
    }
    :hold_cloud(x) => @cloudburst = x
    :end_cloud => @cloudburst = none
    :set_woods(woods) => @hill.set_woods(woods)
  }
}

pub fn World.step(edit self) {
  @year += years_per_step
  @move_river()
  if @cloudburst is some(x) { @add_cloudburst(x) }
  @add_rain()
  @add_inflow()
  @move_water()
  @move_inhabitants()
}

fn World.move_inhabitants(edit self) {
  @lamps.light_somewhere(@hill, edit @dice)
  @lamps.step(@hill)
  @tour.step(@hill, edit @dice)
  bats.step(edit @colony, @hill, edit @dice)
}

fn World.move_water(edit self) {
  @water.step(edit @hill, edit @dice, Era { year: @year, base_level: @base_level })
}

// The river takes this long to cut down through one cell.
const years_per_cell = 35

fn World.move_river(edit self) {
  if not @is_level_held { @base_level = river.natural_level(@year) }
  if @year.floor_mod(years_per_cell) < years_per_step {
    @hill.set_water_level(@hill.water_level + (@base_level - @hill.water_level).clamp(-1, 1))
  }
}

fn World.add_rain(edit self) {
  rain = @climate().rain
  for _ in 0..heaviest_rain {
    x = @dice.between(0, land.cliff_top)
    if @dice.chance(rain) {
      @water.add(@hill, grid.spot_at(vec2(x, land.surface(x) - 2)), :raining)
    }
  }
}

fn World.add_downpour(edit self) {
  for _ in 0..downpour {
    x = @dice.between(0, land.cliff_top)
    @water.add(@hill, grid.spot_at(vec2(x, land.surface(x) + 1)), :seeping)
  }
}

fn World.add_cloudburst(edit self, middle: F32) {
  for _ in 0..cloudburst_rain {
    x = middle + @dice.between(-cloud_radius, cloud_radius)
    if 0 <= x < land.cliff_top {
      @water.add(@hill, grid.spot_at(vec2(x, land.surface(x) - 2)), :raining)
    }
  }
}

// Groundwater rises evenly between these columns. The hill goes on past the left edge, and what
// rises out there comes in at column 0, so that the gallery reaches the edge. None rises near the
// cliff, where it would be out at the spring before it had dissolved much.
const inflow_left = -60
const inflow_right = 380

// Rain that fell on the rest of the hill, behind this slice, joins the current as groundwater.
fn World.add_inflow(edit self) {
  for _ in 0..inflow {
    var x = max(@dice.between(inflow_left, inflow_right), 0)

    // What would rise in clay rises just upstream of it.
    while x >= 1 and @hill.is_clay(@current_at(x)) { x -= 1 }
    @water.add(@hill, @current_at(x), :swimming)
  }
}

fn World.current_at(self, x: F32) -> Spot {
  grid.spot_at(vec2(x, river.course(x, @hill, @base_level)))
}
