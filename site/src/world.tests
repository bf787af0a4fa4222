import ./known
import ./plain { are_near }
import ./scenes { cells_in, flood_reaches, open_water_reaches }
import ./remarks { Remark }
import ./worlds { run_and_check, run_to }

fn counted_stone(world: World) -> Int {
  world.hill.cells.sum(here => here.limestone + here.dripstone)
    + world.water.drops.sum(drop => world.hill.loads[drop.id])
    + world.hill.carried_out
}

fn random_act(edit dice: Dice) -> Act {
  from = vec2(dice.between(-30, 750), dice.between(30, 420))
  to = from + dice.direction() * dice.between(0, 160)
  match dice.below(10) {
    0 => :set_level(dice.below(600) - 100)
    1 => :toggle_lamp(from)
    2 => :stroke(:eraser, from, to)
    3..=5 => :stroke(:crack, from, to)
    else => :stroke(:clay, from, to)
  }
}

// Only the drops that are still on their way are counted, so one that vanished with stone in it
// would show. One that was trapped for good would leave less rain for the rest of the hill.
fn meddle_and_drain(seed: Int, acts: Int, is_felling: Bool = false) {
  var world = World(if seed % 2 == 0 { :bare } else { :old_gallery }), dice = Dice(u32(seed))
  for _ in 0..acts {
    world.apply(random_act(edit dice))
    world.apply(:hold_cloud(dice.between(-50, 800)))
    if is_felling { world.apply(:set_woods(Woods.all[dice.below(2)])) }
    for _ in 0..5 { world.step() }
  }

  expect counted_stone(world) == world.hill.total
  for _ in 0..20_000 { world.move_water() }
  expect world.water.drops.size == 0
  expect counted_stone(world) == world.hill.total
}

test "whatever the guide does, no stone goes missing and every drop gets out" {
  set_time_limit(4m)
  seed = each(1..=12)
  meddle_and_drain(seed, seed * 24)
}

test "however often she also fells and plants, no stone goes missing and every drop gets out" {
  set_time_limit(4m)
  meddle_and_drain(each(1..=4), 120, is_felling: true)
}

test "a drop that spills over clay and runs back doesn't circle for ever" {
  set_time_limit(4m)
  meddle_and_drain(20, 252)
}

test "a drop whose dam is changed while it's going round isn't led off the edge of the world" {
  set_time_limit(4m)
  meddle_and_drain(52, 344)
}

test "a drop that keeps running back down a long slope of clay doesn't take an age to leave it" {
  set_time_limit(4m)
  meddle_and_drain(160, 340)
}

fn drops_in_clay(world: World) -> Int {
  world.water.drops.count(drop => world.hill.cell(drop.spot).seam == :clay)
}

test "a wall of clay sheds the drops that it buries, and then no drop gets into it" {
  set_time_limit(4m)
  var world = World(:old_gallery)
  world.apply(:stroke(:clay, vec2(380, 60), vec2(380, 370)))
  expect drops_in_clay(world) > 0
  for _ in 0..60 { world.step() }
  run_and_check(edit world, 20_000, now => { expect drops_in_clay(now) == 0 })
}

// The rows at which drops from under water passed the middle of a wall at column 380, and how many
// of those drops rose out of the water on their way.
data Crossings { rows: List<Int> = [], risen: Int = 0 }

fn watch_wall(edit world: World, year: Int) -> Crossings {
  var seen = Crossings {}, current = Map<Int, Spot>()
  run_and_check(edit world, year, now => {
    for drop in now.water.drops {
      (at, level) = (drop.spot, now.hill.water_level)
      if current.swap_remove(drop.id) is some(before) {
        if at.y < level <= before.y { seen.risen += 1 }
        if at.x >= 380 { seen.rows.push(at.y) } else { current[drop.id] = at }
      } else if drop.motion == :swimming and at.x < 360 and at.y >= level {
        current[drop.id] = at
      }
    }
  })

  seen
}

test "the current goes under a wall of clay, and none of it climbs out of the water" {
  set_time_limit(4m)
  var world = World(:old_gallery)
  world.apply(:stroke(:clay, vec2(380, 60), vec2(380, 340)))
  expect watch_wall(edit world, 15_000).risen == 0

  carried_out = world.hill.carried_out
  seen = watch_wall(edit world, 20_000)
  expect seen.risen == 0 and seen.rows.size > 500 and seen.rows.all(y => y > 340)
  expect world.hill.carried_out > carried_out + 1_000_000
}

test "the current hollows out a passage down a wall of clay and under its foot" {
  set_time_limit(4m)
  var world = World(:old_gallery)
  world.apply(:set_level(204))
  world.apply(:stroke(:clay, vec2(500, 60), vec2(500, 340)))
  seams = world.hill.cells.map(here => here.seam)
  run_to(edit world, 50_000)

  going_round = world.water.drops.filter(drop => drop.spot.y > 280 and 470 < drop.spot.x < 530)
  expect going_round.count(drop => world.hill.cell(drop.spot).is_bedrock()) < going_round.size / 10
  expect open_water_reaches(
    world.hill,
    grid.spot_at(vec2(470, river.course(470, world.hill, 204))),
    spot => spot.x > 510 and spot.y > 340,
  )
  expect world.hill.cells.map(here => here.seam) == seams
    and counted_stone(world) == known.gallery_total
}

test "the current crosses the top of a wall that has no way under, until a gap is rubbed in it" {
  set_time_limit(4m)
  var world = World(:old_gallery)
  world.apply(:stroke(:clay, vec2(380, 60), vec2(380, 399)))
  over = watch_wall(edit world, 15_000)
  expect over.rows.size > 500 and over.rows.all(y => F32(y) < land.surface(380))

  carried_out = world.hill.carried_out
  run_and_check(edit world, 20_000, now => { expect now.water.drops.size < hill.most_drops })
  expect world.hill.carried_out > carried_out + 1_000_000
  expect world.water.drops.any(drop => drop.motion == :running_off)

  // The eraser reaches eight cells beyond each end of its stroke.
  world.apply(:stroke(:eraser, vec2(380, 230), vec2(380, 260)))
  through = watch_wall(edit world, 25_000)
  expect through.risen == 0 and through.rows.size > 500 and through.rows.all(y => 220 < y < 270)
}

test "groundwater that's sealed in doesn't use up the drops that the rain needs" {
  set_time_limit(4m)
  var world = World(:old_gallery)
  world.apply(:stroke(:clay, vec2(380, 200), vec2(380, 380)))
  world.apply(:stroke(:clay, vec2(-20, 200), vec2(380, 200)))
  expect not flood_reaches(world.hill, Spot { x: 100, y: 250 }, spot => spot.y == 0)
  run_to(edit world, 20_000)
  expect drops_in_clay(world) > 0 and world.water.drops.size < hill.most_drops
}

test "left alone for a hundred thousand years, solid rock becomes a decorated cave over a river" {
  set_time_limit(4m)
  var world = World(:bare), said = Set<Remark>()
  run_and_check(edit world, 100_000, now => { said.add(remarks.remark_on(now)) })

  gallery = cells_in(world.hill, 100, 225, 560, 265)
  expect gallery.count(here => here.is_open()) > gallery.size / 2
  expect gallery.count(here => here.dripstone > 1000) > 1000
  for x in 100..560 { expect world.hill.cell(Spot { x, y: 334 }).is_open() }
  expect Remark.all.filter(remark => not said.has(remark))
    == [:woods_gone, :needs_air, :bare_ice_age]
  expect counted_stone(world) == World(:bare).hill.total
}

test "left alone, either start wears away and grows dripstone at the pace that the owner chose" {
  set_time_limit(4m)
  (start, carried_out, dripstone) =
    each((Start.old_gallery, 673_767_527, 22_814_656), (Start.bare, 614_826_068, 7_451_228))
  var world = World(start)
  run_to(edit world, 100_002)
  expect (world.hill.carried_out - carried_out).abs() <= carried_out / 50
  expect (world.hill.dripstone - dripstone).abs() <= dripstone / 10
}

// Runs on to a year, and returns what each drop held as it stopped seeping, least first.
fn loads_after_seeping(edit world: World, year: Int) -> List<Int> {
  var loads = List<Int>()
  while world.year < year {
    seeping = Set.of(world.water.drops.filter(drop => drop.motion == :seeping).map(drop => drop.id))
    world.step()
    for drop in world.water.drops {
      if drop.motion != :seeping and seeping.has(drop.id) { loads.push(world.hill.loads[drop.id]) }
    }
  }

  loads.sorted()
}

fn median(sorted: [Int]) -> Int { sorted[sorted.size / 2] }

test "rain through solid rock mostly fills up at first, and about half fills at the end" {
  set_time_limit(4m)
  var world = World(:bare)
  expect median(loads_after_seeping(edit world, 10_000)) == 25_000
  run_to(edit world, 90_000)
  late = loads_after_seeping(edit world, 100_000)
  expect 10_000 < median(late) < 15_000 and late.last() == 25_000
}

test "the old gallery's thin roof fills few drops, but feeds its dripstone to the end" {
  set_time_limit(4m)
  var world = World(:old_gallery)
  expect 5500 < median(loads_after_seeping(edit world, 10_000)) < 8000
  run_to(edit world, 90_000)

  dripstone = world.hill.cells.sum(here => here.dripstone)
  late = loads_after_seeping(edit world, 100_000)
  expect 3000 < median(late) < 5000 and late.count(load => load == 0) < late.size / 100
  expect world.hill.cells.sum(here => here.dripstone) > dripstone + 1_000_000

  roof = cells_in(world.hill, 200, 90, 400, 105)
  expect roof.all(here => here.is_bedrock())
}

test "once the woods fall, no drop of rain, cloud or current gains past 5,000, and the rain goes on" {
  set_time_limit(4m)
  var world = World(each(Start.bare, Start.old_gallery))
  run_to(edit world, 3500)
  before = copy world.hill.loads
  world.apply(:set_woods(:felled))
  expect world.hill.loads == before and before.any(load => load > 20_000)

  world.apply(:hold_cloud(300))
  while world.year < 21_000 {
    if world.year == 4200 { world.apply(:end_cloud) }
    loads = copy world.hill.loads
    world.step()
    for id, load in world.hill.loads { expect load <= max(loads[id], 5000) }

    // With none to spare, some of the rain wouldn't fall.
    expect world.water.drops.size < hill.most_drops
  }

  expect world.hill.loads.max() == 5000 and counted_stone(world) == world.hill.total
}

// How many drops set out in solid rock's first 7,000 years, under a cloud.
fn drops_added(woods: Woods) -> Int {
  var world = World(:bare), added = 0
  world.apply(:set_woods(woods))
  world.apply(:hold_cloud(300))
  while world.year < 7000 {
    earlier = Set.of(world.water.drops.map(drop => drop.id))
    world.step()
    added += world.water.drops.count(drop => not earlier.has(drop.id))
  }

  added
}

test "as much rain falls on stumps as on trees, but for the luck of the dice" {
  set_time_limit(4m)
  (on_trees, on_stumps) = (drops_added(:standing), drops_added(:felled))
  expect on_trees > 10_000 and (on_stumps - on_trees).abs() < on_trees / 50
}

// Runs on to a year, and counts the drops that set out as rain, and in the current.
fn water_until(edit world: World, year: Int) -> (Int, Int) {
  var rain = 0, current = 0
  while world.year < year {
    var was_out = List.filled(hill.most_drops, false)
    for drop in world.water.drops { was_out[drop.id] = true }
    world.step()
    for drop in world.water.drops {
      if was_out[drop.id] { continue }
      at = drop.spot.center()
      if at.y < land.surface(at.x) + 8 { rain += 1 } else { current += 1 }
    }
  }

  (rain, current)
}

fn wall_at(x: F32) -> Act { :stroke(:clay, vec2(x, 60), vec2(x, 399)) }

test "a wall of clay or five cracks cost no rain or current, whether the woods stand or not" {
  set_time_limit(20m)
  cracks = [F32(100), 200, 300, 400, 500].map(x => Act.stroke(:crack, vec2(x, 60), vec2(x, 230)))
  start = each(Start.old_gallery, Start.bare)
  var hills: List<List<Act>> = [[wall_at(380)]]
  if start == :bare { hills.push(cracks) }

  var alone = World(start)
  (all_rain, all_current) = water_until(edit alone, 100_000)
  for acts in hills {
    for woods in Woods.all {
      var world = World(start)
      for act in acts + [:set_woods(woods)] { world.apply(act) }
      (rain, current) = water_until(edit world, 100_000)
      expect (rain - all_rain).abs() < all_rain / 50 and current == all_current
    }
  }
}

// A felled old gallery is the hill in which water lingers most.
test "wherever one wall of clay stands, all the current sets out, and the rain has drops to spare" {
  set_time_limit(20m)
  var world = World(:old_gallery)
  world.apply(wall_at(each(F32(20), 130, 240, 350, 450, 560)))
  world.apply(:set_woods(:felled))
  while world.year < 100_000 {
    expect world.water.drops.size + heaviest_rain + inflow <= hill.most_drops
    (_, current) = water_until(edit world, world.year + years_per_step)
    expect current == inflow
  }
}

test "the lamps that she takes stay away, while the lower galleries get theirs" {
  set_time_limit(4m)
  var world = World(:old_gallery)
  run_to(edit world, 4200)
  taken = copy world.lamps.all
  for lamp in taken { world.apply(:toggle_lamp(lamp.flame())) }
  expect taken.size >= 3 and world.lamps.all.is_empty()

  run_and_check(edit world, 100_000, now => {
    expect not taken.any(gone => now.lamps.all.any(lamp => are_near(lamp.spot, gone.spot)))
  })

  expect world.lamps.all.count(lamp => 230 < lamp.spot.y < 300) >= 3
  expect world.lamps.all.count(lamp => lamp.spot.y >= 300) >= 3

  // She can still stand one there herself.
  world.apply(:toggle_lamp(taken[0].flame()))
  for _ in 0..100 { world.step() }
  expect world.lamps.all.count(lamp => are_near(lamp.spot, taken[0].spot)) == 1
}

test "the painter is told of every cell that the water or the guide changes" {
  var world = World(:old_gallery), dice = Dice(3), painted = copy world.hill.cells
  for _ in 0..40 {
    world.apply(random_act(edit dice))
    world.step()
    for index in world.drain_changes() { painted[index] = world.hill.cells[index] }
  }

  expect painted == world.hill.cells
}

test "the water stays where the guide puts it, within its limits" {
  (asked, kept) = each((-5, 120), (250, 250), (999, 345))
  var world = World(:bare)
  world.apply(:set_level(asked))
  for _ in 0..20 { world.step() }
  expect world.hill.water_level == kept
}

test "a cloudburst sends more water into the rock under it" {
  var dry = World(:bare), wet = World(:bare)
  wet.apply(:hold_cloud(300))
  for _ in 0..200 {
    dry.step()
    wet.step()
  }

  expect seeping_near(wet, 300) > seeping_near(dry, 300) * 4
}

fn seeping_near(world: World, x: Int) -> Int {
  world.water.drops.count(drop => drop.motion == :seeping and (drop.spot.x - x).abs() < 20)
}

test "a world that's packed and unpacked is the same, whatever she has done to it" {
  var world = World(:old_gallery), dice = Dice(5)
  world.apply(:toggle_lamp(world.lamps.all[0].flame()))
  world.apply(:hold_cloud(300))
  world.apply(:set_level(170))
  world.apply(:set_woods(:felled))
  for _ in 0..30 {
    world.apply(random_act(edit dice))
    world.step()
  }

  _ = world.drain_changes()
  expect world.pack().unpack() == world
}

test "a tap with the lamp or a move of the water is in vain just when it would change nothing" {
  var world = World(:old_gallery), dice = Dice(7), in_vain = 0
  for _ in 0..300 {
    act: Act = match dice.below(8) {
      0 => :set_level(dice.below(4) * 300 - 200)
      1 => :toggle_lamp(world.lamps.all.last()?.flame() else vec2(0, 0))
      else => :toggle_lamp(vec2(dice.between(0, 720), dice.between(60, 220)))
    }

    (before, is_in_vain) = (copy (world.lamps, world.base_level), world.is_in_vain(act))
    world.apply(act)
    expect is_in_vain == (before == (world.lamps, world.base_level))
    in_vain += Int(is_in_vain)
  }

  expect 50 < in_vain < 250
}
