// How many drops set out, as rain and in the current.
import shading { vec2 }
import ./hill { Woods }
import ./hillside { Start }
import ./known
import ./land
import ./tally { Tally }
import ./world { Act, World, years_per_step }
import ./worlds { run_and_check, run_to }

// These are in drops for each step.
const heaviest_rain = 9
const inflow = 3

data NewDrops { rain: Int = 0, current: Int = 0 }

// Runs on to a year, and counts the drops that set out.
fn new_drops_until(edit world: World, year: Int) -> NewDrops {
  var added = NewDrops {}
  while world.year < year {
    var was_out = List.filled(hill.most_drops, false)
    for drop in world.water.drops { was_out[drop.id] = true }
    world.step()
    for drop in world.water.drops {
      if was_out[drop.id] { continue }
      at = drop.spot.center()
      if at.y < land.surface(at.x) + 8 { added.rain += 1 } else { added.current += 1 }
    }
  }

  added
}

fn seeping_near(world: World, x: Int) -> Int {
  world.water.drops.count(drop => drop.motion == :seeping and (drop.spot.x - x).abs() < 20)
}

test "a cloudburst sends more water into the rock under it" {
  var dry = World(:bare), wet = World(:bare)
  wet.apply(:hold_cloud(300))
  run_to(edit dry, 1400)
  run_to(edit wet, 1400)
  expect seeping_near(wet, 300) > seeping_near(dry, 300) * 4
}

// How many drops set out in solid rock's first 7,000 years, under a cloud.
fn drops_under_cloud(woods: Woods) -> Int {
  var world = World(:bare)
  world.apply(:set_woods(woods))
  world.apply(:hold_cloud(300))
  added = new_drops_until(edit world, 7000)
  added.rain + added.current
}

test "as much rain falls on stumps as on trees, but for the luck of the dice" {
  set_time_limit(4m)
  (on_trees, on_stumps) = (drops_under_cloud(:standing), drops_under_cloud(:felled))
  expect on_trees > 10_000 and (on_stumps - on_trees).abs() < on_trees / 50
}

fn wall_at(x: F32) -> Act { :stroke(:clay, vec2(x, 60), vec2(x, 399)) }

test "a wall of clay or five cracks cost no rain or current, whether the woods stand or not" {
  set_time_limit(20m)
  cracks = [F32(100), 200, 300, 400, 500].map(x => Act.stroke(:crack, vec2(x, 60), vec2(x, 230)))
  start = each(Start.old_gallery, Start.bare)
  var hills: List<List<Act>> = [[wall_at(380)]]
  if start == :bare { hills.push(cracks) }

  var alone = World(start)
  usual = new_drops_until(edit alone, 100_000)
  for acts in hills {
    for woods in Woods.all {
      var world = World(start)
      for act in acts + [:set_woods(woods)] { world.apply(act) }
      added = new_drops_until(edit world, 100_000)
      expect (added.rain - usual.rain).abs() < usual.rain / 50 and added.current == usual.current
    }
  }
}

// A felled old gallery is the hill in which water lingers most.
test "wherever one wall of clay stands, all the current sets out, and the rain has drops to spare" {
  set_time_limit(20m)
  var world = World(:old_gallery)
  world.apply(wall_at(each(F32(20), 130, 240, 350, 450, 560)))
  world.apply(:set_woods(:felled))
  while world.year < 100_000 {
    expect world.water.drops.size + heaviest_rain + inflow <= hill.most_drops
    expect new_drops_until(edit world, world.year + years_per_step).current == inflow
  }
}

test "two walls in a felled hill hold back 14,000 drops, and never more" {
  set_time_limit(4m)
  var world = World(:old_gallery), most = 0
  for act in [wall_at(380), wall_at(500), :set_woods(:felled)] { world.apply(act) }
  run_and_check(edit world, 48_993, now => { most = max(most, now.water.drops.size) })
  expect most == 14_000

  run_to(edit world, 49_000)
  expect world.water.drops.size <= 14_000
  expect Tally.of(world.hill) == Tally {
    solid: 1_309_704_030,
    dissolved: 50_727_844,
    carried_out: 156_978_777,
    total: known.gallery_total,
  }
}

test "groundwater rises upstream of clay, and is lost only if that reaches the left edge" {
  (left_end, current) = each((F32(100), 300), (F32(-20), 0))
  var world = World(:bare)
  for row in 224..=264 by 5 {
    world.apply(:stroke(:clay, vec2(left_end, F32(row)), vec2(400, F32(row))))
  }

  expect new_drops_until(edit world, 100 * years_per_step).current == current
}
