// How full the drops get, with the woods standing and felled.
import ./hill
import ./hillside { Start }
import ./scenes { cells_in }
import ./world { World }
import ./worlds { counted_stone, run_to }

// Runs on to a year, and returns what each drop held as it stopped seeping, least first.
fn loads_after_seeping(edit world: World, year: Int) -> List<Int> {
  var loads = List<Int>()
  while world.year < year {
    seeping = Set.of(world.water.drops.filter(drop => drop.motion == :seeping).map(drop => drop.id))
    world.step()
    for drop in world.water.drops {
      if drop.motion != :seeping and seeping.has(drop.id) { loads.push(world.hill.loads[drop.id]) }
    }
  }

  loads.sorted()
}

fn median(sorted: [Int]) -> Int { sorted[sorted.size / 2] }

test "rain through solid rock mostly fills up at first, and about half fills at the end" {
  set_time_limit(4m)
  var world = World(:bare)
  expect median(loads_after_seeping(edit world, 10_000)) == 25_000
  run_to(edit world, 90_000)
  late = loads_after_seeping(edit world, 100_000)
  expect 10_000 < median(late) < 15_000 and late.last() == 25_000
}

test "the old gallery's thin roof fills few drops, but feeds its dripstone to the end" {
  set_time_limit(4m)
  var world = World(:old_gallery)
  expect 5500 < median(loads_after_seeping(edit world, 10_000)) < 8000
  run_to(edit world, 90_000)

  dripstone = world.hill.cells.sum(here => here.dripstone)
  late = loads_after_seeping(edit world, 100_000)
  expect 3000 < median(late) < 5000 and late.count(load => load == 0) < late.size / 100
  expect world.hill.cells.sum(here => here.dripstone) > dripstone + 1_000_000

  roof = cells_in(world.hill, 200, 90, 400, 105)
  expect roof.all(here => here.is_bedrock())
}

test "once the woods fall, no drop of rain, cloud or current gains past 5,000, and the rain goes on" {
  set_time_limit(4m)
  var world = World(each(Start.bare, Start.old_gallery))
  run_to(edit world, 3500)
  before = copy world.hill.loads
  world.apply(:set_woods(:felled))
  expect world.hill.loads == before and before.any(load => load > 20_000)

  world.apply(:hold_cloud(300))
  while world.year < 21_000 {
    if world.year == 4200 { world.apply(:end_cloud) }
    loads = copy world.hill.loads
    world.step()
    for id, load in world.hill.loads { expect load <= max(loads[id], 5000) }

    // With none to spare, some of the rain wouldn't fall.
    expect world.water.drops.size < hill.most_drops
  }

  expect world.hill.loads.max() == 5000 and counted_stone(world) == world.hill.total
}
