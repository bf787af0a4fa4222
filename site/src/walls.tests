// What the water does at a wall of clay, in a whole world.
import shading { vec2 }
import ./grid { Spot }
import ./hill
import ./known
import ./land
import ./river
import ./scenes { flood_reaches, open_water_reaches }
import ./world { World }
import ./worlds { counted_stone, run_and_check, run_to }

fn drops_in_clay(world: World) -> Int {
  world.water.drops.count(drop => world.hill.cell(drop.spot).seam == :clay)
}

test "a wall of clay sheds the drops that it buries, and then no drop gets into it" {
  set_time_limit(4m)
  var world = World(:old_gallery)
  world.apply(:stroke(:clay, vec2(380, 60), vec2(380, 370)))
  expect drops_in_clay(world) > 0
  for _ in 0..60 { world.step() }
  run_and_check(edit world, 20_000, now => { expect drops_in_clay(now) == 0 })
}

// The rows at which drops from under water passed the middle of a wall at column 380, and how many
// of those drops rose out of the water on their way.
data Crossings { rows: List<Int> = [], risen: Int = 0 }

fn watch_wall(edit world: World, year: Int) -> Crossings {
  var seen = Crossings {}, current = Map<Int, Spot>()
  run_and_check(edit world, year, now => {
    for drop in now.water.drops {
      (at, level) = (drop.spot, now.hill.water_level)
      if current.swap_remove(drop.id) is some(before) {
        if at.y < level <= before.y { seen.risen += 1 }
        if at.x >= 380 { seen.rows.push(at.y) } else { current[drop.id] = at }
      } else if drop.motion == :swimming and at.x < 360 and at.y >= level {
        current[drop.id] = at
      }
    }
  })

  seen
}

test "the current goes under a wall of clay, and none of it climbs out of the water" {
  set_time_limit(4m)
  var world = World(:old_gallery)
  world.apply(:stroke(:clay, vec2(380, 60), vec2(380, 340)))
  expect watch_wall(edit world, 15_000).risen == 0

  carried_out = world.hill.carried_out
  seen = watch_wall(edit world, 20_000)
  expect seen.risen == 0 and seen.rows.size > 500 and seen.rows.all(y => y > 340)
  expect world.hill.carried_out > carried_out + 1_000_000
}

test "the current hollows out a passage down a wall of clay and under its foot" {
  set_time_limit(4m)
  var world = World(:old_gallery)
  world.apply(:set_level(204))
  world.apply(:stroke(:clay, vec2(500, 60), vec2(500, 340)))
  seams = world.hill.cells.map(here => here.seam)
  run_to(edit world, 50_000)

  going_round = world.water.drops.filter(drop => drop.spot.y > 280 and 470 < drop.spot.x < 530)
  expect going_round.count(drop => world.hill.cell(drop.spot).is_bedrock()) < going_round.size / 10
  expect open_water_reaches(
    world.hill,
    grid.spot_at(vec2(470, river.course(470, world.hill, 204))),
    spot => spot.x > 510 and spot.y > 340,
  )
  expect world.hill.cells.map(here => here.seam) == seams
    and counted_stone(world) == known.gallery_total
}

test "the current crosses the top of a wall that has no way under, until a gap is rubbed in it" {
  set_time_limit(4m)
  var world = World(:old_gallery)
  world.apply(:stroke(:clay, vec2(380, 60), vec2(380, 399)))
  over = watch_wall(edit world, 15_000)
  expect over.rows.size > 500 and over.rows.all(y => F32(y) < land.surface(380))

  carried_out = world.hill.carried_out
  run_and_check(edit world, 20_000, now => { expect now.water.drops.size < hill.most_drops })
  expect world.hill.carried_out > carried_out + 1_000_000
  expect world.water.drops.any(drop => drop.motion == :running_off)

  // The eraser reaches eight cells beyond each end of its stroke.
  world.apply(:stroke(:eraser, vec2(380, 230), vec2(380, 260)))
  through = watch_wall(edit world, 25_000)
  expect through.risen == 0 and through.rows.size > 500 and through.rows.all(y => 220 < y < 270)
}

test "groundwater that's sealed in doesn't use up the drops that the rain needs" {
  set_time_limit(4m)
  var world = World(:old_gallery)
  world.apply(:stroke(:clay, vec2(380, 200), vec2(380, 380)))
  world.apply(:stroke(:clay, vec2(-20, 200), vec2(380, 200)))
  expect not flood_reaches(world.hill, Spot { x: 100, y: 250 }, spot => spot.y == 0)
  run_to(edit world, 20_000)
  expect drops_in_clay(world) > 0 and world.water.drops.size < hill.most_drops
}
