import math
import ./brush { Brush }
import ./cell
import ./known
import ./scenes { Scene, cells_in, open_water_reaches }
import ./tally { Tally }
import ./world { World }
import ./worlds { run_to }

fn flow(edit scene: Scene, steps: Int) {
  for _ in 0..steps {
    scene.water.add(scene.hill, Spot { x: 480, y: 215 }, :swimming)
    scene.wait(1)
  }
}

test "water opens a passage under the water level, and carries its stone to the spring" {
  var scene = Scene(:bare)
  flow(edit scene, 3000)
  for x in 500..600 {
    expect cells_in(scene.hill, x, 204, x + 1, 260).any(here => here.is_open())
  }

  expect not cells_in(scene.hill, 400, 130, 590, 195).any(here => here.is_open())
  expect scene.hill.carried_out > 1000 * cell.full
}

test "a flooded crack draws the passage along it" {
  var scene = Scene(:bare)
  is_cracked = each(true, false)
  if is_cracked {
    Brush.crack.stroke(edit scene.hill, vec2(470, 205), vec2(620, 305))
  }

  flow(edit scene, 3000)
  expect cells_in(scene.hill, 590, 280, 610, 305).any(here => here.is_open()) == is_cracked
}

test "a flooded crack that doesn't touch the current changes nothing" {
  set_time_limit(4m)
  var world = World(:bare)
  world.apply(:stroke(:crack, vec2(60, 300), vec2(670, 300)))
  run_to(edit world, 21_000)
  expect Tally.of(world.hill) == known.rock_in_21_000
}

test "whichever way clay turns the current, it opens a passage all the way to the spring" {
  set_time_limit(4m)
  var scene = Scene(:bare)
  scene.hill.set_water_level(170)
  source = grid.spot_at(vec2(380, course(380, scene.hill, 170)))

  // The clay crosses the current at any slant, and reaches further to one side than the other.
  along = shading.direction(F32(each(1..8)) * math.tau / 16)
  (up, down) = each((F32(30), F32(90)), (F32(70), F32(50)))
  middle = vec2(480, course(480, scene.hill, 170))
  Brush.clay.stroke(edit scene.hill, middle - along * up, middle + along * down)
  for _ in 0..2500 {
    for _ in 0..2 { scene.water.add(scene.hill, source, :swimming) }
    scene.wait(1)
  }

  in_rock = scene.water.drops.count(drop => scene.hill.cell(drop.spot).is_bedrock())
  expect in_rock < scene.water.drops.size / 10
  expect open_water_reaches(scene.hill, source, spot => scene.hill.is_in_river(spot))
}

test "water gets over a wall of clay" {
  var scene = Scene(:bare)
  Brush.clay.stroke(edit scene.hill, vec2(540, each(0, 170)), vec2(540, 390))
  flow(edit scene, 20)
  scene.wait(3000)
  expect scene.water.drops.is_empty() and scene.hill.loads.sum() == 0
}

test "the current goes a long way back to stay under water, and not over a dam's low top" {
  var scene = Scene(:bare)
  scene.lay_clay([(540, 203), (540, 300), (100, 300)])
  flow(edit scene, 20)
  for _ in 0..5000 {
    scene.wait(1)
    expect scene.water.drops.all(drop => scene.hill.is_flooded(drop.spot))
  }

  expect scene.water.drops.is_empty() and scene.hill.carried_out > 0
}

test "drops that are climbing a dam turn back when a gap is opened under water" {
  var scene = Scene(:bare)
  Brush.clay.stroke(edit scene.hill, vec2(540, 0), vec2(540, 390))
  flow(edit scene, 250)
  expect scene.water.drops.any(drop => drop.spot.y < 190)

  Brush.eraser.stroke(edit scene.hill, vec2(540, 230), vec2(540, 260))
  for _ in 0..2000 {
    scene.wait(1)
    expect scene.water.drops.all(drop => drop.spot.x < 545 or scene.hill.is_flooded(drop.spot))
  }

  expect scene.water.drops.is_empty()
}

test "the current doesn't jump a wall of clay that's one cell thick" {
  var scene = Scene(:bare)
  scene.hill = Hill(List.filled(grid.cell_count, cell.Cell {}), 204)
  wall = each(520..526)
  for y in 150..grid.height { scene.hill.set_seam(Spot { x: wall, y }, :clay) }

  flow(edit scene, 1)
  while scene.water.drops[0].spot.x < wall { scene.wait(1) }
  expect scene.water.drops[0].spot == Spot { x: wall, y: 149 }
}

test "a plume that's left in the air falls into the river before its stone is counted out" {
  var scene = Scene(:bare)
  scene.water.add(scene.hill, Spot { x: 660, y: 210 }, :swimming)
  scene.hill.dissolve(scene.water.drops[0].id, Spot { x: 300, y: 300 }, 1234)
  scene.wait(10)
  expect scene.water.drops[0].motion == :leaving

  scene.hill.set_water_level(340)
  var last_seen = scene.water.drops[0].spot
  while scene.hill.carried_out == 0 {
    last_seen = scene.water.drops[0].spot
    scene.wait(1)
  }

  expect last_seen.y >= 340 and scene.hill.carried_out >= 1234
}

test "a plume ends where it meets the shale or the edge of the world" {
  var scene = Scene(:bare)
  scene.water.add(scene.hill, each(Spot { x: 680, y: 372 }, Spot { x: 715, y: 300 }), :swimming)
  expect scene.water.drops.size == 1
  scene.wait(100)
  expect scene.water.drops.is_empty()
}

expect [0, 50_000, 100_000, 9_000_000].map(natural_level) == [204, 288, 332, 332]
