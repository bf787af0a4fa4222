import ./brush { Brush }
import ./cell { full }
import ./scenes { Scene, cells_in, spill_rows }

test "rain widens a crack into a shaft, and makes no hole in sound rock" {
  var scene = Scene(:bare)
  is_cracked = each(true, false)
  if is_cracked {
    Brush.crack.stroke(edit scene.hill, vec2(300, 50), vec2(300, 200))
  }

  scene.rain_near(300, 4000)
  open_rows = List
    .filled_by(90, k => cells_in(scene.hill, 280, 90 + k, 320, 91 + k))
    .count(row => row.any(here => here.is_open()))
  expect open_rows == (if is_cracked { 90 } else { 0 })
}

test "a seeping drop fills up, and goes on down" {
  var scene = Scene(:bare)
  scene.water.add(scene.hill, Spot { x: 300, y: 90 }, :seeping)
  scene.hill.set_water_level(330)
  scene.wait(900)
  drop = scene.water.drops[0]
  expect scene.hill.room(drop.id) == 0 and drop.spot.y > 260
  expect cells_in(scene.hill, 200, 230, 400, 300).all(here => here.limestone == full)
}

test "a sloping bed of clay sheds water off its lower end" {
  var scene = Scene(:bare)
  side = each(-1, 1)
  Brush.clay.stroke(
    edit scene.hill,
    vec2(F32(300 - side * 60), 110),
    vec2(F32(300 + side * 60), 130),
  )
  scene.water.add(scene.hill, Spot { x: 300, y: 100 }, :seeping)
  scene.wait(600)
  spot = scene.water.drops[0].spot
  expect spot.y > 135 and (spot.x - 300) * side > 45
}

test "water spills out of a bowl of clay" {
  var scene = Scene(:bare)
  scene.lay_clay([(260, 110), (300, 140), (340, 110)])
  scene.water.add(scene.hill, Spot { x: 300, y: 100 }, :seeping)
  scene.wait(3000)
  expect scene.water.drops.is_empty() and scene.hill.carried_out > 0
}

// Solid rock, drained to row 330, with a line of clay through these corners.
fn rock_with_clay(corners: [(Int, Int)]) -> Scene {
  var scene = Scene(:bare)
  scene.hill.set_water_level(330)
  scene.lay_clay(corners)
  scene
}

// `highest` is the top row that any drop climbed to.
data Shed { left: Int = 0, right: Int = 0, highest: Int = grid.height }

// Starts a drop above the clay in each column, and counts them past either end as they pass
// row 185.
fn shed(edit scene: Scene, first: Int, last: Int) -> Shed {
  for x in first..=last { scene.water.add(scene.hill, Spot { x, y: 125 }, :seeping) }
  var seen = Shed {}, passed = Set<Int>()
  for _ in 0..4000 {
    scene.wait(1)
    for drop in scene.water.drops {
      if drop.spot.y < drop.last_spot.y { seen.highest = min(seen.highest, drop.spot.y) }
      if drop.spot.y < 185 or passed.has(drop.id) { continue }
      passed.add(drop.id)
      if drop.spot.x < first { seen.left += 1 }
      if drop.spot.x > last { seen.right += 1 }
    }
  }

  seen
}

test "water leaves a bowl of clay by its lower lip, on whichever side that is" {
  (left_lip, right_lip, leaving) = each((150, 130, (80, 0)), (130, 150, (0, 80)))
  var scene = rock_with_clay([(240, left_lip), (300, 170), (360, right_lip)])
  seen = shed(edit scene, 260, 339)
  expect (seen.left, seen.right) == leaving and seen.highest > 140
}

test "a bed of clay that barely slopes drips from its lower end" {
  (left_end, right_end) = each((158, 150), (150, 158))
  var scene = rock_with_clay([(100, left_end), (300, right_end)])
  seen = shed(edit scene, 110, 289)
  expect (if left_end > right_end { seen.left } else { seen.right }) >= 170
}

test "water leaves a level bed by its open end, and doesn't climb a wall at the other" {
  var scene = rock_with_clay([(200, 150), (340, 150), (340, 60)])
  seen = shed(edit scene, 220, 319)
  expect seen.left == 100 and seen.highest > 140
}

// A dam beyond the bowl makes the whole hill a hollow, but the bowl still overflows first.
test "any bowl overflows at its lower lip, or toward the spring if they're level" (seed: u32) {
  var scene = rock_with_clay([]), dice = Dice(seed)
  (left_lip, right_lip) = (140 + dice.below(3) * 8, 140 + dice.below(3) * 8)
  (left, right) = (280 - dice.below(40), 320 + dice.below(40))
  for y in left_lip..170 { scene.hill.set_seam(Spot { x: left, y }, :clay) }
  for y in right_lip..170 { scene.hill.set_seam(Spot { x: right, y }, :clay) }
  for x in left..=right { scene.hill.set_seam(Spot { x, y: 170 }, :clay) }
  if dice.chance(0.5) {
    Brush.clay.stroke(edit scene.hill, vec2(420, 60), vec2(420, 399))
  }

  seen = shed(edit scene, 295, 304)
  expect (seen.left, seen.right) == (if left_lip > right_lip { (10, 0) } else { (0, 10) })
}

// Bent lines of clay, which cross to make bowls, hooks, dams and sealed pockets.
fn tangle_of_clay(edit dice: Dice) -> Scene {
  var scene = Scene(:bare)
  scene.hill.set_water_level(120 + dice.below(226))
  for _ in 0..=dice.below(12) {
    var from = vec2(dice.between(0, 680), dice.between(60, 400))
    for _ in 0..4 {
      to = from + dice.direction() * dice.between(20, 200)
      Brush.clay.stroke(edit scene.hill, replace(edit from, to), to)
    }
  }

  scene
}

test "however clay is laid, a drop climbs no higher than it must, and gets out" (seed: u32) {
  set_time_limit(4m)
  var dice = Dice(seed), scene = tangle_of_clay(edit dice)
  for _ in 0..60 {
    spot = Spot { x: dice.below(580), y: 115 + dice.below(240) }
    scene.water.add(
      scene.hill,
      spot,
      if scene.hill.is_flooded(spot) { :swimming } else { :seeping },
    )
  }

  rows = spill_rows(scene.hill)
  for _ in 0..15_000 {
    before = Map.of(scene.water.drops, drop => (drop.id, drop.spot))
    scene.wait(1)
    for drop in scene.water.drops {
      from = before.get(drop.id) else panic("no drop was added")
      if rows[from.y * grid.width + from.x] is some(spill_row) {
        expect drop.spot.y >= min(from.y, spill_row) and not scene.hill.is_clay(drop.spot)
      }
    }
  }

  expect scene.water.drops.is_empty()
}

test "a drop that spills out of a clay puddle and runs back in gets away in the end" {
  var scene = Scene(:bare)
  puddle = Spot { x: 300, y: 150 }
  scene.hill = Hill(
    List.filled_by(grid.cell_count, index => {
      spot = grid.spot_of(index)
      if spot.y < 150 or spot == puddle { return Cell {} }
      Cell {
        limestone: full,
        seam: if (spot.x - 300).abs() < 4 and spot.y < 153 { :clay } else { :plain },
      }
    }),
    200,
  )

  // A saturated drop can't eat its way out.
  scene.water.add(scene.hill, puddle, :trickling)
  for k in 0..3 {
    scene.hill.dissolve(scene.water.drops[0].id, Spot { x: k, y: 399 }, full)
  }

  scene.wait(5000)
  expect scene.water.drops.is_empty()
}

test "water backs out from under a lid of clay, and only goes through one that seals it in" {
  var scene = Scene(:bare), has_touched_clay = false
  is_sealed = each(false, true)
  lid_ends = if is_sealed { 260 } else { 280 }
  scene.lay_clay([(260, 110), (260, 160), (340, 160), (340, 110), (lid_ends, 110)])
  scene.water.add(scene.hill, Spot { x: 320, y: 130 }, :seeping)
  for _ in 0..3000 {
    scene.wait(1)
    if scene.water.drops.any(drop => scene.hill.is_clay(drop.spot)) { has_touched_clay = true }
  }

  expect has_touched_clay == is_sealed
  expect scene.water.drops.is_empty() and scene.hill.carried_out > 0
}

test "rain runs off over a cap of clay, and none reaches the crack under it" {
  var scene = Scene(:bare)
  Brush.crack.stroke(edit scene.hill, vec2(300, 50), vec2(300, 200))
  for x in 250..350 {
    turf = grid.spot_at(vec2(F32(x), land.surface(F32(x) + 0.5)))
    for spot in [turf, turf.below()] { scene.hill.set_seam(spot, :clay) }
  }

  for _ in 0..400 {
    scene.rain_near(300, 1)
    expect scene.water.drops.all(
      drop => drop.motion is :raining | :running_off and not scene.hill.is_clay(drop.spot)
    )
  }

  expect scene.water.drops.any(drop => drop.spot.x < 250)
    and scene.water.drops.any(drop => drop.spot.x > 350)
}

test "a drop that's dammed by the edge of the world falls into the river" {
  var scene = Scene(:bare)
  scene.water.add(scene.hill, Spot { x: grid.width - 1, y: 100 }, :spilling)
  scene.wait(200)
  expect scene.water.drops.is_empty()
}
