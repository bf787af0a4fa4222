import ./brush { Brush }
import ./cell { Cell }
import ./scenes { Scene, cells_in }

// A chamber whose floor is row 180. Its roof is row 140 in the middle, and slopes down to the
// right.
fn chamber(slope: F32, water_level: hill.Level) -> Scene {
  var scene = Scene(:bare)
  cells = List.filled_by(grid.cell_count, index => {
    at = grid.spot_of(index).center()
    Cell { limestone: if 140 + (at.x - 300) * slope < at.y < 180 { 0 } else { full } }
  })

  scene.hill = Hill(cells, water_level)
  scene
}

fn drip(edit scene: Scene, drops: Int) {
  for _ in 0..drops {
    scene.water.add(scene.hill, Spot { x: 300, y: 90 }, :seeping)
    scene.wait(30)
  }

  scene.wait(500)
}

fn width_at(scene: Scene, y: Int) -> Int {
  cells_in(scene.hill, 260, y, 340, y + 1)
    .count(here => not here.is_open() and not here.is_bedrock())
}

test "a drip grows a tapering stalactite toward a mound" {
  var scene = chamber(0, 300)
  drip(edit scene, 70)
  expect width_at(scene, 140) > width_at(scene, 147) > 0
  expect width_at(scene, 162) == 0
  expect width_at(scene, 178) > width_at(scene, 140)
}

test "in time they join into a column" {
  var scene = chamber(0, 300)
  drip(edit scene, 400)
  for y in 140..180 { expect 0 < width_at(scene, y) }
  expect width_at(scene, 160) < 16
}

test "a sloping roof hangs a curtain, which is far wider than a stalactite" {
  var scene = chamber(each(-0.5, 0.5), 300)
  drip(edit scene, 150)
  columns = List.filled_by(80, k => cells_in(scene.hill, 260 + k, 100, 261 + k, 160))
  expect columns.count(column => column.count(here => here.dripstone > 1000) >= 3) >= 10
}

test "nothing grows in a flooded chamber" {
  var scene = chamber(0, 135)
  drip(edit scene, 70)
  expect scene.hill.cells.all(here => here.dripstone == 0)
}

test "seepage that drips from the end of a bed of clay, or out of a crack, leaves dripstone" {
  var scene = chamber(0, 300)
  each(Brush.clay, Brush.crack).stroke(edit scene.hill, vec2(280, 130), vec2(320, 146))
  drip(edit scene, 70)
  expect cells_in(scene.hill, 290, 125, 340, 165).sum(here => here.dripstone) > full
  expect width_at(scene, 178) > 0
}

// Whether a cell has any stone or clay beside it, or at one of its corners.
fn is_attached(hill: Hill, spot: Spot) -> Bool {
  cells_in(hill, spot.x - 1, spot.y - 1, spot.x + 2, spot.y + 2)
      .count(here => here.stone() > 0 or here.seam == :clay)
    > 1
}

// Follows one drop from high in the roof until it's in the floor.
fn does_a_drop_give_back(edit scene: Scene) -> Bool {
  var load = 0, has_given = false
  scene.water.add(scene.hill, Spot { x: 290 + scene.dice.below(21), y: 90 }, :seeping)
  while scene.water.drops[0].spot.y < 190 {
    scene.wait(1)
    now = scene.hill.loads[scene.water.drops[0].id]
    if now < replace(edit load, now) { has_given = true }
  }

  has_given
}

test "whatever marks a roof has, each drop that seeps through it gives back, and none in mid-air" (
  seed: u32,
) {
  var scene = chamber(0, 300), dice = Dice(seed)
  for _ in 0..4 {
    from = vec2(dice.between(270, 330), dice.between(120, 145))
    to = vec2(dice.between(250, 350), dice.between(130, 160))
    (if dice.chance(0.5) { Brush.clay } else { Brush.crack }).stroke(edit scene.hill, from, to)
  }

  for _ in 0..8 {
    expect does_a_drop_give_back(edit scene)
    for index in scene.hill.drain_changes() {
      expect scene.hill.cells[index].dripstone == 0 or is_attached(scene.hill, grid.spot_of(index))
    }

    while not scene.water.drops.is_empty() { scene.wait(1) }
  }
}

test "no dripstone forms behind a thin wall of clay" {
  var scene = chamber(0, 300)
  for y in 100..200 { scene.hill.set_seam(Spot { x: 301, y }, :clay) }
  for _ in 0..70 {
    scene.water.add(scene.hill, Spot { x: 300, y: 130 }, :seeping)
    scene.wait(30)
  }

  expect cells_in(scene.hill, 302, 140, 320, 185).sum(here => here.dripstone) == 0
  expect width_at(scene, 179) > 0
}
