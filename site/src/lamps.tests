import ./brush { Brush }
import ./cell { Cell }
import ./hillside
import ./plain { are_near }
import ./world { World }
import ./worlds { run_and_check, run_to }

test "a gallery gets a few lamps on its floor, and solid rock gets none" {
  start = each(hillside.Start.all)
  hill = hillside.make(start)
  var lamps = Lamps {}, dice = Dice(1)
  for _ in 0..2000 { lamps.light_somewhere(hill, edit dice) }
  expect if start == :bare { lamps.all.is_empty() } else { 3 <= lamps.all.size <= 6 }
  expect lamps.all.all(lamp => hill.is_air(lamp.spot) and hill.cell(lamp.spot.below()).is_bedrock())
}

test "a lamp can be stood in the cave, and picked up or buried" {
  var hill = hillside.make(:old_gallery), lamps = Lamps {}
  for y in [20, 150, 300] { lamps.toggle(hill, vec2(300, F32(y))) }
  for x in 0..500 {
    lamps.toggle(hill, vec2(F32(x), land.surface(F32(x)) + 0.01))
  }

  expect lamps.all.size == 1

  (flame, foot) = (lamps.all[0].flame(), lamps.all[0].spot.center())
  if each(true, false) {
    lamps.toggle(hill, flame)
  } else {
    Brush.clay.stroke(edit hill, foot - vec2(9, 0), foot + vec2(9, 0))
    lamps.step(hill)
  }

  expect lamps.all.is_empty()
}

test "the oldest lamp makes way when there are too many" {
  hill = hillside.make(:old_gallery)
  var lamps = Lamps {}
  for x in 260..300 { lamps.toggle(hill, vec2(F32(x), 150)) }
  expect lamps.all.map(lamp => lamp.spot.x) == List.filled_by(most_lamps, k => 272 + k)
}

test "a lamp is moved out of a mound that grows over it" {
  bare_floor = hillside.make(:old_gallery)
  var lamps = Lamps(), cells = bare_floor.cells
  lamps.toggle(bare_floor, vec2(300, 150))
  for y in 150..lamps.all[0].spot.y { cells[y * grid.width + 300] = Cell { dripstone: 1600 } }
  lamps.step(Hill(cells, 300))
  expect lamps.all.map(lamp => lamp.spot.x) == [304]
}

test "a lamp isn't moved out of a mound toward a place where she took one" {
  bare_floor = hillside.make(:old_gallery)
  var lamps = Lamps(), cells = bare_floor.cells
  for x in [300, 340] { lamps.toggle(bare_floor, vec2(F32(x), 150)) }
  lamps.toggle(bare_floor, lamps.all[1].flame())
  for y in 150..lamps.all[0].spot.y { cells[y * grid.width + 300] = Cell { dripstone: 1600 } }
  lamps.step(Hill(cells, 300))
  expect lamps.all.map(lamp => lamp.spot.x) == [296]
}

test "whichever lamps she stands and takes, none is stood by itself where she took one" (
  seed: u32,
) {
  hill = hillside.make(:old_gallery)
  var lamps = Lamps(), dice = Dice(seed), taken = List<Spot>()
  for _ in 0..12 {
    before = lamps.all.size
    for _ in 0..dice.below(200) { lamps.light_somewhere(hill, edit dice) }
    for lamp in lamps.all[before..] { expect not taken.any(place => are_near(lamp.spot, place)) }

    standing = lamps.all.map(lamp => lamp.spot)
    aimed_at = lamps.all.get(dice.below(8))?.flame()
    lamps.toggle(hill, aimed_at else vec2(dice.between(60, 540), 155))
    taken.extend(standing.filter(spot => not lamps.all.any(lamp => lamp.spot == spot)))
  }
}

test "the lamps that she takes stay away, while the lower galleries get theirs" {
  set_time_limit(4m)
  var world = World(:old_gallery)
  run_to(edit world, 4200)
  taken = copy world.lamps.all
  for lamp in taken { world.apply(:toggle_lamp(lamp.flame())) }
  expect taken.size >= 3 and world.lamps.all.is_empty()

  run_and_check(edit world, 100_000, now => {
    expect not taken.any(gone => now.lamps.all.any(lamp => are_near(lamp.spot, gone.spot)))
  })

  expect world.lamps.all.count(lamp => 230 < lamp.spot.y < 300) >= 3
  expect world.lamps.all.count(lamp => lamp.spot.y >= 300) >= 3

  // She can still stand one there herself.
  world.apply(:toggle_lamp(taken[0].flame()))
  for _ in 0..100 { world.step() }
  expect world.lamps.all.count(lamp => are_near(lamp.spot, taken[0].spot)) == 1
}

test "her own lamps count toward the 20 that stop more from coming, and leave a later gallery dark" {
  set_time_limit(4m)
  var world = World(:old_gallery)
  expect world.lamps.all.size == 5
  for x in 70..=385 by 35 { world.apply(:toggle_lamp(vec2(F32(x), 150))) }
  expect world.lamps.all.size == 15
  run_to(edit world, 100_002)
  expect world.lamps.all.size == 20 and world.lamps.all.all(lamp => lamp.spot.y < 300)
}

test "two lamps can stand in one place, and a tap takes only one of them" {
  var world = World(:old_gallery)
  for _ in 0..2 { world.apply(:toggle_lamp(vec2(280, 160))) }
  place = copy world.lamps.all[5].spot
  expect world.lamps.all.size == 7 and world.lamps.all[6].spot == place
  world.apply(:toggle_lamp(vec2(280.5, 182.5)))
  expect world.lamps.all.size == 6 and world.lamps.all.count(lamp => lamp.spot == place) == 1
}
