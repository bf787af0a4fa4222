import shading { Vec2, vec2 }
import ./brush { Brush }
import ./dice { Dice }
import ./land
import ./scenes { Scene, cells_in }
import ./world { World }
import ./worlds { run_to }

fn gallery_in_25_000(cracks: [(Vec2, Vec2)]) -> World {
  var world = World(:old_gallery)
  for (from, to) in cracks { world.apply(:stroke(:crack, from, to)) }
  run_to(edit world, 25_000)
  world
}

fn dripstone_in_gallery(world: World) -> Int {
  cells_in(world.hill, 180, 100, 420, 200).sum(here => here.dripstone)
}

// How many blue drops are falling through the gallery between two columns. A drop is blue up to
// about 2,000 grains.
fn waterfall(world: World, left: Int, right: Int) -> Int {
  world.water.drops.count(drop => {
    drop.motion == :falling
      and not drop.is_aired()
      and world.hill.loads[drop.id] < 2000
      and left < drop.spot.x < right
      and 135 < drop.spot.y < 175
  })
}

test "a slanting crack makes a blue waterfall where it comes through the roof, and no columns" {
  set_time_limit(4m)
  uncracked = gallery_in_25_000([])

  // The old gallery's own waterfalls are outside columns 175 to 428.
  for (from, to, left, right) in [
    (vec2(260, 60), vec2(440, 145), 380, 428),
    (vec2(200, 60), vec2(440, 140), 380, 428),
    (vec2(310, 60), vec2(180, 145), 175, 230),
  ] {
    cracked = gallery_in_25_000([(from, to)])
    expect dripstone_in_gallery(cracked) < dripstone_in_gallery(uncracked)
    expect waterfall(cracked, left, right) >= 10 and waterfall(uncracked, left, right) == 0
  }
}

// Rains on the top of a straight crack, and follows each drop that runs off the grass into it.
// Returns how many got near its end, and how many soaked away or strayed from it first.
fn follow_stream(edit scene: Scene, from: Vec2, to: Vec2, steps: Int) -> (Int, Int) {
  along = (to - from).normalize_or_zero()
  var mouth = from
  while land.is_outdoors(mouth) { mouth += along }

  var stream = Set<Int>(), arrived = 0, lost = 0
  for _ in 0..steps {
    runoff =
      Set.of(scene.water.drops.filter(drop => drop.motion == :running_off).map(drop => drop.id))
    scene.rain_near(mouth.x.to_int_clamped(), 1)
    for drop in scene.water.drops {
      if runoff.has(drop.id) and drop.motion != :running_off { stream.add(drop.id) }
      if not stream.has(drop.id) { continue }

      at = drop.spot.center()
      astray = (at - from - along * (at - from).dot(along)).length()
      if (at - to).length() < 25 {
        arrived += Int(stream.swap_remove(drop.id))
      } else if astray > 20 or drop.motion is not (:trickling | :falling) {
        lost += Int(stream.swap_remove(drop.id))
      }
    }
  }

  (arrived, lost)
}

test "a stream keeps to any straight crack that falls a row in three columns, right to its end" {
  set_time_limit(4m)
  (columns_to_a_row, side) = (each(F32(3), 2.9, 2.5, 2, 1.5, 1, 0.6, 0.3, 0), each(F32(-1), 1))
  var scene = Scene(:bare), dice = Dice(u32((columns_to_a_row * 100 + side + 1).to_int_clamped()))
  for _ in 0..3 { _ = dice.roll() }
  scene.hill.set_water_level(330)
  from = vec2(290 - side * dice.between(100, 200), 60)
  to = from + vec2(side * columns_to_a_row, 1) * dice.between(100, 125)
  Brush.crack.stroke(edit scene.hill, from, to)

  (arrived, lost) = follow_stream(edit scene, from, to, 8000)
  expect lost == 0 and arrived > 2000
}

test "a stream whose crack is rubbed out under it soaks away, and doesn't wait for it" {
  var scene = Scene(:bare)
  (from, to) = (vec2(200, 60), vec2(380, 120))
  Brush.crack.stroke(edit scene.hill, from, to)
  _ = follow_stream(edit scene, from, to, 600)
  Brush.eraser.stroke(edit scene.hill, from, to)
  scene.wait(3000)
  expect scene.water.drops.is_empty()
}

test "a crack that falls only a row in fourteen columns loses its stream" {
  var scene = Scene(:bare)
  (from, to) = (vec2(380, 68), vec2(100, 88))
  Brush.crack.stroke(edit scene.hill, from, to)
  (arrived, lost) = follow_stream(edit scene, from, to, 2000)
  expect arrived == 0 and lost > 500
}
