import shading { Vec2, vec2 }
import ./scenes { cells_in }
import ./world { World }

fn gallery_in_25_000(cracks: [(Vec2, Vec2)]) -> World {
  var world = World(:old_gallery)
  for (from, to) in cracks { world.apply(:stroke(:crack, from, to)) }
  while world.year < 25_000 { world.step() }
  world
}

fn dripstone_in_gallery(world: World) -> Int {
  cells_in(world.hill, 180, 100, 420, 200).sum(here => here.dripstone)
}

// How many blue drops are falling through the gallery between two columns. A drop is blue up to
// about 2,000 grains.
fn waterfall(world: World, left: Int, right: Int) -> Int {
  world.water.drops.count(drop => {
    drop.motion == :falling
      and not drop.is_aired()
      and world.hill.loads[drop.id] < 2000
      and left < drop.spot.x < right
      and 135 < drop.spot.y < 175
  })
}

test "a slanting crack makes a blue waterfall where it comes through the roof, and no columns" {
  set_time_limit(4m)
  uncracked = gallery_in_25_000([])

  // The old gallery's own waterfalls are outside columns 175 to 428.
  for (from, to, left, right) in [
    (vec2(260, 60), vec2(440, 145), 380, 428),
    (vec2(200, 60), vec2(440, 140), 380, 428),
    (vec2(310, 60), vec2(180, 145), 175, 230),
  ] {
    cracked = gallery_in_25_000([(from, to)])
    expect dripstone_in_gallery(cracked) < dripstone_in_gallery(uncracked)
    expect waterfall(cracked, left, right) >= 10 and waterfall(uncracked, left, right) == 0
  }
}
