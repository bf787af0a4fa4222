import ./dice { Dice }
import ./world { World }
import ./worlds { random_act, run_to }

// The album only looks at a snapshot's year, so one world does for all the years after 100,000.
fn late_world() -> PackedWorld {
  var world = World(:bare)
  run_to(edit world, 100_001)
  world.pack()
}

fn efforts(snapshots: [Frozen<Snapshot>]) -> List<Int> { snapshots.map(one => one.effort) }

fn Album.fill(edit self, world: PackedWorld, from: Int, to: Int) {
  for effort in from..to { @add(Snapshot { world, done: 0, effort }) }
}

test "late snapshots level off, but stay close behind her and at her latest deed" {
  set_time_limit(4m)
  (first, late) = (World(:bare).pack(), late_world())
  var album = Album()
  album.fill(first, 0, 96)
  album.fill(late, 96, 500)
  album.shelve(499, 700_000)
  album.fill(late, 500, 3000)

  kept = efforts(album.snapshots)
  expect kept.size == 96 + 24 and kept[..96] == List.filled_by(96, k => k)
  expect kept.has(499) and kept[kept.size - 3..] == [2997, 2998, 2999]

  album.unshelve()
  expect efforts(album.snapshots).last() == 499
}

test "undo puts back the snapshots that a deed dropped, until the shelves are full" {
  world = World(:bare).pack()
  var album = Album()
  album.fill(world, 0, 1)
  for _ in 0..4 {
    album.fill(world, 1, 96)
    for _ in 0..300 { album.shelve(0, 0) }
  }

  expect album.shelves.sum(shelf => shelf.snapshots.size) == 200
  for size in [96, 96, 11, 1] {
    for _ in 0..300 { album.unshelve() }
    expect efforts(album.snapshots) == List.filled_by(size, k => k)
  }
}

test "a world that's packed and unpacked is the same, whatever she has done to it" {
  var world = World(:old_gallery), dice = Dice(5)
  world.apply(:toggle_lamp(world.lamps.all[0].flame()))
  world.apply(:hold_cloud(300))
  world.apply(:set_level(170))
  world.apply(:set_woods(:felled))
  for _ in 0..30 {
    world.apply(random_act(edit dice))
    world.step()
  }

  _ = world.drain_changes()
  expect world.pack().unpack() == world
}
