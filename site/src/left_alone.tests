// What each start comes to if the guide does nothing.
import ./grid { Spot }
import ./hillside { Start }
import ./known
import ./remarks { Remark }
import ./scenes { cells_in }
import ./tally { Tally }
import ./world { World }
import ./worlds { counted_stone, run_and_check, run_to }

test "left alone for a hundred thousand years, solid rock becomes a decorated cave over a river" {
  set_time_limit(4m)
  var world = World(:bare), said = Set<Remark>()
  run_and_check(edit world, 100_000, now => { said.add(remarks.remark_on(now)) })

  gallery = cells_in(world.hill, 100, 225, 560, 265)
  expect gallery.count(here => here.is_open()) > gallery.size / 2
  expect gallery.count(here => here.dripstone > 1000) > 1000
  for x in 100..560 { expect world.hill.cell(Spot { x, y: 334 }).is_open() }
  expect Remark.all.filter(remark => not said.has(remark))
    == [:woods_gone, :needs_air, :bare_ice_age]
  expect counted_stone(world) == World(:bare).hill.total
}

// These figures are an older page's, from before streams kept to their cracks. The owner asked that
// the cave go on growing at about that pace, so don't change them to today's.
test "left alone, either start is within 2% of an older page's stone out, and 10% of its dripstone" {
  set_time_limit(4m)
  (start, carried_out, dripstone) =
    each((Start.old_gallery, 673_767_527, 22_814_656), (Start.bare, 614_826_068, 7_451_228))
  var world = World(start)
  run_to(edit world, 100_002)
  expect (world.hill.carried_out - carried_out).abs() <= carried_out / 50
  expect (world.hill.dripstone - dripstone).abs() <= dripstone / 10
}

test "left alone to year 100,002, the old gallery has just these figures, dripstone and lamps" {
  set_time_limit(4m)
  var world = World(:old_gallery)
  run_to(edit world, 100_002)
  expect Tally.of(world.hill) == Tally {
    solid: 837_849_229,
    dissolved: 5_631_334,
    carried_out: 673_930_088,
    total: known.gallery_total,
  }

  expect world.hill.dripstone == 23_169_908 and world.lamps.all.size == 15
  expect world.lamps.all.count(lamp => lamp.spot.y >= 300) == 5
}

test "left alone to year 100,002, solid rock has just these figures, dripstone and lamps" {
  set_time_limit(4m)
  var world = World(:bare)
  run_to(edit world, 100_002)
  expect Tally.of(world.hill) == Tally {
    solid: 1_169_852_568,
    dissolved: 11_240_672,
    carried_out: 614_623_569,
    total: known.rock_total,
  }

  expect world.hill.dripstone == 7_687_873 and world.lamps.all.size == 10
}
