import shading { vec2 }
import test_tabs { BrowserTab, open_tab, wait }
import ./draw/droplets { Droplet }
import ./draw/woods { Tree }
import ./drop { Drop }
import ./grid { Spot }
import ./hill { Hill }
import ./land
import ./pictures {
  color, color_near, dry_color, find_patch, open_paused_and_draw, open_playing_and_draw, watch,
}
import ./scenes { cells_in }
import ./tabs { go_to, open_paused }
import ./world { World }

with test_tabs

test "the first picture has each material where the world has it" {
  set_time_limit(20m)
  tab = open_playing_and_draw()
  hill = World(:old_gallery).hill

  (sky, limestone, river) = (color(tab, 300, 10), dry_color(tab, 300, 90), color(tab, 700, 230))
  expect sky.b > 120 and sky.b > sky.r
  expect limestone.r > 120 and limestone.r > limestone.b
  expect river.b > river.r + 50

  (clay, crack) = (find_patch(hill, here => here.seam == :clay), find_crack(hill, 290))
  expect color(tab, clay.x, clay.y).r > color(tab, clay.x, clay.y).b + 50
  expect color(tab, crack.x, crack.y).g < color(tab, crack.x + 6, crack.y).g - 8

  dripstone = find_patch(hill, here => here.dripstone > 1500)
  expect color(tab, dripstone.x, dripstone.y).r > color(tab, 120, 150).r + 40
}

test "trees and turf grow on the hilltop" {
  set_time_limit(20m)
  tab = open_playing_and_draw()
  tree = woods.plant().first_where(one => not one.is_conifer and 250 < one.foot.x < 450)
    else panic("no tree")
  crown = grid.spot_at(tree.foot - vec2(0, tree.height * 0.62))
  for spot in [crown, grid.spot_at(vec2(300, land.surface(300)))] {
    seen = color(tab, spot.x, spot.y)
    expect seen.g > seen.r and seen.g > seen.b
  }
}

// Leaves are green, and the sky, the far hills, the snow and the mammoths aren't.
fn shows_crown(tab: BrowserTab, tree: Tree) -> Bool {
  [0.3, 0.4, 0.5, 0.6].any(share => {
    seen = color_near(tab, tree.foot - vec2(0, max(tree.height * F32(share), 8)))
    seen.g > seen.r + 10 and seen.g > seen.b
  })
}

fn shows_bark(tab: BrowserTab, tree: Tree) -> Bool {
  seen = color_near(tab, tree.foot - vec2(0, 4))
  seen.r > seen.b and seen.b < 110
}

test "felling leaves a stump for each tree while she's paused, in the ice age too, until she plants" {
  set_time_limit(80m)
  tab = open_paused(:bare)
  trees = woods.plant()
  watch(tab, 0s)
  expect trees.all(tree => shows_crown(tab, tree))

  tab.click("Fell the woods")
  for chosen in [0, 56_000] {
    go_to(tab, chosen)
    watch(tab, 0s)
    expect trees.count(tree => shows_crown(tab, tree)) == 0
    expect trees.count(tree => not shows_bark(tab, tree)) == 0
  }

  // It's too cold for any but the conifers.
  tab.click("Plant the woods")
  watch(tab, 0s)
  expect trees.any(tree => tree.is_conifer and shows_crown(tab, tree))
  expect trees.any(tree => not tree.is_conifer and not shows_bark(tab, tree))
}

test "fresh rain pours from a crack, and is blue" {
  set_time_limit(20m)
  tab = open_paused_and_draw(:old_gallery)
  now = World(:old_gallery)
  crack = find_crack(now.hill, 130)

  // Only a few drops are on their way down, so this looks where the world has them.
  stream = now.water.drops
    .filter(drop => (drop.spot.x - crack.x).abs() <= 5 and 135 < drop.spot.y < 160)
    .map(drop => color_near(tab, Droplet.of(drop, now.hill).at))
  expect stream.any(seen => seen.b > 190 and seen.b > seen.r + 30)
}

// Whether a drop is falling clear of any stone, so that only the cave's wall is behind it.
fn is_in_mid_air(drop: Drop, hill: Hill) -> Bool {
  (x, y) = (drop.spot.x, drop.spot.y)
  drop.motion == :falling
    and not hill.is_flooded(drop.spot)
    and cells_in(hill, x - 2, y - 2, x + 3, y + 3).all(here => here.stone() == 0)
}

test "at year 5,000 a drip with 4,000 grains is gold, and the rain from a crack is still blue" {
  set_time_limit(20m)
  tab = open_paused_and_draw(:old_gallery)
  var now = World(:old_gallery)
  tab.click("Fast")
  wait(3s)
  tab.click("Pause")
  watch(tab, 0s)

  // The world is the same wherever it runs, and the stone that's dissolved shows at which step it
  // is.
  while now.year < 5000 or not tab.is_visible(now.hill.loads.sum().with_commas()) {
    now.step()
    expect now.year < 5200
  }

  falling = now.water.drops.filter(drop => is_in_mid_air(drop, now.hill))
  drips = falling.filter(drop => now.hill.loads[drop.id] >= 4000)
  stream = falling.filter(drop => not drop.is_aired())
  (gold, blue) = (
    drips.map(drop => color_near(tab, Droplet.of(drop, now.hill).at)),
    stream.map(drop => color_near(tab, Droplet.of(drop, now.hill).at)),
  )
  expect not gold.is_empty() and gold.all(seen => seen.r > seen.b + 60)

  // A few of these are lost against a lit wall.
  expect blue.count(seen => seen.b > seen.r + 60) > blue.size / 2
}

test "each lamp shines, and lights the wall behind it" {
  set_time_limit(20m)
  tab = open_playing_and_draw()
  lamps = World(:old_gallery).lamps.all
  expect lamps.size >= 3
  for lamp in lamps {
    flame = grid.spot_at(lamp.flame())
    expect color(tab, flame.x, flame.y).r > 245

    // Unlit, the wall is blue. How bright it gets depends on its alcoves.
    wall = color(tab, flame.x, flame.y - 15)
    expect wall.r > wall.b + 15
  }
}

test "the guide in her red jacket, her visitors and the bats are where the world has them" {
  set_time_limit(20m)
  tab = open_paused_and_draw(:old_gallery)
  now = World(:old_gallery)
  walkers = now.tour.walkers()
  (guide, visitor) =
    (color_near(tab, walkers[0].foot - vec2(0, 6)), color_near(tab, walkers[1].foot - vec2(0, 6)))
  expect guide.r > guide.g + 50 and visitor.b > visitor.r + 30
  expect now.colony.count(
    bat => color_near(tab, bat.at).r < color_near(tab, bat.at + vec2(0, 3)).r - 8
  ) >= 6
}

fn find_crack(hill: Hill, y: Int) -> Spot {
  x = cells_in(hill, 0, y, grid.width, y + 1).find_where(here => here.seam == :crack)
  Spot { x: x else panic("the row has no crack"), y }
}

test "a browser without a GPU is told what's missing" {
  expect open_tab("/").is_visible("This page needs WebGPU.")
}

test "zooming in fills the top of the window with rock in place of sky" {
  set_time_limit(20m)
  tab = open_playing_and_draw()
  tab.click("Zoom in")
  watch(tab, 0s)
  expect dry_color(tab, 200, 4).r > dry_color(tab, 200, 4).b
}
