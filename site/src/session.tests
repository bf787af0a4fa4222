import shading { vec2 }
import test_tabs { css }
import ./draw/figures
import ./grid { Spot }
import ./land
import ./pictures { color, color_near, open_paused_and_draw, watch }
import ./scenes { cells_in }
import ./tabs
import ./world { World }
import ./worlds { run_to }

with test_tabs

// Places well inside dripstone that were open air in the earlier world.
fn new_growth(before: World, after: World) -> List<Spot> {
  List.filled_by(grid.cell_count, index => grid.spot_of(index)).filter(spot => {
    after.hill.cell(spot).dripstone > 1500
      and cells_in(after.hill, spot.x - 1, spot.y - 1, spot.x + 2, spot.y + 2)
        .all(here => here.dripstone > 1500)
      and cells_in(before.hill, spot.x - 2, spot.y - 2, spot.x + 3, spot.y + 3)
        .all(here => here.stone() == 0)
  })
}

// The world is the same wherever it runs, so a copy that's stepped here says where to look.
test "by the ice age, the picture has banded new dripstone, a flooded gallery, snow and mammoths" {
  set_time_limit(20m)
  tab = open_paused_and_draw(:old_gallery)
  at_first = World(:old_gallery)
  var later = copy at_first
  run_to(edit later, 53_000)
  grown = new_growth(at_first, later)
  samples = List.filled_by(14, k => grown[k * grown.size / 14])
  dark = samples.map(spot => color(tab, spot.x, spot.y))

  tab.click("Fast")
  watch(tab, 31_600ms)
  expect tab.is_visible(Remark.ice_age.words)
  pale = samples.map(spot => color(tab, spot.x, spot.y))
  expect pale.sum(seen => seen.r) > dark.sum(seen => seen.r) + 14 * 40

  // Ivory has nearly as much blue as red, and honey and rust have far less.
  expect pale.any(seen => seen.r - seen.b < 35) and pale.any(seen => seen.r - seen.b > 90)

  gallery = color(tab, 330, 312)
  expect gallery.b > gallery.r + 40
  expect color_near(tab, vec2(350, land.surface(350) - 0.5)).r > 200
  mammoth = figures.all_in(later).first_where(one => one.kind == :mammoth) else panic("no herd")
  expect color_near(tab, mammoth.at - vec2(0, 8)).b < 60
}

test "the pointer is a torch, and a tap with the lamp takes one away until she starts again" {
  set_time_limit(20m)
  tab = open_paused_and_draw(:old_gallery)
  now = World(:old_gallery)
  flame = now.lamps.all[0].flame()
  tab.click("Lamp")
  tab.point_at(css("canvas"), flame.x, flame.y)
  tab.pointer_down()
  tab.pointer_up()
  tab.point_at(css("canvas"), 330.0, 165.0)
  watch(tab, 0s)
  expect color_near(tab, flame).g < 200 and color(tab, 330, 165).g > 240

  tabs.start_again(tab, :old_gallery)
  watch(tab, 0s)
  expect now.lamps.all.all(lamp => color_near(tab, lamp.flame()).g > 240)
}
