import test_tabs { css }
import ./pictures { color, colors, drag, open_cave, watch }

with test_tabs

test "the guide scratches a crack, lays clay and rubs some out" {
  set_time_limit(20m)
  tab = open_cave()
  tab.click("Pause")
  expect colors(tab, 55, 66, 290).all(seen => seen.g > 40)
  drag(tab, (60.0, 260.0), (60.0, 320.0))
  tab.click("Clay")
  drag(tab, (200.0, 290.0), (360.0, 290.0))
  tab.click("Erase")
  drag(tab, (300.0, 290.0), (360.0, 290.0))
  watch(tab, 0s)

  expect colors(tab, 55, 66, 290).any(seen => seen.g <= 40)
  (clay, erased) = (color(tab, 240, 290), color(tab, 330, 290))
  expect clay.r > clay.b + 30 and erased.r < erased.b
}

test "dragging the water level down drains the valley" {
  set_time_limit(20m)
  tab = open_cave()
  wet = color(tab, 690, 235)
  tab.hover("Water level")
  tab.pointer_down()
  tab.point_at(css("canvas"), 680.0, 280.0)
  tab.pointer_up()
  watch(tab, 0s)
  expect tab.attribute("Water level", "aria-valuenow") == "65"
  expect wet.b - wet.r > color(tab, 690, 235).b - color(tab, 690, 235).r + 40
}

test "a cloud hangs over the hill for as long as it's held" {
  set_time_limit(20m)
  tab = open_cave()
  clear = color(tab, 520, 44)
  tab.click("Rain")
  tab.point_at(css("canvas"), 520.0, 120.0)
  tab.pointer_down()
  watch(tab, 0s)
  expect color(tab, 520, 44).r < clear.r - 25
  tab.pointer_up()
  watch(tab, 0s)
  expect color(tab, 520, 44).r > clear.r - 25
}
