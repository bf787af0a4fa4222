import test_tabs { BrowserTab, css, wait }
import ./dice { Dice }
import ./pictures { color, colors, open_playing_and_draw, shows_clay, watch }
import ./presses { drag, drag_water, pinch }
import ./tabs { figures, handle_y, is_chosen, open_playing, year }

with test_tabs

test "the guide scratches a crack, lays clay and rubs some out" {
  set_time_limit(20m)
  tab = open_playing_and_draw()
  tab.click("Pause")
  expect colors(tab, 55, 66, 290).all(seen => seen.g > 40)
  drag(tab, (60.0, 260.0), (60.0, 320.0))
  tab.click("Clay")
  drag(tab, (200.0, 290.0), (360.0, 290.0))
  tab.click("Erase")
  drag(tab, (300.0, 290.0), (360.0, 290.0))
  watch(tab, 0s)

  expect colors(tab, 55, 66, 290).any(seen => seen.g <= 40)
  (clay, erased) = (color(tab, 240, 290), color(tab, 330, 290))
  expect clay.r > clay.b + 30 and erased.r < erased.b
}

test "dragging the water level down drains the valley" {
  set_time_limit(20m)
  tab = open_playing_and_draw()
  wet = color(tab, 690, 235)
  drag_water(tab, [(680.0, 280.0)])
  watch(tab, 0s)
  expect tab.attribute("Water level", "aria-valuenow") == "65"
  expect wet.b - wet.r > color(tab, 690, 235).b - color(tab, 690, 235).r + 40
}

test "a cloud hangs over the hill for as long as it's held" {
  set_time_limit(20m)
  tab = open_playing_and_draw()
  clear = color(tab, 520, 44)
  tab.click("Rain")
  tab.point_at(css("canvas"), 520.0, 120.0)
  tab.pointer_down()
  watch(tab, 0s)
  expect color(tab, 520, 44).r < clear.r - 25
  tab.pointer_up()
  watch(tab, 0s)
  expect color(tab, 520, 44).r > clear.r - 25
}

test "a pinch zooms about the fingers, and no further out than the whole hill" {
  set_time_limit(20m)
  tab = open_playing()
  expect handle_y(tab) == 204
  pinch(tab, 300.0, 150.0, 2.0)
  expect handle_y(tab) == 150 + 54 * 2
  pinch(tab, 300.0, 150.0, 0.25)
  expect handle_y(tab) == 204
}

test "scrolling zooms about the pointer, and at most eight times" {
  set_time_limit(20m)
  tab = open_playing()
  tab.scroll_by(css("canvas"), 0.0, -300.0)
  expect handle_y(tab) > 204
  tab.scroll_by(css("canvas"), 0.0, 300.0)
  expect handle_y(tab) == 204
  for _ in 0..30 { tab.scroll_by(css("canvas"), 0.0, -300.0) }
  expect handle_y(tab) == 200 + 4 * 8
}

test "a drag moves the view only with the Look tool, and only as far as the hill's edge" {
  set_time_limit(20m)
  tab = open_playing()
  tab.click("Zoom in")
  drag(tab, (300.0, 150.0), (300.0, 200.0))
  expect handle_y(tab) == 208
  tab.click("Look")
  drag(tab, (300.0, 150.0), (300.0, 200.0))
  expect handle_y(tab) == 258
  for _ in 0..2 { drag(tab, (300.0, 300.0), (300.0, 100.0)) }

  // The water is now 8 pixels down the window, where the handle can't follow it.
  drag(tab, (300.0, 100.0), (300.0, 200.0))
  expect handle_y(tab) == 8 + 100
}

test "the water level follows the pointer while zoomed in, until it's let go" {
  set_time_limit(20m)
  tab = open_playing()
  pinch(tab, 300.0, 150.0, 2.0)
  drag_water(tab, [(600.0, 310.0)])
  tab.point_at("Water level", 20.0, 2.0)
  wait(500ms)

  // That's row 230, which is 115 above the lowest level.
  expect tab.attribute("Water level", "aria-valuenow") == "115" and handle_y(tab) == 310
}

test "taking hold of the water's handle by its edge doesn't move the level" {
  set_time_limit(20m)
  tab = open_playing()
  tab.point_at("Water level", 20.0, 2.0)
  tab.pointer_down()
  tab.point_at("Water level", 21.0, 2.0)
  tab.pointer_up()
  expect handle_y(tab) == 204
}

test "wherever the water's handle is held, it moves as far as the pointer does" {
  set_time_limit(20m)
  tab = open_playing()
  tab.click("Pause")
  var dice = Dice(1)
  for pixels_to_a_row in [1, 2] {
    for _ in 0..4 {
      (before, moved) = (handle_y(tab), (dice.below(21) - 10) * pixels_to_a_row)
      box = tab.bounding_box("Water level")
      held_at = F64(before + dice.below(25) - 12)
      tab.point_at("Water level", 40.0, held_at - box.y)
      tab.pointer_down()
      tab.point_at(css("canvas"), 500.0, held_at + F64(moved))
      tab.pointer_up()
      expect handle_y(tab) == before + moved
    }

    tab.click("Zoom in")
  }
}

test "a stroke lands under the pointer after a pinch and a drag, which leave no marks" {
  set_time_limit(20m)
  tab = open_playing_and_draw()
  tab.click("Pause")
  tab.click("Clay")
  pinch(tab, 200.0, 320.0, 2.0)
  tab.click("Look")
  drag(tab, (400.0, 200.0), (300.0, 220.0))
  tab.click("Clay")
  drag(tab, (300.0, 280.0), (420.0, 280.0))
  watch(tab, 0s)
  expect [270, 310, 410, 450].map(x => shows_clay(tab, x, 280)) == [false, true, true, false]

  // The window's corner was at (150, 150), so the stroke ran from (300, 290) to (360, 290).
  tab.click("Zoom out")
  watch(tab, 0s)
  expect [285, 305, 355, 375].map(x => shows_clay(tab, x, 290)) == [false, true, true, false]
  expect not [140, 260].any(x => shows_clay(tab, x, 320))
}

fn is_handle_in_the_clear(tab: BrowserTab, height: Int) -> Bool {
  handle = tab.bounding_box("Water level")
  others = tab.bounding_boxes(css(".story, .tally, .hint, .toolbar > div, .zoom button"))
  0.0 <= handle.y <= F64(height) - handle.height and not others.any(other => other.overlaps(handle))
}

test "zoomed in on the roof or the floor, the water's handle waits at the nearest edge, and works" {
  set_time_limit(20m)
  tab = open_playing()
  tab.click("Pause")
  for (width, height) in [(720, 400), (390, 800), (900, 600)] {
    tab.resize(width, height)
    for (down, is_water_below) in [(0.3, true), (0.75, false)] {
      for _ in 0..3 { tab.press("-") }
      wait(200ms)
      x = F64(width) / 2.0
      y = F64(height) / 2.0 + (down - 0.5) * min(F64(height), F64(width) / 1.8)
      for scale in [2.0, 2.0, 2.0] { pinch(tab, x, y, scale) }
      expect is_handle_in_the_clear(tab, height)
      expect (handle_y(tab) > height / 2) == is_water_below

      before = tab.attribute("Water level", "aria-valuenow")?.to_int() else panic("no level")
      drag_water(tab, [(x, F64(handle_y(tab)) + (if is_water_below { -30.0 } else { 30.0 }))])
      wait(200ms)
      after = tab.attribute("Water level", "aria-valuenow")?.to_int() else panic("no level")
      expect 2 <= (if is_water_below { after - before } else { before - after }) <= 7
    }
  }
}

test "Undo takes back a whole stroke, and then a whole drag of the water, and leaves her paused" {
  set_time_limit(20m)
  tab = open_playing()
  wait(1s)
  tab.click("Pause")
  wait(200ms)
  before = (year(tab), figures(tab))
  expect tab.is_disabled("Undo")

  drag_water(tab, [(680.0, 180.0), (680.0, 150.0), (680.0, 120.0)])
  tab.click("Play")
  tab.point_at(css("canvas"), 300.0, 100.0)
  tab.pointer_down()
  for y in [150.0, 200.0, 250.0] {
    wait(1s)
    tab.point_at(css("canvas"), 300.0, y)
  }

  // The rest of a stroke that's undone does nothing.
  tab.press("ctrl+z")
  wait(1s)
  tab.point_at(css("canvas"), 300.0, 300.0)
  tab.pointer_up()
  wait(200ms)
  expect handle_y(tab) == 120 and is_chosen(tab, "Pause")

  tab.click("Undo")
  wait(1s)
  expect (year(tab), figures(tab)) == before and handle_y(tab) == 204 and tab.is_disabled("Undo")
}

test "a pinch with the rain in hand is no deed, but a finger that stays brings a cloudburst" {
  set_time_limit(20m)
  tab = open_playing()
  tab.click("Rain")
  pinch(tab, 300.0, 150.0, 2.0)
  wait(500ms)
  expect tab.is_disabled("Undo")
  tab.finger_down(css("canvas"), 300.0, 150.0)
  wait(500ms)
  expect tab.is_enabled("Undo")
}
