// Helpers that press the page with the mouse or with fingers. Places are pixels in the window.
import test_tabs { BrowserTab, css, wait }

pub fn drag(tab: BrowserTab, from: (F64, F64), to: (F64, F64)) {
  tab.point_at(css("canvas"), from.0, from.1)
  tab.pointer_down()
  tab.point_at(css("canvas"), to.0, to.1)
  tab.pointer_up()
}

// Takes the water's handle by its middle, and drags it to each of these places in turn.
pub fn drag_water(tab: BrowserTab, path: [(F64, F64)]) {
  tab.hover("Water level")
  tab.pointer_down()
  for (x, y) in path { tab.point_at(css("canvas"), x, y) }
  tab.pointer_up()
}

// It presses whatever is there, as she would. The page's main element is under all of it.
pub fn click_at(tab: BrowserTab, pixel: (F64, F64)) {
  tab.point_at(css("main"), pixel.0, pixel.1)
  tab.pointer_down()
  wait(300ms)
  tab.pointer_up()
}

pub fn tap_at(tab: BrowserTab, pixel: (F64, F64)) {
  tab.finger_down(css("main"), pixel.0, pixel.1)
  wait(300ms)
  tab.finger_up()
}

// Two fingers start 40 pixels either side of a point, and end `scale` times as far from it.
pub fn pinch(tab: BrowserTab, x: F64, y: F64, scale: F64) {
  tab.finger_down(css("canvas"), x - 40.0, y, finger: 1)
  tab.finger_down(css("canvas"), x + 40.0, y, finger: 2)
  tab.finger_move(css("canvas"), x - 40.0 * scale, y, finger: 1)
  tab.finger_move(css("canvas"), x + 40.0 * scale, y, finger: 2)
  tab.finger_up(finger: 1)
  tab.finger_up(finger: 2)
}

pub fn middle_of(tab: BrowserTab, target: Str) -> (F64, F64) {
  box = tab.bounding_box(target)
  (box.x + box.width / 2.0, box.y + box.height / 2.0)
}
