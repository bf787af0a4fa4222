// Helpers that draw the page's picture and read its colors.
import shading { Vec2 }
import test_tabs { BrowserTab, TestColor, css, wait }
import ./cell { Cell }
import ./grid { Spot }
import ./hill { Hill }
import ./hillside { Start }
import ./scenes { cells_in }
import ./tabs { open_playing, start_again }

// Drawing in software is slow, so only the last two frames are drawn.
pub fn watch(tab: BrowserTab, time: Duration) {
  wait(time)
  tab.set_gpu_drawing(true)
  wait(200ms)
  tab.set_gpu_drawing(false)
}

// As `open_playing`, but there's a picture to read.
pub fn open_playing_and_draw() -> BrowserTab {
  tab = open_playing()
  watch(tab, 200ms)
  tab
}

// As `open_paused`, but there's a picture to read, which is drawn over one of the page as it
// played.
pub fn open_paused_and_draw(start: Start) -> BrowserTab {
  tab = open_playing_and_draw()
  tab.click("Pause")
  start_again(tab, start)
  watch(tab, 0s)
  tab
}

pub fn color(tab: BrowserTab, x: Int, y: Int) -> TestColor {
  tab.color_at(css("canvas"), F64(x), F64(y))
}

pub fn color_near(tab: BrowserTab, at: Vec2) -> TestColor {
  color(tab, grid.spot_at(at).x, grid.spot_at(at).y)
}

// The colors along part of a row.
pub fn colors(tab: BrowserTab, left: Int, right: Int, y: Int) -> List<TestColor> {
  List.filled_by(right - left, k => color(tab, left + k, y))
}

// The color of the rock near a place. A drop may be passing, so this takes the least blue pixel.
pub fn dry_color(tab: BrowserTab, x: Int, y: Int) -> TestColor {
  colors(tab, x - 3, x + 4, y).min_by(seen => seen.b) else panic("there are seven colors")
}

// The middle of the first three-by-three patch whose cells are all of one kind.
pub fn find_patch(hill: Hill, is_wanted: fn(Cell) -> Bool) -> Spot {
  for y in 1..grid.height - 1 {
    for x in 1..grid.width - 1 {
      spot = Spot { x, y }
      if is_wanted(hill.cell(spot)) and cells_in(hill, x - 1, y - 1, x + 2, y + 2).all(is_wanted) {
        return spot
      }
    }
  }

  panic("the hill has no such patch")
}

pub fn shows_clay(tab: BrowserTab, x: Int, y: Int) -> Bool {
  seen = color(tab, x, y)
  seen.r > seen.b + 30
}
