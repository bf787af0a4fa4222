// Helpers for the tests that look at the page.
import shading { Vec2 }
import test_tabs { BrowserTab, TestColor, css, open_blank_tab, role, wait }
import ./cell { Cell }
import ./grid { Spot }
import ./hill { Hill }
import ./scenes { cells_in }
import ./tally { Tally }
import ./world { World }

// The window is the size of the grid, so a pixel is a cell.
pub fn open_undrawn() -> BrowserTab {
  tab = open_blank_tab()
  tab.add_gpu()
  tab.resize(grid.width, grid.height)
  tab.set_frame_rate(10)
  tab.set_gpu_drawing(false)
  tab.visit("/")
  tab
}

pub fn open_cave() -> BrowserTab {
  tab = open_undrawn()
  watch(tab, 200ms)
  tab
}

// The page, stopped before its first step, and a world that's the same as the page's.
pub fn open_paused() -> (BrowserTab, World) {
  tab = open_cave()
  tab.click("Pause")
  tab.click("Start again")
  tab.click("Start with an old gallery")
  watch(tab, 0s)
  (tab, World(:old_gallery))
}

// Solid rock, paused at year 0.
pub fn open_bare() -> BrowserTab {
  tab = open_undrawn()
  tab.click("Pause")
  tab.click("Start again")
  tab.click("Start with solid rock")
  wait(200ms)
  tab
}

// Drawing in software is slow, so only the last two frames are drawn.
pub fn watch(tab: BrowserTab, time: Duration) {
  wait(time)
  tab.set_gpu_drawing(true)
  wait(200ms)
  tab.set_gpu_drawing(false)
}

pub fn color(tab: BrowserTab, x: Int, y: Int) -> TestColor {
  tab.color_at(css("canvas"), F64(x), F64(y))
}

pub fn color_near(tab: BrowserTab, at: Vec2) -> TestColor {
  color(tab, grid.spot_at(at).x, grid.spot_at(at).y)
}

// The colors along part of a row.
pub fn colors(tab: BrowserTab, left: Int, right: Int, y: Int) -> List<TestColor> {
  List.filled_by(right - left, k => color(tab, left + k, y))
}

// The color of the rock near a place. A drop may be passing, so this takes the least blue pixel.
pub fn dry_color(tab: BrowserTab, x: Int, y: Int) -> TestColor {
  colors(tab, x - 3, x + 4, y).min_by(seen => seen.b) else panic("there are seven colors")
}

// The middle of the first three-by-three patch whose cells are all of one kind.
pub fn find_patch(hill: Hill, is_wanted: fn(Cell) -> Bool) -> Spot {
  for y in 1..grid.height - 1 {
    for x in 1..grid.width - 1 {
      spot = Spot { x, y }
      if is_wanted(hill.cell(spot)) and cells_in(hill, x - 1, y - 1, x + 2, y + 2).all(is_wanted) {
        return spot
      }
    }
  }

  panic("the hill has no such patch")
}

pub fn drag(tab: BrowserTab, from: (F64, F64), to: (F64, F64)) {
  tab.point_at(css("canvas"), from.0, from.1)
  tab.pointer_down()
  tab.point_at(css("canvas"), to.0, to.1)
  tab.pointer_up()
}

// How far down the window the water's handle is, which shows where the view is without a picture.
pub fn handle_y(tab: BrowserTab) -> Int {
  box = tab.bounding_box("Water level")
  (box.y + box.height / 2.0).round().to_int_clamped()
}

pub fn shows_clay(tab: BrowserTab, x: Int, y: Int) -> Bool {
  seen = color(tab, x, y)
  seen.r > seen.b + 30
}

pub fn figures(tab: BrowserTab) -> Tally {
  shown = tab.texts(css(".tally dd")).filter_map(text => text.replace(",", "").to_int())
  [solid, dissolved, carried_out, total] = shown else panic("four figures should show")
  Tally { solid, dissolved, carried_out, total }
}

pub fn year(tab: BrowserTab) -> Int {
  tab.texts(role(:timer))[0].replace("Year ", "").replace(",", "").to_int()
    else panic("no year shows")
}

// A journey is over once the year stands still.
pub fn arrive(tab: BrowserTab) {
  loop {
    before = figures(tab)
    wait(300ms)
    if figures(tab) == before { return }
  }
}

pub fn go_to(tab: BrowserTab, chosen: Int) {
  tab.type("Timeline", "{chosen}")
  arrive(tab)
}

pub fn marks(tab: BrowserTab) -> Int { tab.count(css(".timeline .mark")) }
