// Helpers that open the page, work its controls and read its words. None of them draws the picture.
import test_tabs { BrowserTab, css, open_blank_tab, role, wait }
import ./grid
import ./hillside { Start }
import ./tally { Tally }

// The page as a visit finds it. The window is the size of the grid, so a pixel is a cell.
pub fn open_playing() -> BrowserTab {
  tab = open_blank_tab()
  tab.add_gpu()
  tab.resize(grid.width, grid.height)
  tab.set_frame_rate(10)
  tab.set_gpu_drawing(false)
  tab.visit("/")
  tab
}

// The page at year 0, so its world is the same as `World(start)`.
pub fn open_paused(start: Start) -> BrowserTab {
  tab = open_playing()
  tab.click("Pause")
  start_again(tab, start)
  tab
}

pub fn start_again(tab: BrowserTab, start: Start) {
  tab.click("Start again")
  tab.click(match start {
    :old_gallery => "Start with an old gallery"
    :bare => "Start with solid rock"
  })

  wait(200ms)
}

// A journey is over once the year stands still.
pub fn arrive(tab: BrowserTab) {
  loop {
    before = figures(tab)
    wait(300ms)
    if figures(tab) == before { return }
  }
}

pub fn go_to(tab: BrowserTab, chosen: Int) {
  tab.type("Timeline", "{chosen}")
  arrive(tab)
}

pub fn figures(tab: BrowserTab) -> Tally {
  shown = tab.texts(css(".tally dd")).filter_map(text => text.replace(",", "").to_int())
  [solid, dissolved, carried_out, total] = shown else panic("four figures should show")
  Tally { solid, dissolved, carried_out, total }
}

pub fn year(tab: BrowserTab) -> Int {
  tab.texts(role(:timer))[0].replace("Year ", "").replace(",", "").to_int()
    else panic("no year shows")
}

pub fn marks(tab: BrowserTab) -> Int { tab.count(css(".timeline .mark")) }

pub fn is_chosen(tab: BrowserTab, label: Str) -> Bool {
  tab.attribute(label, "aria-pressed") == "true"
}

// How far down the window the water's handle is, which shows where the view is without a picture.
pub fn handle_y(tab: BrowserTab) -> Int {
  box = tab.bounding_box("Water level")
  (box.y + box.height / 2.0).round().to_int_clamped()
}
