// A press that isn't meant as a deed mustn't be one, since a deed drops all the later ones.
import test_tabs { BrowserTab, becomes_true, css, wait }
import ./presses { click_at, drag, middle_of, tap_at }
import ./tabs { arrive, go_to, handle_y, is_chosen, marks, open_paused, open_playing }

with test_tabs

// The list of keys doesn't fit in this window, where a cell is this many pixels across.
const pixels_to_a_cell = 650.0 / 400.0

fn at_cell(x: Int, y: Int) -> (F64, F64) { (F64(x) * pixels_to_a_cell, F64(y) * pixels_to_a_cell) }

// The page as it opens for the next tour, with two deeds still to come, and paused.
fn open_tour() -> BrowserTab {
  tab = open_playing()
  tab.resize(1366, 650)
  go_to(tab, 3000)
  tab.press("t")
  go_to(tab, 5000)
  drag(tab, at_cell(200, 60), at_cell(200, 230))
  wait(200ms)
  tab.reload()
  wait(200ms)
  tab.press("home")
  arrive(tab)
  tab
}

fn is_untouched(tab: BrowserTab) -> Bool {
  wait(200ms)
  marks(tab) == 2 and tab.is_disabled("Undo")
}

fn is_list_open(tab: BrowserTab) -> Bool { tab.is_visible(css("dl.shortcuts")) }

fn shows_last_line(tab: BrowserTab) -> Bool {
  (list, panel) = (tab.bounding_box(css("dl.shortcuts")), tab.bounding_box(css(".floating-panel")))
  list.y + list.height <= panel.y + panel.height
}

test "scrolling the list of keys and closing it leave her kept story alone" {
  set_time_limit(20m)
  tab = open_tour()
  tab.click("Keys")
  expect is_untouched(tab) and not shows_last_line(tab)
  for _ in 0..4 { tab.press("down") }
  expect is_untouched(tab) and tab.attribute("Water level", "aria-valuenow") == "141"
  expect becomes_true(5s, () => shows_last_line(tab))
  for _ in 0..4 { tab.press("up") }
  expect is_untouched(tab) and becomes_true(5s, () => not shows_last_line(tab))

  click_at(tab, at_cell(100, 330))
  expect is_untouched(tab) and not is_list_open(tab)
  tab.reload()
  wait(200ms)
  expect is_untouched(tab)
}

test "a click on the page's words is no deed, and nor is a stroke that marks nothing" {
  set_time_limit(20m)
  tab = open_tour()
  bar = tab.bounding_box("Timeline")
  for tool in ["Crack", "Rain"] {
    tab.click(tool)
    for words in ["h1", ".story [role=status]", ".tally", ".hint"] {
      click_at(tab, middle_of(tab, css(words)))
    }

    click_at(tab, (bar.x + 100.0, bar.y - 3.0))
    expect is_untouched(tab)
  }

  for (tool, x, y) in [("Erase", 100, 330), ("Clay", 400, 10), ("Crack", 400, 10)] {
    tab.click(tool)
    click_at(tab, at_cell(x, y))
    expect is_untouched(tab)
  }

  drag(tab, at_cell(400, 10), at_cell(500, 20))
  for _ in 0..18 { tab.press("w") }
  tab.press("e")
  expect is_untouched(tab)

  // A drag from the title's panel is meant.
  drag(tab, at_cell(230, 55), at_cell(230, 100))
  wait(200ms)
  expect marks(tab) == 1 and tab.stored(:local, "story")?.contains("crack") == true
  tab.click("Undo")
  expect is_untouched(tab)
}

// All that a press could change, apart from the list.
fn state_of(tab: BrowserTab) -> List<Text> {
  wait(200ms)
  tab.texts(css("header, .hint, .woods, [aria-pressed=true], [role=menu], .zoom :disabled"))
    + [tab.value("Timeline"), "{handle_y(tab)}", tab.stored(:local, "story") else ""]
}

test "wherever a press closes the list of keys, by the mouse or a finger, it does nothing else" {
  set_time_limit(80m)
  tab = open_tour()
  tab.resize(1920, 900)
  tab.press("down")
  tab.press("4")
  before = state_of(tab)
  places = tab.bounding_boxes(css("canvas, button, input, [role=slider]"))
    .map(box => (box.x + box.width / 2.0, box.y + box.height / 2.0))
  for place in places {
    for is_finger in [false, true] {
      // The page ignores a second press that follows at once in the same place.
      tab.click("Keys")
      wait(600ms)
      if is_finger { tap_at(tab, place) } else { click_at(tab, place) }
      expect state_of(tab) == before and not is_list_open(tab)
    }
  }
}

test "with any tool, a press on any corner of the page's panels is no deed" {
  set_time_limit(20m)
  tab = open_tour()

  // Zoomed in, there's rock or cave behind each of them.
  tab.press("+")
  for tool in ["Crack", "Clay", "Erase", "Rain", "Lamp"] {
    tab.click(tool)
    for box in tab.bounding_boxes(css(".story, .tally, .hint")) {
      click_at(tab, (box.x + 4.0, box.y + 4.0))
      tap_at(tab, (box.x + box.width - 4.0, box.y + box.height - 4.0))
    }

    expect is_untouched(tab)
  }
}

test "Escape and Tab close the list of keys too, and then Down lowers the water again" {
  set_time_limit(20m)
  tab = open_playing()
  tab.resize(1366, 650)
  for key in ["escape", "tab"] {
    tab.press_in("Keys", "enter")
    expect is_list_open(tab) and tab.is_focused(css("[role=dialog]"))
    tab.press(key)
    expect not is_list_open(tab) and tab.is_focused("Keys")
  }

  tab.press("down")
  wait(200ms)
  expect marks(tab) == 1
}

test "the other keys work while the list is open, and a held P flips the pace and is no deed" {
  set_time_limit(20m)
  tab = open_paused(:old_gallery)
  tab.resize(1366, 650)
  tab.click("Keys")
  for key in ["t", "2"] { tab.press(key) }
  wait(200ms)
  expect is_list_open(tab) and tab.is_visible("Plant the woods")
  expect marks(tab) == 1 and is_chosen(tab, "Clay")

  tab.press("escape")
  tab.key_down("p")
  wait(200ms)
  expect is_chosen(tab, "Play")
  for pace in ["Pause", "Play"] {
    tab.key_repeat("p")
    wait(200ms)
    expect is_chosen(tab, pace)
  }

  tab.key_up("p")
  expect marks(tab) == 1
}
