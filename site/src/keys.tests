import test_tabs { BrowserTab, css, wait }
import ./grid
import ./pictures { color, colors, open_paused_and_draw, shows_clay, watch }
import ./presses { drag }
import ./tabs { figures, handle_y, open_playing, start_again }
import ./tally { Tally }
import ./world { World }

with test_tabs

fn press_often(tab: BrowserTab, key: Str, times: Int) {
  for _ in 0..times { tab.press(key) }
}

// The world is the same each time, so the figures differ only if the guide does something else.
fn figures_after(tab: BrowserTab, meddle: fn()) -> Tally {
  tab.click("Pause")
  start_again(tab, :bare)
  meddle()
  tab.press("p")
  wait(1s)
  figures(tab)
}

test "the keys scratch the same crack as the pointer does" {
  set_time_limit(20m)
  tab = open_playing()
  by_pointer = figures_after(tab, () => drag(tab, (360.0, 70.0), (360.0, 80.0)))
  by_keys = figures_after(tab, () => {
    press_often(tab, "w", 13)
    tab.press("shift+s")
  })

  expect by_keys == by_pointer
  expect figures_after(tab, () => tab.press("w")) != by_pointer
}

// In this window, the crosshair starts at (360, 200) and each key moves it by ten cells.
data Typist { tab: BrowserTab, x: Int = 360, y: Int = 200 }

fn Typist.go(edit self, x: Int, y: Int, held: Str = "") {
  press_often(@tab, held + (if x < @x { "a" } else { "d" }), (x - @x).abs() / 10)
  press_often(@tab, held + (if y < @y { "w" } else { "s" }), (y - @y).abs() / 10)
  (@x, @y) = (x, y)
}

fn Typist.drag(edit self, from: (Int, Int), to: (Int, Int)) {
  @go(from.0, from.1)
  @go(to.0, to.1, held: "shift+")
  watch(@tab, 0s)
}

fn Typist.tap(edit self, x: Int, y: Int) {
  @go(x, y)
  @tab.press("e")
  watch(@tab, 0s)
}

test "every tool works by the keys alone" {
  set_time_limit(80m)
  tab = open_paused_and_draw(:old_gallery)
  now = World(:old_gallery)
  var guide = Typist { tab }
  for tool in Tool.all {
    tab.press(tool.keys)
    match tool {
      :crack => {
        expect colors(tab, 355, 366, 290).all(seen => seen.g > 40)
        guide.drag((360, 270), (360, 310))
        expect colors(tab, 355, 366, 290).any(seen => seen.g <= 40)
      }
      :clay => {
        guide.drag((330, 290), (250, 290))
        expect [230, 270, 310].map(x => shows_clay(tab, x, 290)) == [false, true, true]
      }
      :eraser => {
        guide.drag((250, 290), (290, 290))
        expect [270, 310].map(x => shows_clay(tab, x, 290)) == [false, true]
      }
      :rain => {
        clear = color(tab, 520, 44)
        for is_held in [true, false] {
          guide.tap(520, 200)
          expect (color(tab, 520, 44).r < clear.r - 25) == is_held
        }
      }
      :lamp => {
        flame = grid.spot_at(now.lamps.all[0].flame())
        guide.go((flame.x + 5) / 10 * 10, (flame.y + 5) / 10 * 10)
        tab.press("e")
        guide.tap(guide.x, 250)
        expect color(tab, flame.x, flame.y).g < 200
      }
      :look => {
        tab.press_in("Zoom in", "enter")
        guide.drag((guide.x, 250), (guide.x, 280))
        expect handle_y(tab) == 208 + 30
      }
    }
  }
}

test "the crosshair shows once a key moves it, and pushes the view along at the window's edge" {
  set_time_limit(20m)
  tab = open_playing()
  tab.press("p")
  tab.press_in("Zoom in", "enter")
  expect not tab.is_visible(css(".crosshair"))
  press_often(tab, "w", 19 + 3)
  box = tab.bounding_box(css(".crosshair"))
  expect (box.x + box.width / 2.0, box.y + box.height / 2.0) == (360.0, 10.0)
  expect handle_y(tab) == 208 + 30

  drag(tab, (300.0, 150.0), (300.0, 200.0))
  expect not tab.is_visible(css(".crosshair"))
}

test "plus looks closer, and minus stands back" {
  set_time_limit(20m)
  tab = open_playing()
  tab.press("+")
  expect handle_y(tab) == 208
  tab.press("-")
  expect handle_y(tab) == 204
}

// Which digits and signs need Shift depends on the keyboard.
fn ways_to_type(keys: Str) -> List<KeyEvent> {
  if keys.strip_prefix("shift+") is some(letter) {
    return [KeyEvent { key: letter.upper_ascii(), shift: true }]
  }

  if keys.strip_prefix("mod+") is some(key) {
    return [KeyEvent { key, ctrl: true }, KeyEvent { key, meta: true }]
  }

  key = match keys {
    "up" => "ArrowUp"
    "down" => "ArrowDown"
    "left" => "ArrowLeft"
    "right" => "ArrowRight"
    "home" => "Home"
    "plus" => "+"
    else => keys
  }

  if key[0] is 'a'..='z' | 'A'..='Z' { return [KeyEvent { key }] }
  [KeyEvent { key }, KeyEvent { key, shift: true }]
}

test "each key on the list runs its own command, however it's typed" {
  var heard = shortcuts.Listener()
  for command in commands {
    for key in ways_to_type(command.keys) { expect shortcut_for(edit heard, key) == command.id }
  }
}
