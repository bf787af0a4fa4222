import test_tabs { BrowserTab, css, role, wait }
import ./known
import ./pictures { color, colors, watch }
import ./presses { drag }
import ./tabs { figures, go_to, handle_y, is_chosen, marks, open_playing, year }

with test_tabs

// Rows through the trails of the seepage and the current, and through the third gallery.
fn glance(tab: BrowserTab) -> List<Int> {
  [100, 325].flat_map(y => colors(tab, 300, 340, y)).map(seen => seen.r + seen.g + seen.b)
}

test "she goes from year 70,000 to 21,000 and back in two seconds each, and sees no trace of it" {
  set_time_limit(20m)
  tab = open_playing()
  go_to(tab, 21_000)
  watch(tab, 0s)
  first = glance(tab)
  go_to(tab, 69_790)
  tab.click("Play")
  watch(tab, 200ms)
  expect glance(tab) != first

  tab.type("Timeline", "21000")
  watch(tab, 1800ms)
  expect is_chosen(tab, "Pause") and year(tab) == 21_000 and handle_y(tab) == 204
  expect figures(tab) == known.gallery_in_21_000
  for k, seen in glance(tab) { expect (seen - first[k]).abs() <= 6 }

  // The second gallery is flooded, under the gold of the current, and the third is still rock.
  (second, third) = (color(tab, 330, 258), color(tab, 330, 312))
  expect second.b > second.r + 40 and third.b < third.r + 40

  tab.type("Timeline", "70000")
  wait(2s)
  expect figures(tab) == known.gallery_in_70_000
  expect handle_y(tab) == 289
}

test "Left, Right and Home move through the years, and leave her view and her tool alone" {
  set_time_limit(20m)
  tab = open_playing()
  tab.press("+")
  tab.press("2")
  go_to(tab, 21_000)
  for (key, shown) in [("left", "20,000"), ("right", "21,000"), ("home", "0"), ("left", "0")] {
    tab.press(key)
    wait(2s)
    expect tab.texts(role(:timer)) == ["Year {shown}"] and is_chosen(tab, "Pause")
  }

  expect handle_y(tab) == 208 and is_chosen(tab, "Clay")
  tab.resize(1280, 800)
  tab.click("Keys")
  for label in ["Back 1,000 years", "On 1,000 years", "Go to year 0", "Undo"] {
    expect tab.has_text(css("dl.shortcuts"), label)
  }
}

test "ten presses of Down in a second make one mark, and one Ctrl+Z takes them all back" {
  set_time_limit(20m)
  tab = open_playing()
  for _ in 0..10 {
    tab.press("down")
    wait(100ms)
  }

  expect marks(tab) == 1 and handle_y(tab) == 244
  wait(1s)
  tab.press("down")
  wait(200ms)
  expect marks(tab) == 2
  for (left, row) in [(1, 244), (0, 204)] {
    tab.press("ctrl+z")
    wait(1s)
    expect marks(tab) == left and handle_y(tab) == row
  }
}

test "the page counts the years to one that it hasn't shown, and takes no deed on the way" {
  set_time_limit(20m)
  tab = open_playing()
  tab.type("Timeline", "90000")
  wait(500ms)
  sooner = year(tab)
  drag(tab, (300.0, 100.0), (300.0, 200.0))
  tab.press("down")
  wait(500ms)
  expect 0 < sooner < year(tab) < 90_000 and marks(tab) == 0 and handle_y(tab) == 204

  tab.click("Pause")
  wait(200ms)
  stopped = year(tab)
  wait(1s)
  expect year(tab) == stopped
}

test "on a phone, a finger drags the timeline and reaches Undo, and a mark is at its deed's year" {
  set_time_limit(20m)
  tab = open_playing()
  tab.resize(390, 800)
  bar = tab.bounding_box("Timeline")
  tab.finger_down("Timeline", bar.width * 0.3, 10.0)
  tab.finger_move("Timeline", bar.width * 0.055, 60.0)
  tab.finger_up()
  wait(3s)
  expect 5400 <= year(tab) <= 5500 and is_chosen(tab, "Pause") and bar.height >= 24.0

  tab.finger_down(css("canvas"), 200.0, 400.0)
  tab.finger_up()
  wait(200ms)
  mark = tab.bounding_box(css(".timeline .mark"))
  expect (mark.x + 1.0 - bar.x - bar.width * 0.055).abs() < 1.0

  undo = tab.bounding_box("Undo")
  expect undo.x + undo.width <= 390.0
  tab.tap("Undo")
  wait(1s)
  expect marks(tab) == 0
}

test "the keys that move about the Start again menu do no deed, and go to no other year" {
  set_time_limit(20m)
  tab = open_playing()
  go_to(tab, 700)
  tab.press_in("Start again", "enter")
  for key in ["down", "up", "home", "escape"] { tab.press(key) }
  wait(500ms)
  expect marks(tab) == 0 and year(tab) == 700
}
