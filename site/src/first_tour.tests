// The tour that README.md gives, step by step.
import test_tabs { BrowserTab }
import ./known
import ./pictures { colors, watch }
import ./presses { drag }
import ./remarks { Remark }
import ./tabs { arrive, figures, marks, open_paused, year }

with test_tabs

fn press_right(tab: BrowserTab, times: Int) {
  for _ in 0..times { tab.press("right") }
  arrive(tab)
}

// Whether there's blue water in any of these rows, near column 300.
fn shows_stream(tab: BrowserTab) -> Bool {
  [90, 95, 100, 105].any(y => colors(tab, 296, 305, y).any(seen => seen.b > seen.r + 30))
}

test "the first tour goes as README.md says" {
  set_time_limit(40m)
  tab = open_paused(:old_gallery)
  expect year(tab) == 0 and figures(tab).total == 1_517_410_651

  press_right(tab, 21)
  expect year(tab) == 21_000 and figures(tab) == known.gallery_in_21_000
  expect tab.is_visible(Remark.gallery.words)

  press_right(tab, 14)
  expect year(tab) == 35_000 and tab.is_visible(Remark.dripping.words)

  for key in ["home", "t"] { tab.press(key) }
  press_right(tab, 21)
  expect year(tab) == 21_000 and figures(tab).carried_out == 118_192_078

  tab.click("Undo")
  arrive(tab)
  expect year(tab) == 0 and marks(tab) == 0 and tab.is_visible("Fell the woods")

  drag(tab, (300.0, 60.0), (300.0, 150.0))
  watch(tab, 0s)
  expect not shows_stream(tab)
  tab.click("Play")
  watch(tab, 3s)
  expect shows_stream(tab)
}
