import test_tabs { BrowserTab, css, wait }
import ./pictures { drag, open_undrawn }

with test_tabs

fn press_often(tab: BrowserTab, key: Str, times: Int) {
  for _ in 0..times { tab.press(key) }
}

// The world is the same each time, so the figures differ only if the guide does something else.
fn figures_after(tab: BrowserTab, meddle: fn()) -> List<Text> {
  tab.click("Pause")
  tab.click("Start again")
  tab.click("Start with solid rock")
  wait(200ms)
  meddle()
  tab.press("p")
  wait(1s)
  tab.texts(css(".tally dd"))
}

test "the keys scratch the same crack as the pointer does" {
  set_time_limit(20m)
  tab = open_undrawn()
  by_pointer = figures_after(tab, () => drag(tab, (360.0, 70.0), (360.0, 80.0)))
  by_keys = figures_after(tab, () => {
    press_often(tab, "w", 13)
    tab.press("shift+s")
  })

  expect by_keys == by_pointer
  expect figures_after(tab, () => tab.press("w")) != by_pointer
}
