import test_tabs { BrowserTab, css, wait }
import ./remarks { Remark }
import ./tabs { arrive, figures, go_to, is_chosen, marks, open_paused, open_playing, year }

with test_tabs

fn shows_woods_down(tab: BrowserTab) -> Bool {
  are_down = tab.is_visible("Plant the woods")
  expect tab.is_visible("Fell the woods") != are_down
  expect tab.is_visible(Remark.woods_gone.words) == are_down
  are_down
}

fn click_and_see(tab: BrowserTab, label: Str) {
  tab.click(label)
  wait(200ms)
}

test "the button fells and plants, reads as the woods are in her year, and its deeds are kept" {
  set_time_limit(20m)
  tab = open_paused(:bare)
  expect not shows_woods_down(tab)
  click_and_see(tab, "Fell the woods")
  expect shows_woods_down(tab) and marks(tab) == 1 and year(tab) == 0 and is_chosen(tab, "Pause")

  go_to(tab, 14_000)
  click_and_see(tab, "Plant the woods")
  expect not shows_woods_down(tab) and marks(tab) == 2 and tab.is_visible(Remark.gallery.words)
  go_to(tab, 21_000)
  before = figures(tab)
  go_to(tab, 7000)
  expect shows_woods_down(tab)

  tab.reload()
  wait(500ms)
  expect shows_woods_down(tab) and marks(tab) == 2
  go_to(tab, 21_000)
  expect not shows_woods_down(tab) and figures(tab) == before
}

test "T fells once however long it's held, and plants at once when it's pressed again" {
  set_time_limit(20m)
  tab = open_paused(:bare)
  tab.click("Clay")
  tab.key_down("t")
  for _ in 0..20 {
    wait(100ms)
    expect shows_woods_down(tab) and marks(tab) == 1
    tab.key_repeat("t")
  }

  tab.key_up("t")
  tab.press("t")
  wait(200ms)
  expect not shows_woods_down(tab) and marks(tab) == 2
  expect is_chosen(tab, "Clay") and is_chosen(tab, "Pause")

  // These both come before the next frame.
  for _ in 0..2 { tab.press_in("Timeline", "t") }
  wait(200ms)
  expect not shows_woods_down(tab) and marks(tab) == 4
  tab.click("Undo")
  arrive(tab)
  expect shows_woods_down(tab) and marks(tab) == 3
}

test "one finger fells the woods while another holds a cloud, which goes on" {
  set_time_limit(20m)
  tab = open_playing()
  tab.click("Rain")
  tab.finger_down(css("canvas"), 300.0, 150.0)
  wait(500ms)
  tab.finger_down("Fell the woods", 20.0, 20.0, finger: 2)
  tab.finger_up(finger: 2)
  wait(1500ms)
  expect shows_woods_down(tab) and marks(tab) == 2 and is_chosen(tab, "Play")

  // The kept story's cloud lasts as long as she holds it.
  then = tab.stored(:local, "story")
  wait(1500ms)
  expect tab.stored(:local, "story") != then

  tab.finger_up()
  tab.tap("Plant the woods")
  wait(200ms)
  expect not shows_woods_down(tab) and marks(tab) == 3
}

test "a finger reaches the button whichever way it reads, and it covers and shifts no other control" {
  set_time_limit(20m)
  tab = open_paused(:bare)
  for (width, height) in [(390, 800), (320, 600), (701, 400), (861, 600), (1101, 700)] {
    tab.resize(width, height)
    panels = tab.bounding_boxes(css(".toolbar > div"))
    for label in ["Fell the woods", "Plant the woods"] {
      box = tab.bounding_box(label)
      expect box.height >= 32.0 and 0.0 <= box.x <= F64(width) - box.width
      expect box.y + box.height <= F64(height)
      expect tab.bounding_boxes(css(".toolbar > div")) == panels

      others = tab.bounding_boxes(css(".story, .tally, .hint, .water-handle, .zoom button"))
      for panel in panels {
        expect (panels + others).count(other => other.overlaps(panel)) == 1
      }

      tab.tap(label)
      wait(200ms)
    }
  }

  expect marks(tab) == 10
  tab.click("Keys")
  expect tab.texts(css("dl.shortcuts > *")).join(" ").contains("Fell or plant the woods T")
}
