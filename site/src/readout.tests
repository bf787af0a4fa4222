import test_tabs { css, wait }
import ./pictures { color, open_playing_and_draw, watch }
import ./remarks { Remark }
import ./tabs { figures, is_chosen, start_again, year }
import ./tally { Tally }
import ./tools { Tool }
import ./world { World }

with test_tabs

test "the figures add up to the stone that the hill began with" {
  set_time_limit(20m)
  tab = open_playing_and_draw()
  wait(1s)
  expect tab.texts(css(".tally dt"))
    == ["Solid stone", "Dissolved", "Out at the spring", "Grains in all"]
  Tally { solid, dissolved, carried_out, total } = figures(tab)
  expect solid > dissolved > carried_out > 0
  expect solid + dissolved + carried_out == total and total == World(:old_gallery).hill.total
  expect tab.is_visible(Remark.rain.words)

  tab.click("Pause")
  start_again(tab, :bare)
  expect year(tab) == 0
  expect figures(tab) == Tally { solid: World(:bare).hill.total, total: World(:bare).hill.total }
}

test "the keys set the pace, the water level and the tool" {
  set_time_limit(20m)
  tab = open_playing_and_draw()
  for (key, years_a_second) in [("p", 0), ("p", 420), ("f", 1680)] {
    tab.press(key)
    before = year(tab)
    wait(1s)
    expect (year(tab) - before - years_a_second).abs() < 100
  }

  tab.press("down")
  tab.press("down")
  wait(200ms)
  expect tab.attribute("Water level", "aria-valuenow") == "133"
  tab.press("2")
  tab.resize(720, 600)
  expect is_chosen(tab, "Clay") and tab.is_visible(Tool.clay.hint)
}

test "the cave is drawn again, no younger, after the GPU is lost" {
  set_time_limit(20m)
  tab = open_playing_and_draw()
  wait(2s)
  tab.click("Pause")
  (then, rock) = (year(tab), color(tab, 60, 300))
  tab.lose_gpu()
  watch(tab, 8s)
  expect then > 0 and year(tab) == then and color(tab, 60, 300) == rock
}
