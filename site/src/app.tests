import test_tabs { BrowserTab, TestColor, css, open_blank_tab, open_tab, wait }

with test_tabs

// The window is the size of the grid, so a pixel is a cell.
fn open_cave() -> BrowserTab {
  tab = open_blank_tab()
  tab.add_gpu()
  tab.resize(720, 400)
  tab.set_gpu_drawing(false)
  tab.visit("/")
  watch(tab, 100ms)
  tab
}

// Drawing in software is slow, so only the last moments are drawn.
fn watch(tab: BrowserTab, time: Duration) {
  wait(time)
  tab.set_gpu_drawing(true)
  wait(35ms)
  tab.set_gpu_drawing(false)
}

fn color(tab: BrowserTab, x: Int, y: Int) -> TestColor {
  tab.color_at(css("canvas"), F64(x), F64(y))
}

test "the first picture has sky, limestone and a gallery" {
  tab = open_cave()
  (sky, rock, gallery) = (color(tab, 300, 10), color(tab, 300, 100), color(tab, 300, 158))
  expect sky.b > 150 and sky.b > sky.r
  expect rock.r > 120 and rock.r > rock.b
  expect gallery.r < 80
}

test "a browser without a GPU is told what's missing" {
  expect open_tab("/").is_visible("This page needs WebGPU.")
}
