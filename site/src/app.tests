import test_tabs { BrowserTab, TestColor, css, open_blank_tab, open_tab, wait }

with test_tabs

const window_width = 640
const window_height = 400

// Drawing is slow without a real GPU, so it's only turned on to look.
fn open_world() -> BrowserTab {
  tab = open_blank_tab()
  tab.add_gpu()
  tab.resize(window_width, window_height)
  tab.visit("/")
  tab.set_gpu_drawing(false)
  wait(50ms)
  tab
}

fn look(tab: BrowserTab) {
  tab.set_gpu_drawing(true)
  wait(40ms)
  tab.set_gpu_drawing(false)
}

// Where a point of the world is in the window, which is 264 cells wide and has the ground 35.2
// cells above its bottom edge.
fn in_window(x: F64, y: F64) -> (F64, F64) {
  scale = window_width / 264.0
  ((x + 4) * scale, window_height - (y + 35.2) * scale)
}

fn color_at(tab: BrowserTab, x: F64, y: F64) -> TestColor {
  (across, down) = in_window(x, y)
  tab.color_at(css("canvas"), across, down)
}

fn is_sky(color: TestColor) -> Bool { color.b > color.r + 15 }

fn is_red_rock(color: TestColor) -> Bool { color.r > color.g + 35 and color.r > 2 * color.b }

test "the page opens on a red cliff with a window in it, between the sky and the sand" {
  tab = open_world()
  look(tab)
  expect is_sky(color_at(tab, 250, 125)) and is_sky(color_at(tab, 10, 70))
  expect is_red_rock(color_at(tab, 60, 30)) and is_red_rock(color_at(tab, 128, 90))
  expect color_at(tab, 124, 24).b > 140

  floor = color_at(tab, 128, -8)
  expect floor.r > floor.g > floor.b
}

test "a browser with no GPU is told so" {
  tab = open_tab("/")
  expect tab.is_visible("This page needs WebGPU.")
}
