// What the picture shows, and what the page does without a GPU.
import test_tabs { BrowserTab, TestColor, css, open_tab, wait }
import ./colors { color_at, is_open, is_red_rock, is_sky, look, redness_around }
import ./viewer { drag, ledger, let_pass, open_world, pick, point_at }

with test_tabs

test "the page opens on a red cliff with a window in it, between the sky and the sand" {
  set_time_limit(20m)
  tab = open_world()
  look(tab)
  expect is_sky(color_at(tab, 250, 125)) and is_sky(color_at(tab, 10, 70))
  expect is_red_rock(color_at(tab, 60, 30)) and is_red_rock(color_at(tab, 128, 90))
  expect is_open(color_at(tab, 124, 24))

  floor = color_at(tab, 128, -8)
  expect floor.r > floor.g > floor.b
}

test "the sky turns from blue to a warm dusk, and then to a dark night" {
  set_time_limit(80m)
  tab = open_world()
  pick(tab, "Bare ground")
  let_pass(tab, 158s)
  look(tab)
  dusk = color_at(tab, 250, 45)
  expect dusk.r > dusk.b

  let_pass(tab, 30s)
  look(tab)
  (night, sand) = (color_at(tab, 250, 45), color_at(tab, 20, 3))
  expect night.r < night.b < 130 and 25 < sand.r < 110
}

// How many of the points along a level line are far redder than the sky.
fn specks_along(tab: BrowserTab, y: F64) -> Int {
  List.filled_by(40, k => k).count(k => {
    color = color_at(tab, 114 + F64(k) * 0.5, y)
    color.r > color.b + 25
  })
}

test "the breeze widens the window, and its sand falls through it into a heap" {
  set_time_limit(20m)
  tab = open_world()
  look(tab)
  expect is_red_rock(color_at(tab, 124, 46)) and specks_along(tab, 24) == 0

  let_pass(tab, 20s)
  look(tab)
  expect is_open(color_at(tab, 124, 46))
  expect specks_along(tab, 24) + specks_along(tab, 28) > 0

  // Without the heap, the first of these would be the rock's shadow, and the second a pale seam.
  expect color_at(tab, 150, 7).r > 180 and color_at(tab, 150, 3).b < 110
}

// How many of the points along a level line are far redder than the sand, whether that's in shadow
// or not.
fn boulders_along(tab: BrowserTab, y: F64) -> Int {
  List
    .filled_by(20, k => color_at(tab, 195 + F64(k) * 3, y))
    .count(color => color.r * 10 > color.g * 19)
}

test "a piece that's chiseled free falls, and lies in boulders on the sand" {
  set_time_limit(20m)
  tab = open_world()
  look(tab)
  expect boulders_along(tab, -1) == 0

  tab.click("Chisel")
  drag(tab, (128, 120), (128, 80))
  drag(tab, (128, 80), (235, 30))
  let_pass(tab, 7s)
  look(tab)
  expect is_sky(color_at(tab, 150, 88)) and is_red_rock(color_at(tab, 110, 88))
  expect boulders_along(tab, -1) > 2
}

test "rain falls from a dark cloud, and darkens the rock where it's aimed" {
  set_time_limit(20m)
  tab = open_world()
  look(tab)
  (clear, dry) = (color_at(tab, 185, 116), redness_around(tab, 185, 40))
  expect clear.b > 150

  tab.click("Rain")
  point_at(tab, 183, 45)
  tab.pointer_down()
  let_pass(tab, 3s)
  look(tab)
  expect color_at(tab, 185, 116).b < 140

  // The drops would be in the way, so this waits until they've run off.
  tab.pointer_up()
  let_pass(tab, 3s)
  look(tab)
  expect redness_around(tab, 185, 40) < dry - 15
}

test "lines of load light up a leg of the arch, and not the sky" {
  set_time_limit(20m)
  tab = open_world()
  across_leg = List.filled_by(12, k => 70 + F64(k) * 0.45)
  look(tab)
  (plain, sky) = (across_leg.map(x => color_at(tab, x, 30).g), color_at(tab, 10, 70))

  tab.click("Load")
  look(tab)
  gains = List.filled_by(12, k => color_at(tab, across_leg[k], 30).g - plain[k])
  expect gains.any(gain => gain > 20) and gains.any(gain => gain < 5)
  expect (color_at(tab, 10, 70).g - sky.g).abs() < 3
}

test "each kind of stone is drawn where the pointer goes, in its own color" {
  set_time_limit(20m)
  tab = open_world()
  for (tool, from, to) in [
    ("Stone", (20.0, 60.0), (20.0, 85.0)),
    ("Seam", (180.0, 55.0), (195.0, 55.0)),
    ("Crack", (60.0, 20.0), (60.0, 40.0)),
    ("Cap", (170.0, 35.0), (200.0, 35.0)),
    ("Erase", (128.0, 75.0), (128.0, 110.0)),
  ] {
    tab.click(tool)
    drag(tab, from, to)
    wait(50ms)
  }

  look(tab)
  expect tab.has_text(css(".hint"), "The weather waits")
  expect is_red_rock(color_at(tab, 20, 72))
  expect color_at(tab, 188, 55).g > 140 and color_at(tab, 188, 62).g < 140
  expect color_at(tab, 60, 30).r < 90 and color_at(tab, 66, 30).r > 120
  expect color_at(tab, 190, 35).r < color_at(tab, 190, 20).r - 20
  expect is_open(color_at(tab, 128, 80))
}

// The colors at points that are half a cell apart, along a line from (x, y).
fn colors_along(tab: BrowserTab, x: F64, y: F64, across: F64, up: F64) -> List<TestColor> {
  List.filled_by(20, k => color_at(tab, x + F64(k) * across / 2, y + F64(k) * up / 2))
}

// The sharpest step in red from one point to the next. The clear sky only changes gradually.
fn contrast(colors: [TestColor]) -> Int {
  List.filled_by(colors.size - 1, k => (colors[k + 1].r - colors[k].r).abs()).max() else 0
}

test "the tool's ring, its gusts and its raindrops show against the sky" {
  set_time_limit(20m)
  tab = open_world()
  tab.click("Breeze")
  look(tab)
  expect contrast(colors_along(tab, 236, 80, 1, 0)) < 8

  // The ring is 15 cells from the pointer, and the wisps blow out past it.
  point_at(tab, 225, 80)
  look(tab)
  expect contrast(colors_along(tab, 236, 80, 1, 0)) > 20
  expect contrast(colors_along(tab, 244, 76, 0, 1)) < 8
  tab.pointer_down()
  wait(1s)
  look(tab)
  expect contrast(colors_along(tab, 244, 76, 0, 1)) > 20

  tab.press("2")
  point_at(tab, 240, 30)
  let_pass(tab, 2s)
  look(tab)
  expect contrast(colors_along(tab, 236, 80, 1, 0)) > 40
}

test "a browser with no GPU is told so" {
  tab = open_tab("/")
  expect tab.is_visible("This page needs WebGPU.")
}

test "the world outlasts the loss of the GPU" {
  set_time_limit(20m)
  tab = open_world()
  let_pass(tab, 2s)
  before = ledger(tab)[0]
  tab.lose_gpu(missing_for: 3s)
  wait(2500ms)
  expect tab.is_visible("This page needs WebGPU.")

  wait(2s)
  look(tab)
  expect ledger(tab)[0] <= before and is_red_rock(color_at(tab, 60, 30))
}
