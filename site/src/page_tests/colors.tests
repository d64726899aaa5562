// What the page's tests share for looking at the picture.
import test_tabs { BrowserTab, TestColor, css, wait }
import ./viewer { in_window }

pub fn look(tab: BrowserTab) {
  tab.set_gpu_drawing(true)
  wait(40ms)
  tab.set_gpu_drawing(false)
}

pub fn color_at(tab: BrowserTab, x: F64, y: F64) -> TestColor {
  (across, down) = in_window(x, y)
  tab.color_at(css("canvas"), across, down)
}

pub fn is_sky(color: TestColor) -> Bool { color.b > color.r + 15 }

// Sky, cloud or far haze shows here. No rock has this much blue.
pub fn is_open(color: TestColor) -> Bool { color.b > 140 }

pub fn is_red_rock(color: TestColor) -> Bool { color.r > color.g + 35 and color.r > 2 * color.b }

// The median of a patch, since bright grains fall in front of some of its points.
pub fn redness_around(tab: BrowserTab, x: F64, y: F64) -> Int {
  reds = List.filled_by(15, k => color_at(tab, x + F64(k % 5 * 2 - 4), y + F64(k / 5 * 2 - 2)).r)
  reds.sorted()[7]
}

// Colors from all over the picture, but away from the ring of a tool that's on the block's middle.
pub fn picture(tab: BrowserTab) -> List<TestColor> {
  look(tab)
  places = [(10, 120), (60, 10), (70, 30), (110, 3), (124, 24), (150, 7), (185, 50), (240, 100)]
  places.flat_map(((x, y)) => List.filled_by(4, k => color_at(tab, F64(x + k), F64(y))))
}
