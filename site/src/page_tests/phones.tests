// The controls and the picture on a small screen, and working them by touch.
import page
import random
import shading { vec2 }
import test_tabs { BoundingBox, BrowserTab, css }
import ../designs { Design }
import ../framing { Layout }
import ../grid
import ../sketch { rectangle }
import ./colors { is_open, is_red_rock, look }
import ./viewer {
  ages, go_to, is_replaying, ledger, let_pass, open_page, open_phone, open_world, play_until,
  stored_block,
}

with test_tabs

const small_phones: List<(Int, Int)> = [
  (320, 550), (320, 640), (375, 553), (480, 320), (500, 400), (568, 320),
]

// Where the world's origin is in the window, and how many pixels there are to a cell.
data Placing { x: F64, y: F64, scale: F64 }

fn placing(tab: BrowserTab, heights: [Int]) -> Placing {
  window = tab.bounding_box(css("canvas"))
  camera = Layout {
    width: F32(window.width),
    height: F32(window.height),
    panels: tab.bounding_boxes(css("header > *")).map(box => {
      page.Rect { x: box.x, y: box.y, width: box.width, height: box.height }
    }),
    dock_top: F32(tab.bounding_box(css(".dock")).y),
    skyline: heights,
  }.camera()

  scale = window.width / F64(camera.size.x)
  Placing { x: -F64(camera.top_left.x) * scale, y: F64(camera.top_left.y) * scale, scale }
}

fn Placing.of(self, x: F64, y: F64) -> (F64, F64) { (@x + x * @scale, @y - y * @scale) }

// The height of the first Arch in each column.
fn skyline() -> List<Int> {
  grains = Design.arch.block(0).grains
  List.filled_by(256, x => {
    (rectangle(x, 0, 1, 126).find_last_where(at => grains[at] > 0) else -1) + 1
  })
}

// All six panels are whole and keep off each other, and so does each control.
fn expect_controls_to_fit(tab: BrowserTab, across: Int, down: Int) {
  panels = tab.bounding_boxes(css(".glass, .title, .hint"))
  expect panels.size == 6
  for boxes in [panels, tab.bounding_boxes(css("button, input, .age, .title, .hint"))] {
    for number, box in boxes {
      expect box.x >= 0 and box.x + box.width <= F64(across)
      expect box.y >= 0 and box.y + box.height <= F64(down)
      expect not boxes[..number].any(other => other.overlaps(box))
    }
  }
}

// The Arch and its ground are in the window, and no panel is over more than two cells of them.
fn expect_rock_in_sight(tab: BrowserTab, across: Int, down: Int, heights: [Int]) {
  (panels, place) = (tab.bounding_boxes(css(".glass, .title")), placing(tab, heights))
  for column, height in heights {
    (x, y) = place.of(F64(column), F64(max(height - 2, 3)))
    rock = BoundingBox { x, y, width: place.scale, height: place.y - 2 * place.scale - y }
    expect x >= 0 and x + rock.width <= F64(across) and y >= 0 and place.y <= F64(down)
    expect (across, down, panels.filter(panel => panel.overlaps(rock))) == (across, down, [])
  }
}

fn touch(tab: BrowserTab, at: (F64, F64)) {
  tab.finger_down(css("canvas"), at.0, at.1)
  tab.finger_up()
}

test "the controls fit on a large and a small phone either way up, and don't overlap" {
  set_time_limit(5m)
  tab = open_world()
  for (across, down) in [(390, 800), (700, 340), (320, 568), (568, 320)] {
    tab.resize(across, down)
    expect_controls_to_fit(tab, across, down)
  }
}

test "from the smallest phone up, the controls are whole and leave the ground and the Arch in sight" {
  set_time_limit(20m)
  (tab, heights) = (if each(true, false) { open_phone(390, 800) } else { open_page() }, skyline())

  // A drawing tool has the longest hint.
  for label in ["Pause", "Cap"] { tab.press_in(label, "enter") }

  // Half are drawn, and half are on either side of where the styles change.
  var dice = random.new(1)
  var sizes = List.filled_by(40, _ => (320 + dice.below(800), 320 + dice.below(500)))
  for across in [320, 480, 529, 530, 630, 631, 760, 761] {
    for down in [320, 400, 520, 521, 550] { sizes.push((across, down)) }
  }

  for (across, down) in sizes {
    if across < 480 and down < 550 { continue }
    tab.resize(across, down)
    expect_controls_to_fit(tab, across, down)
    expect_rock_in_sight(tab, across, down, heights)
  }
}

test "on a small phone, the Arch's top and feet and the heaps are in sight" {
  set_time_limit(20m)
  (tab, heights) = (open_phone(390, 800), skyline())
  for label in ["Load", "4×"] { tab.tap(label) }
  play_until(tab, 35)
  go_to(tab, 35)
  for (across, down) in small_phones {
    tab.resize(across, down)
    expect_controls_to_fit(tab, across, down)
    expect_rock_in_sight(tab, across, down, heights)

    // The sky is just above the top, and a pale heap is at the foot of a red leg.
    look(tab)
    [sky, top, leg, heap] = [(128.0, 106.0), (128.0, 95.0), (75.0, 16.0), (150.0, 2.0)].map(
      ((x, y)) => {
        at = placing(tab, heights).of(x, y)
        tab.color_at(css("canvas"), at.0, at.1)
      }
    ) else panic("a color is missing")
    expect is_open(sky) and not is_open(top) and is_red_rock(leg) and heap.r > 180
  }
}

test "on a small phone, a touch with the Chisel low on either leg cuts just where it lands" {
  set_time_limit(20m)
  (tab, heights) = (open_phone(390, 800), skyline())
  tab.tap("Pause")
  for at, (across, down) in small_phones {
    tab.resize(across, down)
    for label in ["New block", "Arch", "Chisel"] { tab.tap(label) }
    for x in [60.0, 190.0] { touch(tab, placing(tab, heights).of(x, 4)) }

    // A stroke keeps what's left standing as a drawing, where it can be read.
    tab.tap("Seam")
    touch(tab, placing(tab, heights).of(128, 80))
    (whole, left) = (Design.arch.block(u16(at + 1)), stored_block(tab, at + 1))
    for x in [60, 190] {
      gone = rectangle(x - 20, 0, 40, 40).filter(part => left.grains[part] < whole.grains[part])
      expect gone.size > 15
      expect gone.all(part => (grid.center(part) - vec2(F32(x), 4)).length() < 3.2)
    }
  }
}

test "Pause, the speeds and the timeline work by touch, and a drag on the timeline spares the rock" {
  set_time_limit(20m)
  (across, down, tool) = each((390, 800, "Chisel"), (700, 340, "Wind"))
  tab = open_phone(across, down)
  let_pass(tab, 7500ms)
  for label in ["Pause", tool, "¼×", "4×", "1×"] { tab.tap(label) }
  for _ in 0..6 { tab.tap("Back a second") }
  tab.tap("Forward a second")
  expect ages(tab) == "0:02 / 0:07"
  tab.tap("Play")
  expect is_replaying(tab)
  expect_controls_to_fit(tab, across, down)

  // The finger strays up across the rock, and ends past the slider's left end.
  slider = tab.bounding_box("Timeline")
  tab.finger_down("Timeline", slider.width * 0.8, slider.height / 2)
  tab.finger_move("Timeline", slider.width * 0.6, slider.height / 2)
  tab.finger_move("Timeline", slider.width * 0.5, -150)
  tab.finger_move("Timeline", -10, -150)
  tab.finger_up()
  expect ages(tab) == "0:00 / 0:07" and ledger(tab) == [216_754, 0, 0, 216_754]
  expect tab.is_visible("Play")
}

test "Sweep works by touch, and fits on a phone either way up" {
  set_time_limit(20m)
  (across, down) = each((390, 800), (700, 340))
  tab = open_phone(across, down)
  let_pass(tab, 10s)
  tab.tap("Pause")
  before = ledger(tab)
  tab.tap("Sweep")
  expect ledger(tab)[0] == before[0] and ledger(tab)[1] < before[1]
  expect_controls_to_fit(tab, across, down)
}
