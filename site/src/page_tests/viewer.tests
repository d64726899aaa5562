// What the page's tests share: opening the page, working its controls, and reading what they show.
import test_tabs { BrowserTab, css, open_blank_tab, role, wait }
import ../block { Block }
import ../designs { Design }
import ../drawing_text

// Opening the page

const window_width = 640
const window_height = 400

// Drawing is slow without a real GPU, so it's only turned on to look.
pub fn open_page(browser: Str = "tab") -> BrowserTab {
  tab = open_blank_tab(browser)
  tab.add_gpu()
  tab.resize(window_width, window_height)
  tab.visit("/")
  tab.set_gpu_drawing(false)
  wait(50ms)
  tab
}

// The lines of load are hidden, so that they don't tint the rock.
pub fn open_world() -> BrowserTab {
  tab = open_page()
  tab.click("Load")
  tab
}

pub fn open_phone(across: Int, down: Int) -> BrowserTab {
  tab = open_blank_tab()
  tab.add_gpu()
  tab.add_touch_screen()
  tab.resize(across, down)
  tab.visit("/")
  tab.set_gpu_drawing(false)
  tab
}

// Turns the breeze off, and waits for the Plain block's sandstorm to clear.
pub fn open_plain_block() -> BrowserTab {
  tab = open_world()
  tab.click("Breeze")
  pick(tab, "Plain block")
  let_pass(tab, 1500ms)
  tab
}

pub fn reload(tab: BrowserTab) {
  tab.reload()
  tab.set_gpu_drawing(false)
  wait(50ms)
}

// Working it

// Where a point of the world is in the window, which is 264 cells wide and has the ground 35.2
// cells above its bottom edge.
pub fn in_window(x: F64, y: F64) -> (F64, F64) {
  scale = window_width / 264.0
  ((x + 4) * scale, window_height - (y + 35.2) * scale)
}

pub fn point_at(tab: BrowserTab, x: F64, y: F64) {
  (across, down) = in_window(x, y)
  tab.point_at(css("canvas"), across, down)
}

pub fn drag(tab: BrowserTab, from: (F64, F64), to: (F64, F64)) {
  point_at(tab, from.0, from.1)
  tab.pointer_down()
  point_at(tab, to.0, to.1)
  tab.pointer_up()
}

pub fn dab(tab: BrowserTab, x: F64, y: F64) {
  point_at(tab, x, y)
  tab.pointer_down()
  tab.pointer_up()
}

// Holds a tool on the middle of the block for three seconds, and doesn't let go.
pub fn hold(tab: BrowserTab, tool: Str) {
  tab.click(tool)
  point_at(tab, 128, 60)
  tab.pointer_down()
  let_pass(tab, 3s)
}

pub fn pick(tab: BrowserTab, block: Str) {
  tab.click("New block")
  tab.click(block)
}

// Makes a drawing of one dab on bare ground, and returns how many grains it has.
pub fn draw_mound(tab: BrowserTab, height: Int) -> ignorable Int {
  pick(tab, "Bare ground")
  dab(tab, 128, F64(height))
  wait(50ms)
  ledger(tab)[3]
}

// Frames are what cost the time, and the world keeps its pace at this rate.
pub fn let_pass(tab: BrowserTab, time: Duration) {
  tab.set_frame_rate(15)
  wait(time)
  tab.set_frame_rate(60)
}

pub fn go_to(tab: BrowserTab, second: Int) { tab.type("Timeline", "{second}") }

// Few frames lose a little time, so this goes by the age and not by the clock.
pub fn play_until(tab: BrowserTab, second: Int) {
  for _ in 0..1000 {
    if age(tab) >= second { return }
    let_pass(tab, 200ms)
  }

  panic("the block has stopped aging")
}

// Reading it

// The figures for standing, loose, departed and all grains.
pub fn ledger(tab: BrowserTab) -> List<Int> {
  tab.texts(css(".ledger dd"))
    .map(figure => figure.replace(",", "").to_int() else panic("not a number"))
}

// The numbers of the drawings that New block lists, which have to follow the ready-made blocks.
pub fn listed(tab: BrowserTab) -> List<Int> {
  tab.click("New block")
  labels = tab.texts(role(:menuitem))
  tab.press("escape")
  expect labels[..Design.all.size] == Design.all.map(design => Text(design.label))
  labels[Design.all.size..].map(label => {
    label.strip_prefix("Drawing ")?.to_int() else panic("not a drawing")
  })
}

pub fn stored_block(tab: BrowserTab, number: Int) -> Block {
  text = tab.stored(:unsent, "drawing/{number}") else panic("it isn't stored")
  drawing_text.read(number, text)?.block else panic("it's damaged")
}

// The block's age and the furthest that it has reached, as in "0:30 / 1:00".
pub fn ages(tab: BrowserTab) -> Text { tab.texts(css(".age"))[0] }

pub fn age(tab: BrowserTab) -> Int {
  (minutes, some(seconds)) = tab.texts(css(".age b"))[0].cut(':') else panic("not an age")
  (minutes.to_int() else panic("no minutes")) * 60 + (seconds.to_int() else panic("no seconds"))
}

pub fn is_replaying(tab: BrowserTab) -> Bool { tab.has_text(css(".hint"), "Replaying") }

pub fn is_breeze_on(tab: BrowserTab) -> Bool { tab.attribute("Breeze", "aria-pressed") == "true" }

pub const at_half_minute: List<Int> = [167_625, 48_192, 937, 216_754]
pub const at_one_minute: List<Int> = [127_998, 80_422, 8_334, 216_754]
