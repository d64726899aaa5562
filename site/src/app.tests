import page
import random
import shading { vec2 }
import test_tabs { BoundingBox, BrowserTab, TestColor, css, open_blank_tab, open_tab, role, wait }
import ./block { Block }
import ./designs { Design }
import ./drawing_text
import ./framing { Layout }
import ./grid
import ./shelf { Drawing }
import ./sketch { cell, rectangle }
import ./tools { Tool }

with test_tabs

const window_width = 640
const window_height = 400

// Drawing is slow without a real GPU, so it's only turned on to look.
fn open_page(browser: Str = "tab") -> BrowserTab {
  tab = open_blank_tab(browser)
  tab.add_gpu()
  tab.resize(window_width, window_height)
  tab.visit("/")
  tab.set_gpu_drawing(false)
  wait(50ms)
  tab
}

// The lines of load are hidden, so that they don't tint the rock.
fn open_world() -> BrowserTab {
  tab = open_page()
  tab.click("Load")
  tab
}

fn look(tab: BrowserTab) {
  tab.set_gpu_drawing(true)
  wait(40ms)
  tab.set_gpu_drawing(false)
}

// Where a point of the world is in the window, which is 264 cells wide and has the ground 35.2
// cells above its bottom edge.
fn in_window(x: F64, y: F64) -> (F64, F64) {
  scale = window_width / 264.0
  ((x + 4) * scale, window_height - (y + 35.2) * scale)
}

fn color_at(tab: BrowserTab, x: F64, y: F64) -> TestColor {
  (across, down) = in_window(x, y)
  tab.color_at(css("canvas"), across, down)
}

fn is_sky(color: TestColor) -> Bool { color.b > color.r + 15 }

// Sky, cloud or far haze shows here. No rock has this much blue.
fn is_open(color: TestColor) -> Bool { color.b > 140 }

fn is_red_rock(color: TestColor) -> Bool { color.r > color.g + 35 and color.r > 2 * color.b }

test "the page opens on a red cliff with a window in it, between the sky and the sand" {
  set_time_limit(20m)
  tab = open_world()
  look(tab)
  expect is_sky(color_at(tab, 250, 125)) and is_sky(color_at(tab, 10, 70))
  expect is_red_rock(color_at(tab, 60, 30)) and is_red_rock(color_at(tab, 128, 90))
  expect is_open(color_at(tab, 124, 24))

  floor = color_at(tab, 128, -8)
  expect floor.r > floor.g > floor.b
}

// Frames are what cost the time, and the world keeps its pace at this rate.
fn let_pass(tab: BrowserTab, time: Duration) {
  tab.set_frame_rate(15)
  wait(time)
  tab.set_frame_rate(60)
}

// How many of the points along a level line are far redder than the sky.
fn specks_along(tab: BrowserTab, y: F64) -> Int {
  List.filled_by(40, k => k).count(k => {
    color = color_at(tab, 114 + F64(k) * 0.5, y)
    color.r > color.b + 25
  })
}

test "the breeze widens the window, and its sand falls through it into a heap" {
  set_time_limit(20m)
  tab = open_world()
  look(tab)
  expect is_red_rock(color_at(tab, 124, 46)) and specks_along(tab, 24) == 0

  let_pass(tab, 20s)
  look(tab)
  expect is_open(color_at(tab, 124, 46))
  expect specks_along(tab, 24) + specks_along(tab, 28) > 0

  // Without the heap, the first of these would be the rock's shadow, and the second a pale seam.
  expect color_at(tab, 150, 7).r > 180 and color_at(tab, 150, 3).b < 110
}

test "a browser with no GPU is told so" {
  tab = open_tab("/")
  expect tab.is_visible("This page needs WebGPU.")
}

fn point_at(tab: BrowserTab, x: F64, y: F64) {
  (across, down) = in_window(x, y)
  tab.point_at(css("canvas"), across, down)
}

fn drag(tab: BrowserTab, from: (F64, F64), to: (F64, F64)) {
  point_at(tab, from.0, from.1)
  tab.pointer_down()
  point_at(tab, to.0, to.1)
  tab.pointer_up()
}

test "a tool is chosen by its button or its key, and says what it does" {
  set_time_limit(2m)
  tab = open_world()
  expect tab.has_text(css(".hint"), "Drag to blow")
  tab.click("Chisel")
  expect tab.has_text(css(".hint"), "Cut a notch")
  expect tab.texts(css(".toolbar [aria-pressed=true]")) == ["Chisel"]
  tab.press("1")
  expect tab.texts(css(".toolbar [aria-pressed=true]")) == ["Wind"]
}

test "wind that's held on slack rock bores through it, and leaves the rest" {
  set_time_limit(20m)
  tab = open_world()
  point_at(tab, 124, 62)
  tab.pointer_down()
  let_pass(tab, 6s)
  tab.pointer_up()
  let_pass(tab, 2s)
  look(tab)
  expect is_open(color_at(tab, 126, 62))
  expect is_red_rock(color_at(tab, 80, 62)) and is_red_rock(color_at(tab, 126, 92))
}

test "a piece that's chiseled free falls, and lies in boulders on the sand" {
  set_time_limit(20m)
  tab = open_world()
  look(tab)
  expect boulders_along(tab, -1) == 0

  tab.click("Chisel")
  drag(tab, (128, 120), (128, 80))
  drag(tab, (128, 80), (235, 30))
  let_pass(tab, 7s)
  look(tab)
  expect is_sky(color_at(tab, 150, 88)) and is_red_rock(color_at(tab, 110, 88))
  expect boulders_along(tab, -1) > 2
}

// How many of the points along a level line are far redder than the sand, whether that's in shadow
// or not.
fn boulders_along(tab: BrowserTab, y: F64) -> Int {
  List
    .filled_by(20, k => color_at(tab, 195 + F64(k) * 3, y))
    .count(color => color.r * 10 > color.g * 19)
}

test "rain falls from a dark cloud, and darkens the rock where it's aimed" {
  set_time_limit(20m)
  tab = open_world()
  look(tab)
  (clear, dry) = (color_at(tab, 185, 116), redness_around(tab, 185, 40))
  expect clear.b > 150

  tab.click("Rain")
  point_at(tab, 183, 45)
  tab.pointer_down()
  let_pass(tab, 3s)
  look(tab)
  expect color_at(tab, 185, 116).b < 140

  // The drops would be in the way, so this waits until they've run off.
  tab.pointer_up()
  let_pass(tab, 3s)
  look(tab)
  expect redness_around(tab, 185, 40) < dry - 15
}

// The median of a patch, since bright grains fall in front of some of its points.
fn redness_around(tab: BrowserTab, x: F64, y: F64) -> Int {
  reds = List.filled_by(15, k => color_at(tab, x + F64(k % 5 * 2 - 4), y + F64(k / 5 * 2 - 2)).r)
  reds.sorted()[7]
}

test "lines of load light up a leg of the arch, and not the sky" {
  set_time_limit(20m)
  tab = open_world()
  across_leg = List.filled_by(12, k => 70 + F64(k) * 0.45)
  look(tab)
  (plain, sky) = (across_leg.map(x => color_at(tab, x, 30).g), color_at(tab, 10, 70))

  tab.click("Load")
  look(tab)
  gains = List.filled_by(12, k => color_at(tab, across_leg[k], 30).g - plain[k])
  expect gains.any(gain => gain > 20) and gains.any(gain => gain < 5)
  expect (color_at(tab, 10, 70).g - sky.g).abs() < 3
}

test "each kind of stone is drawn where the pointer goes, in its own color" {
  set_time_limit(20m)
  tab = open_world()
  for (tool, from, to) in [
    ("Stone", (20.0, 60.0), (20.0, 85.0)),
    ("Seam", (180.0, 55.0), (195.0, 55.0)),
    ("Crack", (60.0, 20.0), (60.0, 40.0)),
    ("Cap", (170.0, 35.0), (200.0, 35.0)),
    ("Erase", (128.0, 75.0), (128.0, 110.0)),
  ] {
    tab.click(tool)
    drag(tab, from, to)
    wait(50ms)
  }

  look(tab)
  expect tab.has_text(css(".hint"), "The weather waits")
  expect is_red_rock(color_at(tab, 20, 72))
  expect color_at(tab, 188, 55).g > 140 and color_at(tab, 188, 62).g < 140
  expect color_at(tab, 60, 30).r < 90 and color_at(tab, 66, 30).r > 120
  expect color_at(tab, 190, 35).r < color_at(tab, 190, 20).r - 20
  expect is_open(color_at(tab, 128, 80))
}

// The figures for standing, loose, departed and all grains.
fn ledger(tab: BrowserTab) -> List<Int> {
  tab.texts(css(".ledger dd"))
    .map(figure => figure.replace(",", "").to_int() else panic("not a number"))
}

test "the ledger moves grains from standing to loose to departed, and never loses one" {
  set_time_limit(20m)
  tab = open_world()
  expect tab.texts(css(".ledger dt")) == ["Standing", "Loose", "Departed", "All grains"]
  original = Design.arch.block(0).grains.sum()
  expect ledger(tab)[0] > original - 500

  point_at(tab, 215, 30)
  tab.pointer_down()
  let_pass(tab, 8s)
  [standing, loose, departed, all] = ledger(tab) else panic("a figure is missing")
  expect standing > loose > departed > 0
  expect standing + loose + departed == original and all == original
}

test "nothing wears away while the breeze is off" {
  set_time_limit(20m)
  tab = open_world()
  tab.click("Breeze")
  wait(200ms)
  before = ledger(tab)[0]
  let_pass(tab, 2s)
  expect ledger(tab)[0] == before

  tab.click("Breeze")
  let_pass(tab, 2s)
  expect ledger(tab)[0] < before
}

test "the world outlasts the loss of the GPU" {
  set_time_limit(20m)
  tab = open_world()
  let_pass(tab, 2s)
  before = ledger(tab)[0]
  tab.lose_gpu(missing_for: 3s)
  wait(2500ms)
  expect tab.is_visible("This page needs WebGPU.")

  wait(2s)
  look(tab)
  expect ledger(tab)[0] <= before and is_red_rock(color_at(tab, 60, 30))
}

test "a new block arrives in a sandstorm, and Again restores it" {
  set_time_limit(20m)
  tab = open_world()
  tab.click("New block")
  tab.click("Plain block")
  look(tab)
  expect not is_sky(color_at(tab, 10, 70))

  let_pass(tab, 2s)
  look(tab)
  expect is_sky(color_at(tab, 10, 70)) and is_red_rock(color_at(tab, 124, 24))
  expect ledger(tab)[3] == Design.plain.block(1).grains.sum() and ledger(tab)[1] > 0

  tab.click("Seam")
  tab.click("Again")
  wait(100ms)
  expect ledger(tab)[0] == ledger(tab)[3]
}

// Turns the breeze off, and waits for the Plain block's sandstorm to clear.
fn open_plain_block() -> BrowserTab {
  tab = open_world()
  for label in ["Breeze", "New block", "Plain block"] { tab.click(label) }
  let_pass(tab, 1500ms)
  tab
}

// Holds a tool on the middle of the block for three seconds, and doesn't let go.
fn hold(tab: BrowserTab, tool: Str) {
  tab.click(tool)
  point_at(tab, 128, 60)
  tab.pointer_down()
  let_pass(tab, 3s)
}

test "after rain, Again brings back a block that looks dry and stays whole" {
  set_time_limit(20m)
  tab = open_plain_block()
  look(tab)
  dry = redness_around(tab, 128, 55)
  hold(tab, "Rain")
  tab.pointer_up()
  let_pass(tab, 3s)

  tab.click("Again")
  look(tab)
  expect (redness_around(tab, 128, 55) - dry).abs() < 8

  let_pass(tab, 10s)
  all = Design.plain.block(1).grains.sum()
  expect ledger(tab) == [all, 0, 0, all]
}

test "a new block that's chosen straight after rain or wind stays whole" {
  set_time_limit(20m)
  tab = open_plain_block()
  hold(tab, each("Rain", "Wind"))
  tab.pointer_up()
  tab.click("New block")
  tab.click("Arch")
  let_pass(tab, 10s)
  all = Design.arch.block(2).grains.sum()
  expect ledger(tab) == [all, 0, 0, all]
}

test "the weather waits when the hint says that it does, and then goes on" {
  set_time_limit(20m)
  tab = open_plain_block()
  hold(tab, "Rain")
  tab.pointer_up()
  tab.click("Stone")
  expect tab.has_text(css(".hint"), "The weather waits")
  before = ledger(tab)[0]
  let_pass(tab, 10s)
  [standing, loose, departed, all] = ledger(tab) else panic("a figure is missing")
  expect standing == before and loose > 0
  expect standing + loose + departed == all and all == Design.plain.block(1).grains.sum()

  tab.click("Breeze")
  tab.click("Wind")
  let_pass(tab, 1s)
  expect ledger(tab)[0] < before
}

test "the controls fit on a phone either way up, and don't overlap" {
  set_time_limit(2m)
  tab = open_world()
  (across, down) = each((390, 800), (700, 340))
  tab.resize(across, down)
  panels = tab.bounding_boxes(css(".glass, .title, .hint"))
  expect panels.size == 6
  for number, panel in panels {
    expect panel.x >= 0 and panel.x + panel.width <= F64(across)
    expect not panels[..number].any(other => other.overlaps(panel))
  }
}

test "the sky turns from blue to a warm dusk, and then to a dark night" {
  set_time_limit(80m)
  tab = open_world()
  tab.click("New block")
  tab.click("Bare ground")
  let_pass(tab, 158s)
  look(tab)
  dusk = color_at(tab, 250, 45)
  expect dusk.r > dusk.b

  let_pass(tab, 30s)
  look(tab)
  (night, sand) = (color_at(tab, 250, 45), color_at(tab, 20, 3))
  expect night.r < night.b < 130 and 25 < sand.r < 110
}

// The colors at points that are half a cell apart, along a line from (x, y).
fn colors_along(tab: BrowserTab, x: F64, y: F64, across: F64, up: F64) -> List<TestColor> {
  List.filled_by(20, k => color_at(tab, x + F64(k) * across / 2, y + F64(k) * up / 2))
}

// The sharpest step in red from one point to the next. The clear sky only changes gradually.
fn contrast(colors: [TestColor]) -> Int {
  List.filled_by(colors.size - 1, k => (colors[k + 1].r - colors[k].r).abs()).max() else 0
}

test "the tool's ring, its gusts and its raindrops show against the sky" {
  set_time_limit(20m)
  tab = open_world()
  tab.click("Breeze")
  look(tab)
  expect contrast(colors_along(tab, 236, 80, 1, 0)) < 8

  // The ring is 15 cells from the pointer, and the wisps blow out past it.
  point_at(tab, 225, 80)
  look(tab)
  expect contrast(colors_along(tab, 236, 80, 1, 0)) > 20
  expect contrast(colors_along(tab, 244, 76, 0, 1)) < 8
  tab.pointer_down()
  wait(1s)
  look(tab)
  expect contrast(colors_along(tab, 244, 76, 0, 1)) > 20

  tab.press("2")
  point_at(tab, 240, 30)
  let_pass(tab, 2s)
  look(tab)
  expect contrast(colors_along(tab, 236, 80, 1, 0)) > 40
}

test "with only the keyboard, the viewer can aim the chisel and cut through a leg" {
  set_time_limit(20m)
  tab = open_page()
  tab.press("3")
  tab.press("tab")
  expect tab.is_focused(css("canvas")) and tab.has_text(css(".hint"), "arrow keys")
  tab.press_in("Breeze", "enter")
  tab.focus(css("canvas"))
  before = ledger(tab)[0]

  // The ring starts in the middle. It goes down into the window, and then across the left leg.
  for _ in 0..4 { tab.press("shift+down") }
  expect ledger(tab)[0] == before
  tab.key_down("space")
  for _ in 0..11 { tab.press("shift+left") }
  tab.key_up("space")
  let_pass(tab, 4s)
  look(tab)
  expect before - ledger(tab)[0] > 4000
  expect not is_red_rock(color_at(tab, 60, 24)) and is_red_rock(color_at(tab, 60, 32))
}

test "every tool works for as long as Space is held, and stops when the focus leaves" {
  set_time_limit(20m)
  tab = open_plain_block()
  tab.focus(css("canvas"))

  // Each of these changes what the last one left. Drawing shows in the ledger as a new block.
  order = [Tool.wind, :seam, :rain, :crack, :chisel, :stone, :erase, :cap]
  expect Tool.all.all(tool => order.has(tool))
  for tool in order {
    tab.press(tool.key)
    tab.press("shift+left")
    before = ledger(tab)
    tab.key_down("space")
    let_pass(tab, if tool == :wind or tool == :rain { 1500ms } else { 200ms })
    tab.key_up("space")
    after = ledger(tab)
    expect if tool.draws { after[3] != before[3] } else { after[0] < before[0] }
  }

  tab.press("3")
  tab.key_down("space")
  tab.press("tab")
  tab.key_up("space")
  tab.focus(css("canvas"))
  before = ledger(tab)[0]
  for _ in 0..3 { tab.press("shift+right") }
  expect ledger(tab)[0] == before
}

// A test's tab gives the page a frame after every step. These come only as time passes, and not at
// all while they're held.
shared type SlowFrames { last_ms: Int = 0, is_held: Bool = false }

SlowFrames is Frames {
  fn next(edit self) -> Frames.next {
    // From a fake, this means that there's nothing yet.
    if @is_held or Clock.now().ms() < @last_ms + 50 { return :timed_out }
    @last_ms = Clock.now().ms()
    :ok(F64(@last_ms))
  }
}

test "a stroke in the same frame as Again or New block doesn't land on the block that they start"
    with Frames = SlowFrames {} {
  set_time_limit(20m)
  tab = open_world()
  (tool, is_again) = (each("Chisel", "Wind", "Rain"), each(true, false))
  for label in ["Breeze", tool] { tab.click(label) }
  wait(300ms)

  Frames.is_held = true
  before = ledger(tab)
  drag(tab, (10, 50), (200, 50))
  tab.click(if is_again { "Again" } else { "New block" })
  if not is_again { tab.click("Arch") }
  expect ledger(tab) == before

  Frames.is_held = false
  wait(3s)
  all = Design.arch.block(if is_again { 0 } else { 1 }).grains.sum()
  expect ledger(tab) == [all, 0, 0, all]
}

fn pick(tab: BrowserTab, block: Str) {
  tab.click("New block")
  tab.click(block)
}

// The numbers of the drawings that New block lists, which have to follow the ready-made blocks.
fn listed(tab: BrowserTab) -> List<Int> {
  tab.click("New block")
  labels = tab.texts(role(:menuitem))
  tab.press("escape")
  expect labels[..Design.all.size] == Design.all.map(design => Text(design.label))
  labels[Design.all.size..].map(label => {
    label.strip_prefix("Drawing ")?.to_int() else panic("not a drawing")
  })
}

fn dab(tab: BrowserTab, x: F64, y: F64) {
  point_at(tab, x, y)
  tab.pointer_down()
  tab.pointer_up()
}

// Makes a drawing of one dab on bare ground, and returns how many grains it has.
fn draw_mound(tab: BrowserTab, height: Int) -> ignorable Int {
  pick(tab, "Bare ground")
  dab(tab, 128, F64(height))
  wait(50ms)
  ledger(tab)[3]
}

test "New block lists the drawings, and picking one leaves the tool as it was" {
  set_time_limit(20m)
  tab = open_world()
  tab.click("Breeze")
  expect listed(tab) == []
  (first, second) = (draw_mound(tab, 2), draw_mound(tab, 6))
  expect listed(tab) == [2, 1] and first < second

  tab.click("Rain")
  pick(tab, "Drawing 1")
  wait(100ms)
  expect ledger(tab) == [first, 0, 0, first] and listed(tab) == [2, 1]
  expect tab.texts(css(".toolbar [aria-pressed=true]")) == ["Rain"]
}

test "all ten drawings can be reached by keyboard, and on a phone either way up" {
  set_time_limit(20m)
  tab = open_world()
  grains = List.filled_by(10, height => draw_mound(tab, height))

  // The list opens on the Arch, and six ready-made blocks come before Drawing 10.
  tab.press_in("New block", "enter")
  for number in [0, 0, 0, 0, 0, 10, 9, 8, 7, 6, 5, 4, 3, 2, 1] {
    tab.press("down")
    expect number == 0 or tab.is_focused("Drawing {number}")
  }

  tab.press("enter")
  wait(100ms)
  expect ledger(tab)[3] == grains[0]

  for (across, down, number) in [(390, 800, 2), (700, 340, 1)] {
    tab.resize(across, down)
    tab.tap("New block")
    menu = tab.bounding_box(role(:menu))
    expect menu.x >= 0 and menu.x + menu.width <= F64(across)
    expect menu.y >= 0 and menu.y + menu.height <= F64(down)

    tab.scroll_by(role(:menu), 0, 1000)
    item = tab.bounding_box("Drawing {number}")
    expect item.y >= menu.y and item.y + item.height <= menu.y + menu.height
    tab.tap("Drawing {number}")
    wait(100ms)
    expect ledger(tab)[3] == grains[number - 1]
  }
}

test "typing a drawing's name in the list doesn't pick the tool that has its number" {
  set_time_limit(20m)
  tab = open_world()
  for height in 0..2 { draw_mound(tab, height) }
  tab.press_in("New block", "enter")
  for key in ["d", "r", "a", "w", "i", "n", "g", "space", "1"] { tab.press(key) }
  expect tab.is_focused("Drawing 1")
  tab.press("enter")
  expect tab.texts(css(".toolbar [aria-pressed=true]")) == ["Stone"]
}

fn reload(tab: BrowserTab) {
  tab.reload()
  tab.set_gpu_drawing(false)
  wait(50ms)
}

fn stored_block(tab: BrowserTab, number: Int) -> Block {
  text = tab.stored(:unsent, "drawing/{number}") else panic("it isn't stored")
  drawing_text.read(number, text)?.block else panic("it's damaged")
}

test "a drawing outlasts the weather, a reload and a dab on its remains" {
  set_time_limit(20m)
  tab = open_world()
  pick(tab, "Bare ground")
  for (tool, from, to) in [
    ("Stone", (100.0, 5.0), (100.0, 40.0)),
    ("Cap", (95.0, 48.0), (105.0, 48.0)),
    ("Seam", (85.0, 25.0), (95.0, 25.0)),
    ("Crack", (104.0, 5.0), (104.0, 15.0)),
    ("Stone", (180.0, 70.0), (180.0, 70.0)),
  ] {
    tab.click(tool)
    drag(tab, from, to)
  }

  wait(100ms)
  (drawn, as_drawn) = (stored_block(tab, 1), ledger(tab))
  expect [cell(100, 35), cell(100, 48), cell(92, 25), cell(104, 10)].map(at => drawn.stones[at])
    == [:sandstone, :caprock, :seam, :crack]
  expect drawn.grains[cell(180, 70)] == 16 and drawn.grains.sum() == as_drawn[3]

  tab.click("Wind")
  let_pass(tab, 30s)
  expect ledger(tab)[0] < as_drawn[0]
  reload(tab)
  expect ledger(tab)[3] == Design.arch.block(0).grains.sum() and listed(tab) == [1]
  expect tab.browser_messages() == [] and not tab.is_visible(css(".unkept"))

  // The only loose grains are those of the piece in midair.
  tab.click("Stone")
  pick(tab, "Drawing 1")
  let_pass(tab, 1500ms)
  look(tab)
  expect ledger(tab) == as_drawn and is_red_rock(color_at(tab, 180, 70))

  tab.click("Wind")
  let_pass(tab, 3s)
  tab.click("Seam")
  dab(tab, 100, 35)
  expect listed(tab) == [2, 1] and stored_block(tab, 1) == drawn

  second = stored_block(tab, 2)
  tab.click("Wind")
  let_pass(tab, 3s)
  for label in ["Stone", "Again"] { tab.click(label) }
  dab(tab, 40, 5)
  third = stored_block(tab, 2)
  expect listed(tab) == [2, 1] and third.grains[cell(40, 5)] == 16
  expect rectangle(60, 0, 190, 120).all(at => third.grains[at] == second.grains[at])

  tab.click("Wind")
  tab.click("Seam")
  dab(tab, 220, 60)
  expect listed(tab) == [2, 1] and stored_block(tab, 2) == third and stored_block(tab, 1) == drawn
}

test "ten drawings are kept, and the number of one that's erased isn't used again" {
  set_time_limit(20m)
  tab = open_world()
  for height in 0..10 { draw_mound(tab, height) }
  pick(tab, "Drawing 1")
  dab(tab, 60, 5)
  draw_mound(tab, -9)
  expect listed(tab) == [11, 1, 10, 9, 8, 7, 6, 5, 4, 3]
  reload(tab)
  expect listed(tab) == [11, 1, 10, 9, 8, 7, 6, 5, 4, 3]

  tab.click("Erase")
  pick(tab, "Drawing 11")
  drag(tab, (110, 1), (146, 1))
  expect listed(tab) == [1, 10, 9, 8, 7, 6, 5, 4, 3]
  if each(false, true) { reload(tab) }
  draw_mound(tab, 0)
  expect listed(tab) == [12, 1, 10, 9, 8, 7, 6, 5, 4, 3]
  expect tab.stored_keys(:unsent).count(key => key.starts_with("drawing/")) == 10
}

test "a damaged drawing is left out, and the other still opens" {
  set_time_limit(20m)
  tab = open_world()
  first = draw_mound(tab, 2)
  draw_mound(tab, 6)
  text = tab.stored(:unsent, "drawing/2") else panic("it isn't stored")
  tab.store(:unsent, "drawing/2", text[..text.size / 2], is_heard: false)
  reload(tab)
  wait(1s)
  expect listed(tab) == [1]

  pick(tab, "Drawing 1")
  wait(100ms)
  expect ledger(tab)[3] == first
  draw_mound(tab, 4)
  expect listed(tab) == [3, 1]
}

test "drawings that the browser refuses last until the page is closed, and the page says so" {
  set_time_limit(20m)
  tab = open_world()
  tab.set_storage_full(true)
  expect not tab.is_visible(css(".unkept"))
  grains = draw_mound(tab, 2)
  pick(tab, "Arch")
  expect tab.texts(css(".unkept")) == ["Not saved: drawings won't outlast this page."]

  pick(tab, "Drawing 1")
  wait(100ms)
  expect ledger(tab) == [grains, 0, 0, grains]

  // If there's room later, the next stroke saves them all.
  has_room = each(false, true)
  tab.set_storage_full(not has_room)
  draw_mound(tab, 4)
  expect listed(tab) == [2, 1] and tab.is_visible(css(".unkept")) != has_room
  reload(tab)
  expect listed(tab).size == (if has_room { 2 } else { 0 })
}

test "an eleventh drawing that the browser refuses doesn't cost a kept one" {
  set_time_limit(20m)
  tab = open_world()
  for height in 0..10 { draw_mound(tab, height) }
  tab.set_storage_full(true)
  draw_mound(tab, 10)
  expect listed(tab) == [11, 10, 9, 8, 7, 6, 5, 4, 3, 2]
  reload(tab)
  expect listed(tab) == [10, 9, 8, 7, 6, 5, 4, 3, 2, 1]
}

// Chromium gives a site this many characters, counting its keys. Unlike `set_storage_full`, a real
// quota lets a write through if it needs no more room.
const quota = 5 * 1024 * 1024

// This leaves room for no more than 1,000.
fn fill_storage(tab: BrowserTab) {
  used = tab.stored_keys(:unsent).sum(key => key.size + (tab.stored(:unsent, key)?.size else 0))
  tab.store(:local, "filler", "x".repeat(quota - used - 1000), is_heard: false)
}

fn erase_mound(tab: BrowserTab, x: F64, y: F64) {
  tab.click("Erase")
  for up in [-10.0, -5.0, 0.0, 5.0, 10.0] { drag(tab, (x - 14, y + up), (x + 14, y + up)) }
  expect ledger(tab)[3] == 0
}

test "erasing an eleventh drawing that didn't fit costs none of the ten" {
  set_time_limit(20m)
  tab = open_world()
  for height in 0..10 { draw_mound(tab, height) }
  ten = List.filled_by(10, place => 10 - place)
  drawn = ten.map(number => stored_block(tab, number))
  fill_storage(tab)
  draw_mound(tab, 40)
  expect tab.is_visible(css(".unkept"))

  erase_mound(tab, 128, 40)
  expect listed(tab) == ten and not tab.is_visible(css(".unkept"))
  reload(tab)
  expect listed(tab) == ten and ten.map(number => stored_block(tab, number)) == drawn
}

test "erasing a drawing makes room for one that didn't fit, and it stays erased" {
  set_time_limit(20m)
  tab = open_world()
  draw_mound(tab, 5)
  fill_storage(tab)
  pick(tab, "Bare ground")
  dab(tab, 60, 5)
  expect tab.is_visible(css(".unkept"))

  pick(tab, "Drawing 1")
  erase_mound(tab, 128, 5)
  pick(tab, "Drawing 2")
  tab.click("Stone")
  dab(tab, 60, 15)
  expect not tab.is_visible(css(".unkept"))
  reload(tab)
  expect listed(tab) == [2] and stored_block(tab, 2).grains.sum() == 5_882
}

test "a drawing that's erased stays so, though the browser takes no text at all" {
  set_time_limit(20m)
  tab = open_world()
  draw_mound(tab, 5)
  tab.set_storage_full(true)
  erase_mound(tab, 128, 5)
  reload(tab)
  expect listed(tab) == []
}

test "two tabs share the drawings, and neither overwrites the other's strokes" {
  set_time_limit(20m)
  (one, other) = (open_world(), open_world())
  draw_mound(one, 2)
  expect listed(other) == [1]
  draw_mound(other, 6)
  expect listed(one) == [2, 1]

  // Both have Drawing 1 open, and the second to draw on it gets a new one.
  pick(other, "Drawing 1")
  dab(one, 60, 5)
  dab(other, 200, 5)
  expect listed(one) == [3, 1, 2] and listed(other) == [3, 1, 2]
  places = [cell(60, 5), cell(128, 2), cell(200, 5)]
  expect places.map(at => stored_block(one, 1).grains[at]) == [16, 16, 0]
  expect places.map(at => stored_block(one, 3).grains[at]) == [0, 16, 16]
}

test "a drawing that this tab never heard of isn't overwritten, even by one that had to wait" {
  set_time_limit(20m)
  tab = open_world()
  had_to_wait = each(false, true)
  if had_to_wait {
    tab.set_storage_full(true)
    draw_mound(tab, 2)
    tab.set_storage_full(false)
  }

  theirs = Drawing { number: 1, changed: 1, block: Design.hoodoos.block(0) }
  tab.store(:unsent, "drawing/1", drawing_text.write(theirs), is_heard: false)
  draw_mound(tab, 4)
  expect listed(tab) == [2, 1] and stored_block(tab, 1) == theirs.block
  expect tab.is_visible(css(".unkept")) == had_to_wait
}

test "a stroke is kept if the page is closed, reloaded or hidden before its next frame"
    with Frames = SlowFrames {} {
  set_time_limit(20m)
  tab = open_world()
  pick(tab, "Bare ground")
  wait(300ms)

  Frames.is_held = true
  point_at(tab, 60, 5)
  tab.pointer_down()
  point_at(tab, 200, 5)
  if each(true, false) { tab.pointer_up() }
  expect tab.stored(:unsent, "drawing/1") is none
  each(tab.close(), tab.reload(), tab.hide())

  kept = stored_block(open_tab("/"), 1)
  expect rectangle(60, 5, 140, 1).all(at => kept.grains[at] == 16)
}

test "a stroke keeps its tool, though another is picked before the next frame"
    with Frames = SlowFrames {} {
  set_time_limit(20m)
  tab = open_world()
  (tool, next, begun) = each(("Stone", "Wind", 1), ("Chisel", "Stone", 0))
  tab.click(tool)
  wait(300ms)

  Frames.is_held = true
  drag(tab, (10, 50), (200, 50))
  tab.click(next)
  Frames.is_held = false
  wait(300ms)
  expect listed(tab).size == begun
}

// Colors from all over the picture, but away from the ring of a tool that's on the block's middle.
fn picture(tab: BrowserTab) -> List<TestColor> {
  look(tab)
  places = [(10, 120), (60, 10), (70, 30), (110, 3), (124, 24), (150, 7), (185, 50), (240, 100)]
  places.flat_map(((x, y)) => List.filled_by(4, k => color_at(tab, F64(x + k), F64(y))))
}

test "Pause stops the picture and the ledger, though Wind and Rain are held" {
  set_time_limit(20m)
  tab = open_page()
  let_pass(tab, 2s)
  tab.press("p")
  expect tab.is_visible("Play") and not tab.is_visible("Pause")
  (before, still) = (ledger(tab), picture(tab))
  for tool in ["Wind", "Rain"] {
    hold(tab, tool)
    tab.pointer_up()
    expect tab.has_text(css(".hint"), "{tool} does nothing until you press Play.")
    expect ledger(tab) == before and picture(tab) == still
  }

  tab.click("Play")
  let_pass(tab, 1s)
  expect ledger(tab)[0] < before[0] and picture(tab) != still
}

test "wind or rain that's used while it's paused does nothing, though Play comes before a frame"
    with Frames = SlowFrames {} {
  set_time_limit(20m)
  tab = open_world()
  for label in ["Breeze", "Again", each("Wind", "Rain")] { tab.click(label) }
  wait(300ms)

  Frames.is_held = true
  tab.click("Pause")
  drag(tab, (100, 50), (150, 50))
  tab.click("Play")
  Frames.is_held = false
  wait(2s)
  expect ledger(tab) == [216_754, 0, 0, 216_754]
}

// How much the lines of load light up a level line across the Arch's right leg.
fn glow_of_leg(tab: BrowserTab) -> Int {
  look(tab)
  List.filled_by(60, k => color_at(tab, 165 + F64(k) * 0.45, 30).g).sum()
}

test "a cut shows in the ledger and the lines of load while it's paused, and falls at Play" {
  set_time_limit(20m)
  tab = open_page()
  for label in ["Pause", "Again", "Chisel"] { tab.click(label) }
  before = glow_of_leg(tab)
  drag(tab, (0, 20), (128, 20))
  cut = ledger(tab)
  expect cut[0] < 216_754 - 3000 and glow_of_leg(tab) > before + 100

  drag(tab, (128, 120), (128, 10))
  loose = ledger(tab)
  let_pass(tab, 2s)
  look(tab)
  expect loose[0] < cut[0] - 50_000 and ledger(tab) == loose and is_red_rock(color_at(tab, 110, 96))

  tab.click("Play")
  let_pass(tab, 3s)
  look(tab)
  expect is_open(color_at(tab, 110, 96))
}

test "a block that's picked while it's paused is in plain sight, and the pause and speed stay" {
  set_time_limit(20m)
  tab = open_world()
  for label in ["4×", "Pause"] { tab.click(label) }
  pick(tab, "Hoodoos")
  look(tab)
  all = Design.hoodoos.block(1).grains.sum()
  expect is_sky(color_at(tab, 10, 70)) and is_red_rock(color_at(tab, 128, 36))

  tab.click("Again")
  wait(1s)
  expect ledger(tab) == [all, 0, 0, all] and tab.is_visible("Play")
  expect tab.texts(css(".time [aria-pressed=true]")) == ["4×"]
}

test "typing P for the Plain block doesn't pause, and holding P only pauses once" {
  set_time_limit(20m)
  tab = open_world()
  tab.press_in("New block", "enter")
  tab.press("p")
  expect tab.is_focused("Plain block")
  tab.press("escape")
  expect tab.is_visible("Pause")

  tab.key_down("p")
  tab.key_repeat("p")
  tab.key_up("p")
  expect tab.is_visible("Play")
}

test "a held Wind or Rain does as much for each second of age at any speed" {
  set_time_limit(20m)
  (tool, tab) = (each("Wind", "Rain"), open_plain_block())
  tab.click(tool)
  losses = [("1×", 4s), ("4×", 1s), ("¼×", 16s)].map(((speed, time)) => {
    for label in [speed, "Again"] { tab.click(label) }
    point_at(tab, 128, 60)
    tab.pointer_down()
    let_pass(tab, time)
    tab.pointer_up()
    ledger(tab)[3] - ledger(tab)[0]
  })

  expect losses[0] > 1000 and losses.all(loss => (loss - losses[0]).abs() < losses[0] / 10)
}

// The block's age and the furthest that it has reached, as in "0:30 / 1:00".
fn ages(tab: BrowserTab) -> Text { tab.texts(css(".age"))[0] }

fn age(tab: BrowserTab) -> Int {
  (minutes, some(seconds)) = tab.texts(css(".age b"))[0].cut(':') else panic("not an age")
  (minutes.to_int() else panic("no minutes")) * 60 + (seconds.to_int() else panic("no seconds"))
}

fn go_to(tab: BrowserTab, second: Int) { tab.type("Timeline", "{second}") }

// Few frames lose a little time, so this goes by the age and not by the clock.
fn play_until(tab: BrowserTab, second: Int) {
  for _ in 0..1000 {
    if age(tab) >= second { return }
    let_pass(tab, 200ms)
  }

  panic("the block has stopped aging")
}

fn is_replaying(tab: BrowserTab) -> Bool { tab.has_text(css(".hint"), "Replaying") }

const at_half_minute: List<Int> = [167_625, 48_192, 937, 216_754]
const at_one_minute: List<Int> = [127_998, 80_422, 8_334, 216_754]

test "the timeline goes back through the first minute, and a cut there is replayed or taken back" {
  set_time_limit(20m)
  tab = open_world()
  let_pass(tab, 61s)
  play_until(tab, 61)
  expect ages(tab) == "1:01 / 1:01" and tab.is_visible("Pause")
  go_to(tab, 60)
  expect ledger(tab) == at_one_minute and ages(tab) == "1:00 / 1:01" and tab.is_visible("Play")
  tab.press_in("Timeline", "home")
  expect ledger(tab) == [216_754, 0, 0, 216_754] and ages(tab) == "0:00 / 1:01"
  go_to(tab, 30)
  expect ledger(tab) == at_half_minute and not is_replaying(tab)

  tab.click("Chisel")
  drag(tab, (0, 20), (128, 20))
  wait(500ms)
  expect ledger(tab) == [163_087, 52_730, 937, 216_754] and ages(tab) == "0:30 / 0:30"
  tab.click("Play")
  let_pass(tab, 3500ms)
  go_to(tab, 32)
  fallen = ledger(tab)
  expect fallen[0] < 100_000

  go_to(tab, 30)
  expect ledger(tab) == at_half_minute
  for label in ["¼×", "Play"] { tab.click(label) }
  let_pass(tab, 9s)
  expect is_replaying(tab) and ages(tab) == "0:32 / 0:33" and ledger(tab)[0] < 100_000
  go_to(tab, 31)
  tab.press_in("Timeline", "right")
  expect ledger(tab) == fallen

  go_to(tab, 30)
  drag(tab, (128, 110), (128, 95))
  expect ledger(tab) == [167_234, 48_583, 937, 216_754]
  for label in ["1×", "Play"] { tab.click(label) }
  let_pass(tab, 2500ms)
  expect ages(tab) == "0:32 / 0:32" and ledger(tab)[0] > 160_000 and not is_replaying(tab)
}

test "the first minute is the same at any speed, and with weather that was used in a pause" {
  set_time_limit(20m)
  tab = open_world()
  tab.click("¼×")
  let_pass(tab, 10s)
  expect age(tab) == 2
  tab.click("4×")
  let_pass(tab, 7s)
  tab.click("Pause")
  for tool in ["Wind", "Rain"] {
    hold(tab, tool)
    tab.pointer_up()
  }

  expect age(tab) == 30
  tab.click("Play")
  let_pass(tab, 10s)
  expect 70 <= age(tab) <= 71
  go_to(tab, 30)
  expect ledger(tab) == at_half_minute
  go_to(tab, 60)
  expect ledger(tab) == at_one_minute
}

fn is_breeze_on(tab: BrowserTab) -> Bool { tab.attribute("Breeze", "aria-pressed") == "true" }

test "the viewer's rain and the Breeze switch come back, and only acting throws the rest away" {
  set_time_limit(20m)
  tab = open_world()
  look(tab)
  dry = redness_around(tab, 185, 40)
  tab.click("Rain")
  point_at(tab, 183, 45)
  tab.pointer_down()
  let_pass(tab, 3s)
  tab.pointer_up()
  let_pass(tab, 1500ms)
  tab.click("Breeze")
  let_pass(tab, 4s)
  tab.click("Pause")
  (last, as_left) = (ledger(tab), picture(tab))

  go_to(tab, 2)
  look(tab)
  expect is_breeze_on(tab) and color_at(tab, 185, 116).b < 140
  expect redness_around(tab, 185, 40) < dry - 15
  tab.press_in("Timeline", "end")
  expect not is_breeze_on(tab) and ledger(tab) == last and picture(tab) == as_left

  go_to(tab, 2)
  tab.click("Chisel")
  dab(tab, 10, 70)
  for label in ["Load", "Stone", "4×", "Play"] { tab.click(label) }
  expect is_replaying(tab) and is_breeze_on(tab) and not tab.has_text(css(".hint"), "weather waits")
  let_pass(tab, 1s)
  expect ages(tab) == "0:06 / 0:08" and not is_breeze_on(tab)
  let_pass(tab, 1s)
  expect age(tab) == 10 and not is_replaying(tab) and ledger(tab)[0] == last[0]

  go_to(tab, 2)
  if each(true, false) {
    tab.click("Breeze")
  } else {
    for label in ["1×", "Wind", "Play"] { tab.click(label) }
    dab(tab, 10, 70)
  }

  expect ages(tab) == "0:02 / 0:02" and not is_replaying(tab)
}

test "a drawing is fresh and in plain sight at 0:00, and a stroke at a later age begins another" {
  set_time_limit(20m)
  tab = open_world()
  pick(tab, "Bare ground")
  drag(tab, (100, 5), (100, 40))
  dab(tab, 180, 70)
  wait(100ms)
  as_drawn = ledger(tab)
  for label in ["4×", "Wind"] { tab.click(label) }
  let_pass(tab, 5s)
  expect age(tab) == 20

  go_to(tab, 0)
  look(tab)
  expect ledger(tab) == as_drawn and is_red_rock(color_at(tab, 180, 70))
  expect is_sky(color_at(tab, 10, 70))
  tab.click("Stone")
  dab(tab, 40, 5)
  first = stored_block(tab, 1)
  expect listed(tab) == [1] and first.grains[cell(40, 5)] == 16
  tab.click("Play")
  let_pass(tab, 1s)
  expect ages(tab) == "0:00 / 0:00"

  tab.click("Wind")
  let_pass(tab, 5s)
  go_to(tab, 10)
  tab.click("Seam")
  dab(tab, 100, 20)
  expect listed(tab) == [2, 1] and stored_block(tab, 1) == first and ages(tab) == "0:00 / 0:00"
}

test "moves between two frames are taken in order, and each arrow goes on from the last"
    with Frames = SlowFrames {} {
  set_time_limit(20m)
  tab = open_world()
  for label in ["Breeze", "Again", "Chisel"] { tab.click(label) }
  play_until(tab, 5)

  Frames.is_held = true
  drag(tab, (128, 110), (128, 95))
  for _ in 0..3 { tab.press_in("Timeline", "left") }
  is_cut_after = each(true, false)
  if is_cut_after { drag(tab, (0, 20), (128, 20)) }
  Frames.is_held = false
  wait(200ms)
  expect ages(tab) == (if is_cut_after { "0:02 / 0:02" } else { "0:02 / 0:05" })
  expect (ledger(tab)[0] < 216_754) == is_cut_after
}

test "with only the keyboard, the viewer can pause, pick each speed, go back and play" {
  set_time_limit(20m)
  tab = open_world()
  let_pass(tab, 7500ms)
  tab.press("tab")
  expect tab.is_focused("Pause")
  tab.press("space")
  for speed in ["¼×", "1×", "4×"] {
    for key in ["tab", "enter"] { tab.press(key) }
    expect tab.texts(css(".time [aria-pressed=true]")) == [speed]
  }

  for _ in 0..2 { tab.press("tab") }
  expect tab.is_focused("Timeline") and ages(tab) == "0:07 / 0:07"
  expect tab.value("Timeline") == tab.attribute("Timeline", "max")
  for _ in 0..5 { tab.press("left") }
  expect tab.attribute("Timeline", "aria-valuetext") == "0:02 of 0:07"
  tab.press("p")
  expect is_replaying(tab)
}

fn open_phone(across: Int, down: Int) -> BrowserTab {
  tab = open_blank_tab()
  tab.add_gpu()
  tab.add_touch_screen()
  tab.resize(across, down)
  tab.visit("/")
  tab.set_gpu_drawing(false)
  tab
}

fn expect_controls_to_fit(tab: BrowserTab, across: Int, down: Int) {
  controls = tab.bounding_boxes(css("button, input, .age, .title, .hint"))
  for number, box in controls {
    expect box.x >= 0 and box.x + box.width <= F64(across) and box.y + box.height <= F64(down)
    expect not controls[..number].any(other => other.overlaps(box))
  }
}

test "the same can be done by touch on a phone, where a drag on the timeline spares the rock" {
  set_time_limit(20m)
  (across, down, tool) = each((390, 800, "Chisel"), (700, 340, "Wind"))
  tab = open_phone(across, down)
  let_pass(tab, 7500ms)
  for label in ["Pause", tool, "¼×", "4×", "1×"] { tab.tap(label) }
  for _ in 0..6 { tab.tap("Back a second") }
  tab.tap("Forward a second")
  expect ages(tab) == "0:02 / 0:07"
  tab.tap("Play")
  expect is_replaying(tab)
  expect_controls_to_fit(tab, across, down)

  // The finger strays up across the rock, and ends past the slider's left end.
  slider = tab.bounding_box("Timeline")
  tab.finger_down("Timeline", slider.width * 0.8, slider.height / 2)
  tab.finger_move("Timeline", slider.width * 0.6, slider.height / 2)
  tab.finger_move("Timeline", slider.width * 0.5, -150)
  tab.finger_move("Timeline", -10, -150)
  tab.finger_up()
  expect ages(tab) == "0:00 / 0:07" and ledger(tab) == [216_754, 0, 0, 216_754]
  expect tab.is_visible("Play")
}

// The tool, the speed and the switches that are on.
fn settings(tab: BrowserTab) -> List<Text> { tab.texts(css("[aria-pressed=true]")) }

fn open_at_one_minute() -> BrowserTab {
  tab = open_world()
  tab.click("4×")
  let_pass(tab, 15s)
  play_until(tab, 60)
  go_to(tab, 60)
  tab
}

test "Sweep bares the ground and the Arch's feet while it's paused, and new heaps then gather" {
  set_time_limit(20m)
  tab = open_at_one_minute()
  expect ledger(tab) == at_one_minute

  // Sand is paler than the feet, and brighter than the shadow that lies behind the highest heap.
  look(tab)
  feet = [85.0, 185.0]
  expect feet.all(x => color_at(tab, x, 3).g > 130) and color_at(tab, 150, 9).r > 180

  tab.click("Sweep")
  swept = picture(tab)
  expect feet.all(x => color_at(tab, x, 3).g < 90) and color_at(tab, 150, 9).r < 130
  expect ledger(tab) == [127_998, 3_750, 85_006, 216_754]
  expect ages(tab) == "1:00 / 1:00" and tab.is_visible("Play")
  expect settings(tab) == ["Breeze", "4×", "Wind"]

  tab.click("Sweep")
  expect ledger(tab) == [127_998, 3_750, 85_006, 216_754] and picture(tab) == swept

  tab.click("Play")
  play_until(tab, 70)
  go_to(tab, 70)
  expect ledger(tab) == [118_508, 12_921, 85_325, 216_754]
  go_to(tab, 60)
  expect ledger(tab) == at_one_minute
}

test "S sweeps while it plays, and leaves the tool, the breeze and the drawings as they were" {
  set_time_limit(20m)
  tab = open_at_one_minute()
  for label in ["Breeze", "Play"] { tab.click(label) }
  play_until(tab, 90)
  expect ledger(tab) == [127_990, 80_426, 8_338, 216_754]

  tab.click("Stone")
  tab.press("s")
  expect ledger(tab) == [127_990, 0, 88_764, 216_754] and age(tab) >= 90
  expect settings(tab) == ["4×", "Stone"] and tab.is_visible("Pause") and listed(tab) == []
  tab.click("Again")
  expect ledger(tab) == [216_754, 0, 0, 216_754]
}

test "a sweep with no sand to take leaves a drawing fresh, and its piece in midair" {
  set_time_limit(20m)
  tab = open_world()
  for label in ["Pause", "New block", "Bare ground"] { tab.click(label) }
  drag(tab, (70, 5), (70, 40))
  dab(tab, 185, 50)
  (before, drawn) = (ledger(tab), picture(tab))
  tab.click("Sweep")
  expect before[1] > 0 and ledger(tab) == before and picture(tab) == drawn

  tab.click("Play")
  tab.press("s")
  let_pass(tab, 1s)
  expect ledger(tab) == before
  dab(tab, 140, 5)
  expect listed(tab) == [1] and stored_block(tab, 1).grains[cell(140, 5)] == 16
}

test "typing S in the New block list doesn't sweep, but Enter on Sweep does" {
  set_time_limit(20m)
  tab = open_world()
  let_pass(tab, 10s)
  tab.press("p")
  before = ledger(tab)
  if each(true, false) { tab.press_in("New block", "enter") } else { tab.click("New block") }
  tab.press("s")
  expect tab.is_visible(role(:menu)) and ledger(tab) == before

  for key in ["escape", "tab", "tab"] { tab.press(key) }
  expect tab.is_focused("Sweep") and ledger(tab) == before
  expect tab.attribute("Sweep", "data-tip") == "Clear the heaps of sand away"
  tab.press("enter")
  expect ledger(tab)[0] == before[0] and ledger(tab)[1] < before[1]
}

test "holding S sweeps once" {
  set_time_limit(20m)
  tab = open_world()
  let_pass(tab, 5s)
  before = ledger(tab)[2]
  tab.key_down("s")
  expect ledger(tab)[2] > before + 1000

  let_pass(tab, 3s)
  tab.click("Pause")
  heaped = ledger(tab)
  tab.key_repeat("s")
  tab.key_up("s")
  expect ledger(tab) == heaped
  tab.press("s")
  expect ledger(tab)[2] > heaped[2] + 1000
}

test "Sweep works by touch, and fits on a phone either way up" {
  set_time_limit(20m)
  (across, down) = each((390, 800), (700, 340))
  tab = open_phone(across, down)
  let_pass(tab, 10s)
  tab.tap("Pause")
  before = ledger(tab)
  tab.tap("Sweep")
  expect ledger(tab)[0] == before[0] and ledger(tab)[1] < before[1]
  expect_controls_to_fit(tab, across, down)
}

test "the buttons beside Sweep still fit on the smallest phone" {
  set_time_limit(2m)
  tab = open_world()
  (across, down) = each((320, 568), (568, 320))
  tab.resize(across, down)
  panel = tab.bounding_box(css("header .glass"))
  expect panel.x + panel.width <= F64(across)
    and not panel.overlaps(tab.bounding_box(css(".title")))
}

const small_phones: List<(Int, Int)> = [
  (320, 550), (320, 640), (375, 553), (480, 320), (500, 400), (568, 320),
]

// Where the world's origin is in the window, and how many pixels there are to a cell.
data Placing { x: F64, y: F64, scale: F64 }

fn placing(tab: BrowserTab, heights: [Int]) -> Placing {
  window = tab.bounding_box(css("canvas"))
  camera = Layout {
    width: F32(window.width),
    height: F32(window.height),
    panels: tab.bounding_boxes(css("header > *")).map(box => {
      page.Rect { x: box.x, y: box.y, width: box.width, height: box.height }
    }),
    dock_top: F32(tab.bounding_box(css(".dock")).y),
    skyline: heights,
  }.camera()

  scale = window.width / F64(camera.size.x)
  Placing { x: -F64(camera.top_left.x) * scale, y: F64(camera.top_left.y) * scale, scale }
}

fn Placing.of(self, x: F64, y: F64) -> (F64, F64) { (@x + x * @scale, @y - y * @scale) }

// The height of the first Arch in each column.
fn skyline() -> List<Int> {
  grains = Design.arch.block(0).grains
  List.filled_by(256, x => {
    (rectangle(x, 0, 1, 126).find_last_where(at => grains[at] > 0) else -1) + 1
  })
}

// No control is off the screen, or on another, or over more than two cells of the Arch or its
// ground.
fn expect_clear_view(tab: BrowserTab, across: Int, down: Int, heights: [Int]) {
  expect_controls_to_fit(tab, across, down)
  (panels, place) = (tab.bounding_boxes(css(".glass, .title")), placing(tab, heights))
  expect panels.all(box => box.x >= 0 and box.x + box.width <= F64(across) and box.y >= 0)
  for column, height in heights {
    (x, y) = place.of(F64(column), F64(max(height - 2, 3)))
    rock = BoundingBox { x, y, width: place.scale, height: place.y - 2 * place.scale - y }
    expect x >= 0 and x + rock.width <= F64(across) and y >= 0 and place.y <= F64(down)
    expect (across, down, panels.filter(panel => panel.overlaps(rock))) == (across, down, [])
  }
}

fn touch(tab: BrowserTab, at: (F64, F64)) {
  tab.finger_down(css("canvas"), at.0, at.1)
  tab.finger_up()
}

test "on a small phone, the Arch's top and feet and the heaps are in sight" {
  set_time_limit(20m)
  (tab, heights) = (open_phone(390, 800), skyline())
  for label in ["Load", "4×"] { tab.tap(label) }
  play_until(tab, 35)
  go_to(tab, 35)
  for (across, down) in small_phones {
    tab.resize(across, down)
    expect_clear_view(tab, across, down, heights)

    // The sky is just above the top, and a pale heap is at the foot of a red leg.
    look(tab)
    [sky, top, leg, heap] = [(128.0, 106.0), (128.0, 95.0), (75.0, 16.0), (150.0, 2.0)].map(
      ((x, y)) => {
        at = placing(tab, heights).of(x, y)
        tab.color_at(css("canvas"), at.0, at.1)
      }
    ) else panic("a color is missing")
    expect is_open(sky) and not is_open(top) and is_red_rock(leg) and heap.r > 180
  }
}

test "on a small phone, a touch with the Chisel low on either leg cuts just where it lands" {
  set_time_limit(20m)
  (tab, heights) = (open_phone(390, 800), skyline())
  tab.tap("Pause")
  for at, (across, down) in small_phones {
    tab.resize(across, down)
    for label in ["New block", "Arch", "Chisel"] { tab.tap(label) }
    for x in [60.0, 190.0] { touch(tab, placing(tab, heights).of(x, 4)) }

    // A stroke keeps what's left standing as a drawing, where it can be read.
    tab.tap("Seam")
    touch(tab, placing(tab, heights).of(128, 80))
    (whole, left) = (Design.arch.block(u16(at + 1)), stored_block(tab, at + 1))
    for x in [60, 190] {
      gone = rectangle(x - 20, 0, 40, 40).filter(part => left.grains[part] < whole.grains[part])
      expect gone.size > 15
      expect gone.all(part => (grid.center(part) - vec2(F32(x), 4)).length() < 3.2)
    }
  }
}

test "from the smallest phone up, the controls are whole and leave the ground and the Arch in sight" {
  set_time_limit(20m)
  (tab, heights) = (if each(true, false) { open_phone(390, 800) } else { open_page() }, skyline())

  // A drawing tool has the longest hint.
  for label in ["Pause", "Cap"] { tab.press_in(label, "enter") }

  // Half are drawn, and half are on either side of where the styles change.
  var dice = random.new(1)
  var sizes = List.filled_by(40, _ => (320 + dice.below(800), 320 + dice.below(500)))
  for across in [320, 480, 529, 530, 630, 631, 760, 761] {
    for down in [320, 400, 520, 521, 550] { sizes.push((across, down)) }
  }

  for (across, down) in sizes {
    if across < 480 and down < 550 { continue }
    tab.resize(across, down)
    expect_clear_view(tab, across, down, heights)
  }
}

test "a sweep and a move of the timeline between two frames are taken in order"
    with Frames = SlowFrames {} {
  set_time_limit(20m)
  tab = open_world()
  play_until(tab, 6)

  Frames.is_held = true
  is_swept_after = each(true, false)
  if not is_swept_after { tab.click("Sweep") }
  go_to(tab, 4)
  if is_swept_after { tab.click("Sweep") }
  Frames.is_held = false
  wait(200ms)
  expect ages(tab) == (if is_swept_after { "0:04 / 0:04" } else { "0:04 / 0:06" })
  expect (ledger(tab)[2] > 1000) == is_swept_after
}

test "a stroke just after picking a drawing lands on that one, and spares the one that was left"
    with Frames = SlowFrames {} {
  set_time_limit(20m)
  tab = open_world()
  for (bottom, top) in [(20.0, 20.0), (0.0, 60.0)] {
    pick(tab, "Bare ground")
    wait(200ms)
    drag(tab, (128, bottom), (128, top))
    wait(200ms)
  }

  tab.click("Erase")
  expect [1, 2].map(number => stored_block(tab, number).grains.sum()) == [3_928, 18_644]

  Frames.is_held = true
  pick(tab, "Drawing 1")
  dab(tab, 128, 20)
  Frames.is_held = false
  wait(200ms)
  expect ledger(tab)[3] == 2_060
  reload(tab)
  expect [1, 2].map(number => stored_block(tab, number).grains.sum()) == [2_060, 18_644]
}

test "a dab just after Again lands on the whole block" with Frames = SlowFrames {} {
  set_time_limit(20m)
  tab = open_world()
  play_until(tab, 3)
  for label in ["Pause", "Stone"] { tab.click(label) }

  Frames.is_held = true
  tab.click("Again")
  dab(tab, 10, 40)
  Frames.is_held = false
  wait(200ms)
  expect ledger(tab) == [216_754, 3_872, 0, 220_626] and listed(tab) == [1]
}

test "Again or a dab just after New block goes to the block that was picked"
    with Frames = SlowFrames {} {
  set_time_limit(20m)
  tab = open_world()
  tab.click("Pause")

  Frames.is_held = true
  pick(tab, "Hoodoos")
  tab.click("Again")
  Frames.is_held = false
  wait(200ms)
  expect ledger(tab) == [257_079, 0, 0, 257_079]

  Frames.is_held = true
  pick(tab, "Bare ground")
  dab(tab, 128, 5)
  Frames.is_held = false
  wait(200ms)
  expect ledger(tab) == [3_270, 0, 0, 3_270] and stored_block(tab, 1).grains.sum() == 3_270
}

test "a stroke that's meant for a drawing which has just left the list lands on no other"
    with Frames = SlowFrames {} {
  set_time_limit(20m)
  tab = open_world()
  for height in 0..10 { draw_mound(tab, height) }
  wait(200ms)

  Frames.is_held = true
  pick(tab, "Bare ground")
  dab(tab, 128, 5)
  pick(tab, "Drawing 1")
  tab.click("Erase")
  dab(tab, 128, 5)
  pick(tab, "Drawing 2")
  dab(tab, 128, 5)
  Frames.is_held = false
  wait(200ms)
  expect listed(tab) == [2, 11, 10, 9, 8, 7, 6, 5, 4, 3]
  expect stored_block(tab, 11).grains.sum() == 3_270
}

test "a block that's picked in a pause has no sandstorm, though Play comes before a frame"
    with Frames = SlowFrames {} {
  set_time_limit(20m)
  tab = open_world()
  wait(200ms)

  Frames.is_held = true
  tab.click("Pause")
  pick(tab, "Hoodoos")
  tab.click("Play")
  Frames.is_held = false
  tab.set_gpu_drawing(true)
  wait(120ms)
  expect is_sky(color_at(tab, 10, 70))
}

test "the timeline's keys go by the moves that are still waiting for a frame"
    with Frames = SlowFrames {} {
  set_time_limit(20m)
  tab = open_world()
  play_until(tab, 3)
  for label in ["Pause", "Chisel"] { tab.click(label) }

  // The slider still shows the last block's three seconds, and then no notch for the cut.
  for (key, is_cut) in [("left", false), ("end", true), ("right", true)] {
    Frames.is_held = true
    tab.click("Again")
    dab(tab, 80, 20)
    tab.press_in("Timeline", key)
    Frames.is_held = false
    wait(200ms)
    expect (ledger(tab)[0] < 216_754) == is_cut
    tab.click("Again")
    wait(200ms)
  }
}

type Deed = pick(Text) | click(Text) | dab(tool: Text, x: F64) | slide(key: Text)

const kinds_of_deed: List<Deed> = [
  :pick("Bare ground"),
  :pick("Hoodoos"),
  :pick("Drawing 1"),
  :pick("Drawing 2"),
  :click("Again"),
  :click("Again"),
  :click("Breeze"),
  :click("Sweep"),
  :dab("Stone", 60),
  :dab("Cap", 170),
  :dab("Erase", 100),
  :dab("Chisel", 80),
  :dab("Chisel", 180),
  :slide("left"),
  :slide("right"),
  :slide("home"),
  :slide("end"),
]

fn carry_out(tab: BrowserTab, deed: Deed) {
  match deed {
    :pick(block) => pick(tab, block)
    :click(label) => tab.click(label)
    :dab(tool, x) => {
      tab.click(tool)
      dab(tab, x, 20)
    }
    :slide(key) => tab.press_in("Timeline", key)
  }
}

// The Arch, paused at the end of two seconds, in a browser that has two drawings.
fn open_with_drawings(browser: Str) -> BrowserTab {
  tab = open_page(browser)
  for number in 1..=2 {
    block = sketch.sandstone(rectangle(70, 0, 120, 20 + 10 * number))
    text = drawing_text.write(Drawing { number, changed: number, block })
    tab.store(:unsent, "drawing/{number}", text)
  }

  play_until(tab, 3)
  go_to(tab, 2)
  tab.click("Breeze")
  wait(200ms)
  tab
}

// What the page shows, and the grains in each drawing that it has kept.
fn outcome(tab: BrowserTab) -> (Text, List<(Int, Int)>) {
  kept = listed(tab).map(number => (number, stored_block(tab, number).grains.sum()))
  (tab.screen(), kept)
}

test "whatever is done between two frames comes out as it does with a frame after each deed"
    with Frames = SlowFrames {} {
  set_time_limit(20m)
  var dice = random.new(each(1, 2, 3))
  bursts = List.filled_by(8, _ => {
    List.filled_by(5, _ => kinds_of_deed[dice.below(kinds_of_deed.size)])
  })

  var outcomes = List<(Text, List<(Int, Int)>)>()
  quick = open_with_drawings("quick")
  for burst in bursts {
    for deed in burst {
      carry_out(quick, deed)
      wait(100ms)
    }

    outcomes.push(outcome(quick))
  }

  quick.close()
  slow = open_with_drawings("slow")
  for at, burst in bursts {
    Frames.is_held = true
    for deed in burst { carry_out(slow, deed) }
    Frames.is_held = false
    wait(100ms)
    expect (burst, outcome(slow)) == (burst, outcomes[at])
  }
}

test "the right mouse button draws nothing, and nor does a second finger" {
  set_time_limit(20m)
  tab = open_world()
  pick(tab, "Bare ground")
  point_at(tab, 128, 5)
  tab.right_click(css("canvas"))
  wait(100ms)
  expect ledger(tab) == [0, 0, 0, 0] and listed(tab) == []

  (first, second, moved) = (in_window(128, 5), in_window(200, 5), in_window(200, 40))
  tab.finger_down(css("canvas"), first.0, first.1)
  tab.finger_down(css("canvas"), second.0, second.1, finger: 2)
  tab.finger_move(css("canvas"), moved.0, moved.1, finger: 2)
  for finger in [1, 2] { tab.finger_up(finger) }
  wait(100ms)
  expect listed(tab) == [1] and stored_block(tab, 1).grains.sum() == 3_270
}

test "a drawing's 0:00 has the Breeze as it was before a switch that was made there" {
  set_time_limit(20m)
  tab = open_world()
  tab.click("Pause")
  pick(tab, "Bare ground")
  dab(tab, 128, 4)
  for label in ["Breeze", "Wind", "Play"] { tab.click(label) }
  play_until(tab, 3)
  expect not is_breeze_on(tab)

  go_to(tab, 0)
  expect is_breeze_on(tab)
}
