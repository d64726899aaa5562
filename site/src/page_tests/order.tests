// What's done between two frames counts in the order that it was done.
import random
import test_tabs { BrowserTab, open_tab, wait }
import ../designs { Design }
import ../drawing_text
import ../frames { Frames }
import ../shelf { Drawing }
import ../sketch { rectangle, sandstone }
import ./colors { color_at, is_sky }
import ./viewer {
  ages, dab, drag, draw_mound, go_to, ledger, listed, open_page, open_world, pick, play_until,
  point_at, reload, stored_block,
}

with test_tabs

// A test's tab gives the page a frame after every step. These come only as time passes, and not at
// all while they're held.
shared type SlowFrames { last_ms: Int = 0, is_held: Bool = false }

SlowFrames is Frames {
  fn next(edit self) -> Frames.next {
    // From a fake, this means that there's nothing yet.
    if @is_held or Clock.now().ms() < @last_ms + 50 { return :timed_out }
    @last_ms = Clock.now().ms()
    :ok(F64(@last_ms))
  }
}

with Frames = SlowFrames {}

// Does these deeds with no frame among them, and then lets the frames come for a while.
fn between_frames(then_wait: Duration = 200ms, deeds: fn()) {
  Frames.is_held = true
  deeds()
  Frames.is_held = false
  wait(then_wait)
}

// Strokes

test "a stroke keeps its tool, though another is picked before the next frame" {
  set_time_limit(20m)
  tab = open_world()
  (tool, next, begun) = each(("Stone", "Wind", 1), ("Chisel", "Stone", 0))
  tab.click(tool)
  wait(300ms)

  between_frames(then_wait: 300ms, () => {
    drag(tab, (10, 50), (200, 50))
    tab.click(next)
  })

  expect listed(tab).size == begun
}

test "a stroke is kept if the page is closed, reloaded or hidden before its next frame" {
  set_time_limit(20m)
  tab = open_world()
  pick(tab, "Bare ground")
  wait(300ms)

  between_frames(() => {
    point_at(tab, 60, 5)
    tab.pointer_down()
    point_at(tab, 200, 5)
    if each(true, false) { tab.pointer_up() }
    expect tab.stored(:unsent, "drawing/1") is none
    each(tab.close(), tab.reload(), tab.hide())

    kept = stored_block(open_tab("/"), 1)
    expect rectangle(60, 5, 140, 1).all(at => kept.grains[at] == 16)
  })
}

test "a stroke in the same frame as Again or New block doesn't land on the block that they start" {
  set_time_limit(20m)
  tab = open_world()
  (tool, is_again) = (each("Chisel", "Wind", "Rain"), each(true, false))
  for label in ["Breeze", tool] { tab.click(label) }
  wait(300ms)

  before = ledger(tab)
  between_frames(then_wait: 3s, () => {
    drag(tab, (10, 50), (200, 50))
    if is_again { tab.click("Again") } else { pick(tab, "Arch") }
    expect ledger(tab) == before
  })

  all = Design.arch.block(if is_again { 0 } else { 1 }).grains.sum()
  expect ledger(tab) == [all, 0, 0, all]
}

test "a dab just after Again lands on the whole block" {
  set_time_limit(20m)
  tab = open_world()
  play_until(tab, 3)
  for label in ["Pause", "Stone"] { tab.click(label) }

  between_frames(() => {
    tab.click("Again")
    dab(tab, 10, 40)
  })

  expect ledger(tab) == [216_754, 3_872, 0, 220_626] and listed(tab) == [1]
}

test "Again or a dab just after New block goes to the block that was picked" {
  set_time_limit(20m)
  tab = open_world()
  tab.click("Pause")

  between_frames(() => {
    pick(tab, "Hoodoos")
    tab.click("Again")
  })

  expect ledger(tab) == [257_079, 0, 0, 257_079]

  between_frames(() => {
    pick(tab, "Bare ground")
    dab(tab, 128, 5)
  })

  expect ledger(tab) == [3_270, 0, 0, 3_270] and stored_block(tab, 1).grains.sum() == 3_270
}

test "a stroke just after picking a drawing lands on that one, and spares the one that was left" {
  set_time_limit(20m)
  tab = open_world()
  for (bottom, top) in [(20.0, 20.0), (0.0, 60.0)] {
    pick(tab, "Bare ground")
    wait(200ms)
    drag(tab, (128, bottom), (128, top))
    wait(200ms)
  }

  tab.click("Erase")
  expect [1, 2].map(number => stored_block(tab, number).grains.sum()) == [3_928, 18_644]

  between_frames(() => {
    pick(tab, "Drawing 1")
    dab(tab, 128, 20)
  })

  expect ledger(tab)[3] == 2_060
  reload(tab)
  expect [1, 2].map(number => stored_block(tab, number).grains.sum()) == [2_060, 18_644]
}

test "a stroke that's meant for a drawing which has just left the list lands on no other" {
  set_time_limit(20m)
  tab = open_world()
  for height in 0..10 { draw_mound(tab, height) }
  wait(200ms)

  between_frames(() => {
    pick(tab, "Bare ground")
    dab(tab, 128, 5)
    pick(tab, "Drawing 1")
    tab.click("Erase")
    dab(tab, 128, 5)
    pick(tab, "Drawing 2")
    dab(tab, 128, 5)
  })

  expect listed(tab) == [2, 11, 10, 9, 8, 7, 6, 5, 4, 3]
  expect stored_block(tab, 11).grains.sum() == 3_270
}

// Time

test "wind or rain that's used while it's paused does nothing, though Play comes before a frame" {
  set_time_limit(20m)
  tab = open_world()
  for label in ["Breeze", "Again", each("Wind", "Rain")] { tab.click(label) }
  wait(300ms)

  between_frames(then_wait: 2s, () => {
    tab.click("Pause")
    drag(tab, (100, 50), (150, 50))
    tab.click("Play")
  })

  expect ledger(tab) == [216_754, 0, 0, 216_754]
}

test "a block that's picked in a pause has no sandstorm, though Play comes before a frame" {
  set_time_limit(20m)
  tab = open_world()
  wait(200ms)

  between_frames(then_wait: 120ms, () => {
    tab.click("Pause")
    pick(tab, "Hoodoos")
    tab.click("Play")
    tab.set_gpu_drawing(true)
  })

  expect is_sky(color_at(tab, 10, 70))
}

test "moves between two frames are taken in order, and each arrow goes on from the last" {
  set_time_limit(20m)
  tab = open_world()
  for label in ["Breeze", "Again", "Chisel"] { tab.click(label) }
  play_until(tab, 5)

  is_cut_after = each(true, false)
  between_frames(() => {
    drag(tab, (128, 110), (128, 95))
    for _ in 0..3 { tab.press_in("Timeline", "left") }
    if is_cut_after { drag(tab, (0, 20), (128, 20)) }
  })

  expect ages(tab) == (if is_cut_after { "0:02 / 0:02" } else { "0:02 / 0:05" })
  expect (ledger(tab)[0] < 216_754) == is_cut_after
}

test "a sweep and a move of the timeline between two frames are taken in order" {
  set_time_limit(20m)
  tab = open_world()
  play_until(tab, 6)

  is_swept_after = each(true, false)
  between_frames(() => {
    if not is_swept_after { tab.click("Sweep") }
    go_to(tab, 4)
    if is_swept_after { tab.click("Sweep") }
  })

  expect ages(tab) == (if is_swept_after { "0:04 / 0:04" } else { "0:04 / 0:06" })
  expect (ledger(tab)[2] > 1000) == is_swept_after
}

test "the timeline's keys go by the moves that are still waiting for a frame" {
  set_time_limit(20m)
  tab = open_world()
  play_until(tab, 3)
  for label in ["Pause", "Chisel"] { tab.click(label) }

  // The slider still shows the last block's three seconds, and then no notch for the cut.
  for (key, is_cut) in [("left", false), ("end", true), ("right", true)] {
    between_frames(() => {
      tab.click("Again")
      dab(tab, 80, 20)
      tab.press_in("Timeline", key)
    })

    expect (ledger(tab)[0] < 216_754) == is_cut
    tab.click("Again")
    wait(200ms)
  }
}

// Any deeds at all

type Deed = pick(Text) | click(Text) | dab(tool: Text, x: F64) | slide(key: Text)

const kinds_of_deed: List<Deed> = [
  :pick("Bare ground"),
  :pick("Hoodoos"),
  :pick("Drawing 1"),
  :pick("Drawing 2"),
  :click("Again"),
  :click("Again"),
  :click("Breeze"),
  :click("Sweep"),
  :dab("Stone", 60),
  :dab("Cap", 170),
  :dab("Erase", 100),
  :dab("Chisel", 80),
  :dab("Chisel", 180),
  :slide("left"),
  :slide("right"),
  :slide("home"),
  :slide("end"),
]

fn carry_out(tab: BrowserTab, deed: Deed) {
  match deed {
    :pick(block) => pick(tab, block)
    :click(label) => tab.click(label)
    :dab(tool, x) => {
      tab.click(tool)
      dab(tab, x, 20)
    }
    :slide(key) => tab.press_in("Timeline", key)
  }
}

// The Arch, paused at the end of two seconds, in a browser that has two drawings.
fn open_with_drawings(browser: Str) -> BrowserTab {
  tab = open_page(browser)
  for number in 1..=2 {
    block = sandstone(rectangle(70, 0, 120, 20 + 10 * number))
    text = drawing_text.write(Drawing { number, changed: number, block })
    tab.store(:unsent, "drawing/{number}", text)
  }

  play_until(tab, 3)
  go_to(tab, 2)
  tab.click("Breeze")
  wait(200ms)
  tab
}

// What the page shows, and the grains in each drawing that it has kept.
fn outcome(tab: BrowserTab) -> (Text, List<(Int, Int)>) {
  kept = listed(tab).map(number => (number, stored_block(tab, number).grains.sum()))
  (tab.screen(), kept)
}

test "whatever is done between two frames comes out as it does with a frame after each deed" {
  set_time_limit(20m)
  var dice = random.new(each(1, 2, 3))
  bursts = List.filled_by(8, _ => {
    List.filled_by(5, _ => kinds_of_deed[dice.below(kinds_of_deed.size)])
  })

  var outcomes = List<(Text, List<(Int, Int)>)>()
  quick = open_with_drawings("quick")
  for burst in bursts {
    for deed in burst {
      carry_out(quick, deed)
      wait(100ms)
    }

    outcomes.push(outcome(quick))
  }

  quick.close()
  slow = open_with_drawings("slow")
  for at, burst in bursts {
    between_frames(then_wait: 100ms, () => {
      for deed in burst { carry_out(slow, deed) }
    })

    expect (burst, outcome(slow)) == (burst, outcomes[at])
  }
}
