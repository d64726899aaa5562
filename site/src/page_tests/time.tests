// Pause, the speeds and the timeline.
import test_tabs { BrowserTab, css, wait }
import ../designs { Design }
import ./colors { color_at, is_open, is_red_rock, is_sky, look, picture, redness_around }
import ./viewer {
  age, ages, at_half_minute, at_one_minute, dab, drag, go_to, hold, is_breeze_on, is_replaying,
  ledger, let_pass, open_page, open_plain_block, open_world, pick, play_until, point_at,
}

with test_tabs

// Pause and the speeds

test "Pause stops the picture and the ledger, though Wind and Rain are held" {
  set_time_limit(20m)
  tab = open_page()
  let_pass(tab, 2s)
  tab.press("p")
  expect tab.is_visible("Play") and not tab.is_visible("Pause")
  (before, still) = (ledger(tab), picture(tab))
  for tool in ["Wind", "Rain"] {
    hold(tab, tool)
    tab.pointer_up()
    expect tab.has_text(css(".hint"), "{tool} does nothing until you press Play.")
    expect ledger(tab) == before and picture(tab) == still
  }

  tab.click("Play")
  let_pass(tab, 1s)
  expect ledger(tab)[0] < before[0] and picture(tab) != still
}

// How much the lines of load light up a level line across the Arch's right leg.
fn glow_of_leg(tab: BrowserTab) -> Int {
  look(tab)
  List.filled_by(60, k => color_at(tab, 165 + F64(k) * 0.45, 30).g).sum()
}

test "a cut shows in the ledger and the lines of load while it's paused, and falls at Play" {
  set_time_limit(20m)
  tab = open_page()
  for label in ["Pause", "Again", "Chisel"] { tab.click(label) }
  before = glow_of_leg(tab)
  drag(tab, (0, 20), (128, 20))
  cut = ledger(tab)
  expect cut[0] < 216_754 - 3000 and glow_of_leg(tab) > before + 100

  drag(tab, (128, 120), (128, 10))
  loose = ledger(tab)
  let_pass(tab, 2s)
  look(tab)
  expect loose[0] < cut[0] - 50_000 and ledger(tab) == loose and is_red_rock(color_at(tab, 110, 96))

  tab.click("Play")
  let_pass(tab, 3s)
  look(tab)
  expect is_open(color_at(tab, 110, 96))
}

test "a block that's picked while it's paused is in plain sight, and the pause and speed stay" {
  set_time_limit(20m)
  tab = open_world()
  for label in ["4×", "Pause"] { tab.click(label) }
  pick(tab, "Hoodoos")
  look(tab)
  all = Design.hoodoos.block(1).grains.sum()
  expect is_sky(color_at(tab, 10, 70)) and is_red_rock(color_at(tab, 128, 36))

  tab.click("Again")
  wait(1s)
  expect ledger(tab) == [all, 0, 0, all] and tab.is_visible("Play")
  expect tab.texts(css(".time [aria-pressed=true]")) == ["4×"]
}

test "typing P for the Plain block doesn't pause, and holding P only pauses once" {
  set_time_limit(20m)
  tab = open_world()
  tab.press_in("New block", "enter")
  tab.press("p")
  expect tab.is_focused("Plain block")
  tab.press("escape")
  expect tab.is_visible("Pause")

  tab.key_down("p")
  tab.key_repeat("p")
  tab.key_up("p")
  expect tab.is_visible("Play")
}

test "a held Wind or Rain does as much for each second of age at any speed" {
  set_time_limit(20m)
  (tool, tab) = (each("Wind", "Rain"), open_plain_block())
  tab.click(tool)
  losses = [("1×", 4s), ("4×", 1s), ("¼×", 16s)].map(((speed, time)) => {
    for label in [speed, "Again"] { tab.click(label) }
    point_at(tab, 128, 60)
    tab.pointer_down()
    let_pass(tab, time)
    tab.pointer_up()
    ledger(tab)[3] - ledger(tab)[0]
  })

  expect losses[0] > 1000 and losses.all(loss => (loss - losses[0]).abs() < losses[0] / 10)
}

test "the first minute is the same at any speed, and with weather that was used in a pause" {
  set_time_limit(20m)
  tab = open_world()
  tab.click("¼×")
  let_pass(tab, 10s)
  expect age(tab) == 2
  tab.click("4×")
  let_pass(tab, 7s)
  tab.click("Pause")
  for tool in ["Wind", "Rain"] {
    hold(tab, tool)
    tab.pointer_up()
  }

  expect age(tab) == 30
  tab.click("Play")
  let_pass(tab, 10s)
  expect 70 <= age(tab) <= 71
  go_to(tab, 30)
  expect ledger(tab) == at_half_minute
  go_to(tab, 60)
  expect ledger(tab) == at_one_minute
}

// The timeline

test "the timeline goes back through the first minute, and a cut there is replayed or taken back" {
  set_time_limit(20m)
  tab = open_world()
  let_pass(tab, 61s)
  play_until(tab, 61)
  expect ages(tab) == "1:01 / 1:01" and tab.is_visible("Pause")
  go_to(tab, 60)
  expect ledger(tab) == at_one_minute and ages(tab) == "1:00 / 1:01" and tab.is_visible("Play")
  tab.press_in("Timeline", "home")
  expect ledger(tab) == [216_754, 0, 0, 216_754] and ages(tab) == "0:00 / 1:01"
  go_to(tab, 30)
  expect ledger(tab) == at_half_minute and not is_replaying(tab)

  tab.click("Chisel")
  drag(tab, (0, 20), (128, 20))
  wait(500ms)
  expect ledger(tab) == [163_087, 52_730, 937, 216_754] and ages(tab) == "0:30 / 0:30"
  tab.click("Play")
  let_pass(tab, 3500ms)
  go_to(tab, 32)
  fallen = ledger(tab)
  expect fallen[0] < 100_000

  go_to(tab, 30)
  expect ledger(tab) == at_half_minute
  for label in ["¼×", "Play"] { tab.click(label) }
  let_pass(tab, 9s)
  expect is_replaying(tab) and ages(tab) == "0:32 / 0:33" and ledger(tab)[0] < 100_000
  go_to(tab, 31)
  tab.press_in("Timeline", "right")
  expect ledger(tab) == fallen

  go_to(tab, 30)
  drag(tab, (128, 110), (128, 95))
  expect ledger(tab) == [167_234, 48_583, 937, 216_754]
  for label in ["1×", "Play"] { tab.click(label) }
  let_pass(tab, 2500ms)
  expect ages(tab) == "0:32 / 0:32" and ledger(tab)[0] > 160_000 and not is_replaying(tab)
}

test "the viewer's rain and the Breeze switch come back, and only acting throws the rest away" {
  set_time_limit(20m)
  tab = open_world()
  look(tab)
  dry = redness_around(tab, 185, 40)
  tab.click("Rain")
  point_at(tab, 183, 45)
  tab.pointer_down()
  let_pass(tab, 3s)
  tab.pointer_up()
  let_pass(tab, 1500ms)
  tab.click("Breeze")
  let_pass(tab, 4s)
  tab.click("Pause")
  (last, as_left) = (ledger(tab), picture(tab))

  go_to(tab, 2)
  look(tab)
  expect is_breeze_on(tab) and color_at(tab, 185, 116).b < 140
  expect redness_around(tab, 185, 40) < dry - 15
  tab.press_in("Timeline", "end")
  expect not is_breeze_on(tab) and ledger(tab) == last and picture(tab) == as_left

  go_to(tab, 2)
  tab.click("Chisel")
  dab(tab, 10, 70)
  for label in ["Load", "Stone", "4×", "Play"] { tab.click(label) }
  expect is_replaying(tab) and is_breeze_on(tab) and not tab.has_text(css(".hint"), "weather waits")
  let_pass(tab, 1s)
  expect ages(tab) == "0:06 / 0:08" and not is_breeze_on(tab)
  let_pass(tab, 1s)
  expect age(tab) == 10 and not is_replaying(tab) and ledger(tab)[0] == last[0]

  go_to(tab, 2)
  if each(true, false) {
    tab.click("Breeze")
  } else {
    for label in ["1×", "Wind", "Play"] { tab.click(label) }
    dab(tab, 10, 70)
  }

  expect ages(tab) == "0:02 / 0:02" and not is_replaying(tab)
}

test "a drawing's 0:00 has the Breeze as it was before a switch that was made there" {
  set_time_limit(20m)
  tab = open_world()
  tab.click("Pause")
  pick(tab, "Bare ground")
  dab(tab, 128, 4)
  for label in ["Breeze", "Wind", "Play"] { tab.click(label) }
  play_until(tab, 3)
  expect not is_breeze_on(tab)

  go_to(tab, 0)
  expect is_breeze_on(tab)
}

test "with only the keyboard, the viewer can pause, pick each speed, go back and play" {
  set_time_limit(20m)
  tab = open_world()
  let_pass(tab, 7500ms)
  tab.press("tab")
  expect tab.is_focused("Pause")
  tab.press("space")
  for speed in ["¼×", "1×", "4×"] {
    for key in ["tab", "enter"] { tab.press(key) }
    expect tab.texts(css(".time [aria-pressed=true]")) == [speed]
  }

  for _ in 0..2 { tab.press("tab") }
  expect tab.is_focused("Timeline") and ages(tab) == "0:07 / 0:07"
  expect tab.value("Timeline") == tab.attribute("Timeline", "max")
  for _ in 0..5 { tab.press("left") }
  expect tab.attribute("Timeline", "aria-valuetext") == "0:02 of 0:07"
  tab.press("p")
  expect is_replaying(tab)
}
