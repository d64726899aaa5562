// Choosing a tool, and using it by mouse, finger or keyboard.
import test_tabs { css, wait }
import ../designs { Design }
import ../tools { Tool }
import ./colors { color_at, is_open, is_red_rock, look }
import ./viewer {
  hold, in_window, ledger, let_pass, listed, open_page, open_plain_block, open_world, pick,
  point_at, stored_block,
}

with test_tabs

test "a tool is chosen by its button or its key, and says what it does" {
  set_time_limit(2m)
  tab = open_world()
  expect tab.has_text(css(".hint"), "Drag to blow")
  tab.click("Chisel")
  expect tab.has_text(css(".hint"), "Cut a notch")
  expect tab.texts(css(".toolbar [aria-pressed=true]")) == ["Chisel"]
  tab.press("1")
  expect tab.texts(css(".toolbar [aria-pressed=true]")) == ["Wind"]
}

test "wind that's held on slack rock bores through it, and leaves the rest" {
  set_time_limit(20m)
  tab = open_world()
  point_at(tab, 124, 62)
  tab.pointer_down()
  let_pass(tab, 6s)
  tab.pointer_up()
  let_pass(tab, 2s)
  look(tab)
  expect is_open(color_at(tab, 126, 62))
  expect is_red_rock(color_at(tab, 80, 62)) and is_red_rock(color_at(tab, 126, 92))
}

test "the weather waits when the hint says that it does, and then goes on" {
  set_time_limit(20m)
  tab = open_plain_block()
  hold(tab, "Rain")
  tab.pointer_up()
  tab.click("Stone")
  expect tab.has_text(css(".hint"), "The weather waits")
  before = ledger(tab)[0]
  let_pass(tab, 10s)
  [standing, loose, departed, all] = ledger(tab) else panic("a figure is missing")
  expect standing == before and loose > 0
  expect standing + loose + departed == all and all == Design.plain.block(1).grains.sum()

  tab.click("Breeze")
  tab.click("Wind")
  let_pass(tab, 1s)
  expect ledger(tab)[0] < before
}

test "the right mouse button draws nothing, and nor does a second finger" {
  set_time_limit(20m)
  tab = open_world()
  pick(tab, "Bare ground")
  point_at(tab, 128, 5)
  tab.right_click(css("canvas"))
  wait(100ms)
  expect ledger(tab) == [0, 0, 0, 0] and listed(tab) == []

  (first, second, moved) = (in_window(128, 5), in_window(200, 5), in_window(200, 40))
  tab.finger_down(css("canvas"), first.0, first.1)
  tab.finger_down(css("canvas"), second.0, second.1, finger: 2)
  tab.finger_move(css("canvas"), moved.0, moved.1, finger: 2)
  for finger in [1, 2] { tab.finger_up(finger) }
  wait(100ms)
  expect listed(tab) == [1] and stored_block(tab, 1).grains.sum() == 3_270
}

test "with only the keyboard, the viewer can aim the chisel and cut through a leg" {
  set_time_limit(20m)
  tab = open_page()
  tab.press("3")
  tab.press("tab")
  expect tab.is_focused(css("canvas")) and tab.has_text(css(".hint"), "arrow keys")
  tab.press_in("Breeze", "enter")
  tab.focus(css("canvas"))
  before = ledger(tab)[0]

  // The ring starts in the middle. It goes down into the window, and then across the left leg.
  for _ in 0..4 { tab.press("shift+down") }
  expect ledger(tab)[0] == before
  tab.key_down("space")
  for _ in 0..11 { tab.press("shift+left") }
  tab.key_up("space")
  let_pass(tab, 4s)
  look(tab)
  expect before - ledger(tab)[0] > 4000
  expect not is_red_rock(color_at(tab, 60, 24)) and is_red_rock(color_at(tab, 60, 32))
}

test "every tool works for as long as Space is held, and stops when the focus leaves" {
  set_time_limit(20m)
  tab = open_plain_block()
  tab.focus(css("canvas"))

  // Each of these changes what the last one left. Drawing shows in the ledger as a new block.
  order = [Tool.wind, :seam, :rain, :crack, :chisel, :stone, :erase, :cap]
  expect Tool.all.all(tool => order.has(tool))
  for tool in order {
    tab.press(tool.key)
    tab.press("shift+left")
    before = ledger(tab)
    tab.key_down("space")
    let_pass(tab, if tool == :wind or tool == :rain { 1500ms } else { 200ms })
    tab.key_up("space")
    after = ledger(tab)
    expect if tool.draws { after[3] != before[3] } else { after[0] < before[0] }
  }

  tab.press("3")
  tab.key_down("space")
  tab.press("tab")
  tab.key_up("space")
  tab.focus(css("canvas"))
  before = ledger(tab)[0]
  for _ in 0..3 { tab.press("shift+right") }
  expect ledger(tab)[0] == before
}
