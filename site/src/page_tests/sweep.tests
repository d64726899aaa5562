// The Sweep button and its key.
import test_tabs { BrowserTab, css, role }
import ../sketch { cell }
import ./colors { color_at, look, picture }
import ./viewer {
  age, ages, at_one_minute, dab, drag, go_to, ledger, let_pass, listed, open_world, pick,
  play_until, stored_block,
}

with test_tabs

// The tool, the speed and the switches that are on.
fn settings(tab: BrowserTab) -> List<Text> { tab.texts(css("[aria-pressed=true]")) }

fn open_at_one_minute() -> BrowserTab {
  tab = open_world()
  tab.click("4×")
  let_pass(tab, 15s)
  play_until(tab, 60)
  go_to(tab, 60)
  tab
}

test "Sweep bares the ground and the Arch's feet while it's paused, and new heaps then gather" {
  set_time_limit(20m)
  tab = open_at_one_minute()
  expect ledger(tab) == at_one_minute

  // Sand is paler than the feet, and brighter than the shadow that lies behind the highest heap.
  look(tab)
  feet = [85.0, 185.0]
  expect feet.all(x => color_at(tab, x, 3).g > 130) and color_at(tab, 150, 9).r > 180

  tab.click("Sweep")
  swept = picture(tab)
  expect feet.all(x => color_at(tab, x, 3).g < 90) and color_at(tab, 150, 9).r < 130
  expect ledger(tab) == [127_998, 3_750, 85_006, 216_754]
  expect ages(tab) == "1:00 / 1:00" and tab.is_visible("Play")
  expect settings(tab) == ["Breeze", "4×", "Wind"]

  tab.click("Sweep")
  expect ledger(tab) == [127_998, 3_750, 85_006, 216_754] and picture(tab) == swept

  tab.click("Play")
  play_until(tab, 70)
  go_to(tab, 70)
  expect ledger(tab) == [118_508, 12_921, 85_325, 216_754]
  go_to(tab, 60)
  expect ledger(tab) == at_one_minute
}

test "S sweeps while it plays, and leaves the tool, the breeze and the drawings as they were" {
  set_time_limit(20m)
  tab = open_at_one_minute()
  for label in ["Breeze", "Play"] { tab.click(label) }
  play_until(tab, 90)
  expect ledger(tab) == [127_990, 80_426, 8_338, 216_754]

  tab.click("Stone")
  tab.press("s")
  expect ledger(tab) == [127_990, 0, 88_764, 216_754] and age(tab) >= 90
  expect settings(tab) == ["4×", "Stone"] and tab.is_visible("Pause") and listed(tab) == []
  tab.click("Again")
  expect ledger(tab) == [216_754, 0, 0, 216_754]
}

test "a sweep with no sand to take leaves a drawing fresh, and its piece in midair" {
  set_time_limit(20m)
  tab = open_world()
  tab.click("Pause")
  pick(tab, "Bare ground")
  drag(tab, (70, 5), (70, 40))
  dab(tab, 185, 50)
  (before, drawn) = (ledger(tab), picture(tab))
  tab.click("Sweep")
  expect before[1] > 0 and ledger(tab) == before and picture(tab) == drawn

  tab.click("Play")
  tab.press("s")
  let_pass(tab, 1s)
  expect ledger(tab) == before
  dab(tab, 140, 5)
  expect listed(tab) == [1] and stored_block(tab, 1).grains[cell(140, 5)] == 16
}

test "typing S in the New block list doesn't sweep, but Enter on Sweep does" {
  set_time_limit(20m)
  tab = open_world()
  let_pass(tab, 10s)
  tab.press("p")
  before = ledger(tab)
  if each(true, false) { tab.press_in("New block", "enter") } else { tab.click("New block") }
  tab.press("s")
  expect tab.is_visible(role(:menu)) and ledger(tab) == before

  for key in ["escape", "tab", "tab"] { tab.press(key) }
  expect tab.is_focused("Sweep") and ledger(tab) == before
  expect tab.attribute("Sweep", "data-tip") == "Clear the heaps of sand away"
  tab.press("enter")
  expect ledger(tab)[0] == before[0] and ledger(tab)[1] < before[1]
}

test "holding S sweeps once" {
  set_time_limit(20m)
  tab = open_world()
  let_pass(tab, 5s)
  before = ledger(tab)[2]
  tab.key_down("s")
  expect ledger(tab)[2] > before + 1000

  let_pass(tab, 3s)
  tab.click("Pause")
  heaped = ledger(tab)
  tab.key_repeat("s")
  tab.key_up("s")
  expect ledger(tab) == heaped
  tab.press("s")
  expect ledger(tab)[2] > heaped[2] + 1000
}
