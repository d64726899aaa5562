// The ledger, Breeze, New block and Again.
import test_tabs { css, wait }
import ../designs { Design }
import ./colors { color_at, is_red_rock, is_sky, look, redness_around }
import ./viewer { hold, ledger, let_pass, open_plain_block, open_world, pick, point_at }

with test_tabs

test "the ledger moves grains from standing to loose to departed, and never loses one" {
  set_time_limit(20m)
  tab = open_world()
  expect tab.texts(css(".ledger dt")) == ["Standing", "Loose", "Departed", "All grains"]
  original = Design.arch.block(0).grains.sum()
  expect ledger(tab)[0] > original - 500

  point_at(tab, 215, 30)
  tab.pointer_down()
  let_pass(tab, 8s)
  [standing, loose, departed, all] = ledger(tab) else panic("a figure is missing")
  expect standing > loose > departed > 0
  expect standing + loose + departed == original and all == original
}

test "nothing wears away while the breeze is off" {
  set_time_limit(20m)
  tab = open_world()
  tab.click("Breeze")
  wait(200ms)
  before = ledger(tab)[0]
  let_pass(tab, 2s)
  expect ledger(tab)[0] == before

  tab.click("Breeze")
  let_pass(tab, 2s)
  expect ledger(tab)[0] < before
}

test "a new block arrives in a sandstorm, and Again restores it" {
  set_time_limit(20m)
  tab = open_world()
  pick(tab, "Plain block")
  look(tab)
  expect not is_sky(color_at(tab, 10, 70))

  let_pass(tab, 2s)
  look(tab)
  expect is_sky(color_at(tab, 10, 70)) and is_red_rock(color_at(tab, 124, 24))
  expect ledger(tab)[3] == Design.plain.block(1).grains.sum() and ledger(tab)[1] > 0

  tab.click("Seam")
  tab.click("Again")
  wait(100ms)
  expect ledger(tab)[0] == ledger(tab)[3]
}

test "after rain, Again brings back a block that looks dry and stays whole" {
  set_time_limit(20m)
  tab = open_plain_block()
  look(tab)
  dry = redness_around(tab, 128, 55)
  hold(tab, "Rain")
  tab.pointer_up()
  let_pass(tab, 3s)

  tab.click("Again")
  look(tab)
  expect (redness_around(tab, 128, 55) - dry).abs() < 8

  let_pass(tab, 10s)
  all = Design.plain.block(1).grains.sum()
  expect ledger(tab) == [all, 0, 0, all]
}

test "a new block that's chosen straight after rain or wind stays whole" {
  set_time_limit(20m)
  tab = open_plain_block()
  hold(tab, each("Rain", "Wind"))
  tab.pointer_up()
  pick(tab, "Arch")
  let_pass(tab, 10s)
  all = Design.arch.block(2).grains.sum()
  expect ledger(tab) == [all, 0, 0, all]
}
