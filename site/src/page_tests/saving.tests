// Drawings that are damaged, refused by the browser, or shared with another tab.
import test_tabs { BrowserTab, css, wait }
import ../designs { Design }
import ../drawing_text
import ../shelf { Drawing }
import ../sketch { cell }
import ./viewer { dab, drag, draw_mound, ledger, listed, open_world, pick, reload, stored_block }

with test_tabs

// Chromium gives a site this many characters, counting its keys. Unlike `set_storage_full`, a real
// quota lets a write through if it needs no more room.
const quota = 5 * 1024 * 1024

// This leaves room for no more than 1,000.
fn fill_storage(tab: BrowserTab) {
  used = tab.stored_keys(:unsent).sum(key => key.size + (tab.stored(:unsent, key)?.size else 0))
  tab.store(:local, "filler", "x".repeat(quota - used - 1000), is_heard: false)
}

fn erase_mound(tab: BrowserTab, x: F64, y: F64) {
  tab.click("Erase")
  for up in [-10.0, -5.0, 0.0, 5.0, 10.0] { drag(tab, (x - 14, y + up), (x + 14, y + up)) }
  expect ledger(tab)[3] == 0
}

test "a damaged drawing is left out, and the other still opens" {
  set_time_limit(20m)
  tab = open_world()
  first = draw_mound(tab, 2)
  draw_mound(tab, 6)
  text = tab.stored(:unsent, "drawing/2") else panic("it isn't stored")
  tab.store(:unsent, "drawing/2", text[..text.size / 2], is_heard: false)
  reload(tab)
  wait(1s)
  expect listed(tab) == [1]

  pick(tab, "Drawing 1")
  wait(100ms)
  expect ledger(tab)[3] == first
  draw_mound(tab, 4)
  expect listed(tab) == [3, 1]
}

test "drawings that the browser refuses last until the page is closed, and the page says so" {
  set_time_limit(20m)
  tab = open_world()
  tab.set_storage_full(true)
  expect not tab.is_visible(css(".unkept"))
  grains = draw_mound(tab, 2)
  pick(tab, "Arch")
  expect tab.texts(css(".unkept")) == ["Not saved: drawings won't outlast this page."]

  pick(tab, "Drawing 1")
  wait(100ms)
  expect ledger(tab) == [grains, 0, 0, grains]

  // If there's room later, the next stroke saves them all.
  has_room = each(false, true)
  tab.set_storage_full(not has_room)
  draw_mound(tab, 4)
  expect listed(tab) == [2, 1] and tab.is_visible(css(".unkept")) != has_room
  reload(tab)
  expect listed(tab).size == (if has_room { 2 } else { 0 })
}

test "an eleventh drawing that the browser refuses doesn't cost a kept one" {
  set_time_limit(20m)
  tab = open_world()
  for height in 0..10 { draw_mound(tab, height) }
  tab.set_storage_full(true)
  draw_mound(tab, 10)
  expect listed(tab) == [11, 10, 9, 8, 7, 6, 5, 4, 3, 2]
  reload(tab)
  expect listed(tab) == [10, 9, 8, 7, 6, 5, 4, 3, 2, 1]
}

test "erasing an eleventh drawing that didn't fit costs none of the ten" {
  set_time_limit(20m)
  tab = open_world()
  for height in 0..10 { draw_mound(tab, height) }
  ten = List.filled_by(10, place => 10 - place)
  drawn = ten.map(number => stored_block(tab, number))
  fill_storage(tab)
  draw_mound(tab, 40)
  expect tab.is_visible(css(".unkept"))

  erase_mound(tab, 128, 40)
  expect listed(tab) == ten and not tab.is_visible(css(".unkept"))
  reload(tab)
  expect listed(tab) == ten and ten.map(number => stored_block(tab, number)) == drawn
}

test "erasing a drawing makes room for one that didn't fit, and it stays erased" {
  set_time_limit(20m)
  tab = open_world()
  draw_mound(tab, 5)
  fill_storage(tab)
  pick(tab, "Bare ground")
  dab(tab, 60, 5)
  expect tab.is_visible(css(".unkept"))

  pick(tab, "Drawing 1")
  erase_mound(tab, 128, 5)
  pick(tab, "Drawing 2")
  tab.click("Stone")
  dab(tab, 60, 15)
  expect not tab.is_visible(css(".unkept"))
  reload(tab)
  expect listed(tab) == [2] and stored_block(tab, 2).grains.sum() == 5_882
}

test "a drawing that's erased stays so, though the browser takes no text at all" {
  set_time_limit(20m)
  tab = open_world()
  draw_mound(tab, 5)
  tab.set_storage_full(true)
  erase_mound(tab, 128, 5)
  reload(tab)
  expect listed(tab) == []
}

test "two tabs share the drawings, and neither overwrites the other's strokes" {
  set_time_limit(20m)
  (one, other) = (open_world(), open_world())
  draw_mound(one, 2)
  expect listed(other) == [1]
  draw_mound(other, 6)
  expect listed(one) == [2, 1]

  // Both have Drawing 1 open, and the second to draw on it gets a new one.
  pick(other, "Drawing 1")
  dab(one, 60, 5)
  dab(other, 200, 5)
  expect listed(one) == [3, 1, 2] and listed(other) == [3, 1, 2]
  places = [cell(60, 5), cell(128, 2), cell(200, 5)]
  expect places.map(at => stored_block(one, 1).grains[at]) == [16, 16, 0]
  expect places.map(at => stored_block(one, 3).grains[at]) == [0, 16, 16]
}

test "a drawing that this tab never heard of isn't overwritten, even by one that had to wait" {
  set_time_limit(20m)
  tab = open_world()
  had_to_wait = each(false, true)
  if had_to_wait {
    tab.set_storage_full(true)
    draw_mound(tab, 2)
    tab.set_storage_full(false)
  }

  theirs = Drawing { number: 1, changed: 1, block: Design.hoodoos.block(0) }
  tab.store(:unsent, "drawing/1", drawing_text.write(theirs), is_heard: false)
  draw_mound(tab, 4)
  expect listed(tab) == [2, 1] and stored_block(tab, 1) == theirs.block
  expect tab.is_visible(css(".unkept")) == had_to_wait
}
