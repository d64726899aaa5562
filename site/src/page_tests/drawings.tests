// The list of drawings, and which stroke begins one or changes one.
import test_tabs { css, role, wait }
import ../designs { Design }
import ../sketch { cell, rectangle }
import ./colors { color_at, is_red_rock, is_sky, look }
import ./viewer {
  age, ages, dab, drag, draw_mound, go_to, ledger, let_pass, listed, open_world, pick, reload,
  stored_block,
}

with test_tabs

test "New block lists the drawings, and picking one leaves the tool as it was" {
  set_time_limit(20m)
  tab = open_world()
  tab.click("Breeze")
  expect listed(tab) == []
  (first, second) = (draw_mound(tab, 2), draw_mound(tab, 6))
  expect listed(tab) == [2, 1] and first < second

  tab.click("Rain")
  pick(tab, "Drawing 1")
  wait(100ms)
  expect ledger(tab) == [first, 0, 0, first] and listed(tab) == [2, 1]
  expect tab.texts(css(".toolbar [aria-pressed=true]")) == ["Rain"]
}

test "all ten drawings can be reached by keyboard, and on a phone either way up" {
  set_time_limit(20m)
  tab = open_world()
  grains = List.filled_by(10, height => draw_mound(tab, height))

  // The list opens on the Arch, and six ready-made blocks come before Drawing 10.
  tab.press_in("New block", "enter")
  for number in [0, 0, 0, 0, 0, 10, 9, 8, 7, 6, 5, 4, 3, 2, 1] {
    tab.press("down")
    expect number == 0 or tab.is_focused("Drawing {number}")
  }

  tab.press("enter")
  wait(100ms)
  expect ledger(tab)[3] == grains[0]

  for (across, down, number) in [(390, 800, 2), (700, 340, 1)] {
    tab.resize(across, down)
    tab.tap("New block")
    menu = tab.bounding_box(role(:menu))
    expect menu.x >= 0 and menu.x + menu.width <= F64(across)
    expect menu.y >= 0 and menu.y + menu.height <= F64(down)

    tab.scroll_by(role(:menu), 0, 1000)
    item = tab.bounding_box("Drawing {number}")
    expect item.y >= menu.y and item.y + item.height <= menu.y + menu.height
    tab.tap("Drawing {number}")
    wait(100ms)
    expect ledger(tab)[3] == grains[number - 1]
  }
}

test "typing a drawing's name in the list doesn't pick the tool that has its number" {
  set_time_limit(20m)
  tab = open_world()
  for height in 0..2 { draw_mound(tab, height) }
  tab.press_in("New block", "enter")
  for key in ["d", "r", "a", "w", "i", "n", "g", "space", "1"] { tab.press(key) }
  expect tab.is_focused("Drawing 1")
  tab.press("enter")
  expect tab.texts(css(".toolbar [aria-pressed=true]")) == ["Stone"]
}

test "a drawing outlasts the weather, a reload and a dab on its remains" {
  set_time_limit(20m)
  tab = open_world()
  pick(tab, "Bare ground")
  for (tool, from, to) in [
    ("Stone", (100.0, 5.0), (100.0, 40.0)),
    ("Cap", (95.0, 48.0), (105.0, 48.0)),
    ("Seam", (85.0, 25.0), (95.0, 25.0)),
    ("Crack", (104.0, 5.0), (104.0, 15.0)),
    ("Stone", (180.0, 70.0), (180.0, 70.0)),
  ] {
    tab.click(tool)
    drag(tab, from, to)
  }

  wait(100ms)
  (drawn, as_drawn) = (stored_block(tab, 1), ledger(tab))
  expect [cell(100, 35), cell(100, 48), cell(92, 25), cell(104, 10)].map(at => drawn.stones[at])
    == [:sandstone, :caprock, :seam, :crack]
  expect drawn.grains[cell(180, 70)] == 16 and drawn.grains.sum() == as_drawn[3]

  tab.click("Wind")
  let_pass(tab, 30s)
  expect ledger(tab)[0] < as_drawn[0]
  reload(tab)
  expect ledger(tab)[3] == Design.arch.block(0).grains.sum() and listed(tab) == [1]
  expect tab.browser_messages() == [] and not tab.is_visible(css(".unkept"))

  // The only loose grains are those of the piece in midair.
  tab.click("Stone")
  pick(tab, "Drawing 1")
  let_pass(tab, 1500ms)
  look(tab)
  expect ledger(tab) == as_drawn and is_red_rock(color_at(tab, 180, 70))

  tab.click("Wind")
  let_pass(tab, 3s)
  tab.click("Seam")
  dab(tab, 100, 35)
  expect listed(tab) == [2, 1] and stored_block(tab, 1) == drawn

  second = stored_block(tab, 2)
  tab.click("Wind")
  let_pass(tab, 3s)
  for label in ["Stone", "Again"] { tab.click(label) }
  dab(tab, 40, 5)
  third = stored_block(tab, 2)
  expect listed(tab) == [2, 1] and third.grains[cell(40, 5)] == 16
  expect rectangle(60, 0, 190, 120).all(at => third.grains[at] == second.grains[at])

  tab.click("Wind")
  tab.click("Seam")
  dab(tab, 220, 60)
  expect listed(tab) == [2, 1] and stored_block(tab, 2) == third and stored_block(tab, 1) == drawn
}

test "ten drawings are kept, and the number of one that's erased isn't used again" {
  set_time_limit(20m)
  tab = open_world()
  for height in 0..10 { draw_mound(tab, height) }
  pick(tab, "Drawing 1")
  dab(tab, 60, 5)
  draw_mound(tab, -9)
  expect listed(tab) == [11, 1, 10, 9, 8, 7, 6, 5, 4, 3]
  reload(tab)
  expect listed(tab) == [11, 1, 10, 9, 8, 7, 6, 5, 4, 3]

  tab.click("Erase")
  pick(tab, "Drawing 11")
  drag(tab, (110, 1), (146, 1))
  expect listed(tab) == [1, 10, 9, 8, 7, 6, 5, 4, 3]
  if each(false, true) { reload(tab) }
  draw_mound(tab, 0)
  expect listed(tab) == [12, 1, 10, 9, 8, 7, 6, 5, 4, 3]
  expect tab.stored_keys(:unsent).count(key => key.starts_with("drawing/")) == 10
}

test "a drawing is fresh and in plain sight at 0:00, and a stroke at a later age begins another" {
  set_time_limit(20m)
  tab = open_world()
  pick(tab, "Bare ground")
  drag(tab, (100, 5), (100, 40))
  dab(tab, 180, 70)
  wait(100ms)
  as_drawn = ledger(tab)
  for label in ["4×", "Wind"] { tab.click(label) }
  let_pass(tab, 5s)
  expect age(tab) == 20

  go_to(tab, 0)
  look(tab)
  expect ledger(tab) == as_drawn and is_red_rock(color_at(tab, 180, 70))
  expect is_sky(color_at(tab, 10, 70))
  tab.click("Stone")
  dab(tab, 40, 5)
  first = stored_block(tab, 1)
  expect listed(tab) == [1] and first.grains[cell(40, 5)] == 16
  tab.click("Play")
  let_pass(tab, 1s)
  expect ages(tab) == "0:00 / 0:00"

  tab.click("Wind")
  let_pass(tab, 5s)
  go_to(tab, 10)
  tab.click("Seam")
  dab(tab, 100, 20)
  expect listed(tab) == [2, 1] and stored_block(tab, 1) == first and ages(tab) == "0:00 / 0:00"
}
