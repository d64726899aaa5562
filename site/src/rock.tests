import ./sketch { cell, gateway, rectangle, sandstone }

test "rock that's drawn in midair falls, even if a corner touches" {
  rock = Rock.new(sandstone([cell(9, 0), cell(10, 1), cell(40, 40)]))
  expect rock.standing.sum() == 16 and rock.standing[cell(9, 0)] == 16
  expect rock.fallen.sum() == 32
}

test "rock that hangs from connected rock stays" {
  hook = rectangle(9, 0, 1, 9) + rectangle(10, 8, 3, 1) + rectangle(12, 3, 1, 5)
  expect Rock.new(sandstone(hook)).fallen.sum() == 0
}

test "a lintel is cut off from the ground only when both legs are" {
  var rock = Rock.new(gateway())
  rock.break_off(rectangle(100, 5, 8, 1))
  expect rock.fallen.sum() == 8 * 16

  rock.break_off(rectangle(152, 5, 8, 1))
  expect rock.standing.sum() == 2 * 8 * 5 * 16
}

test "when weather takes the last grain of a neck, the head falls" {
  var drawn = sandstone(rectangle(9, 0, 1, 5))
  (drawn.grains[cell(9, 2)], drawn.stones[cell(9, 2)]) = (1, :crack)
  var rock = Rock.new(drawn)
  expect rock.weather(grid.layer<Squeeze>(0), grid.layer<Dose>(1000)) == [cell(9, 2)]
  expect (rock.standing.sum(), rock.fallen.sum()) == (32, 32)
  expect rock.crumble(cell(9, 4)) == 16 and rock.fallen.sum() == 16
}
