import ./sketch { cell, gateway, rectangle, sandstone }

fn failures(rock: Rock) -> List<Cell> { failing_cells(rock, Load.new(rock)) }

test "a gateway stands, and so does a boulder that's balanced on a stalk" {
  expect failures(Rock.new(gateway())) == []
  expect failures(Rock.new(sandstone(rectangle(118, 0, 4, 20) + rectangle(100, 20, 40, 15)))) == []
}

test "a boulder that's far off center snaps its stalk" (stalk: Bool) {
  left = if stalk { 100 } else { 136 }
  failing = failures(Rock.new(sandstone(rectangle(left, 0, 4, 20) + rectangle(100, 20, 40, 15))))
  expect failing.size == 4 and failing.all(broken => left <= grid.column(broken) < left + 4)
}

test "cutting one leg of a gateway snaps the other" {
  var rock = Rock.new(gateway())
  rock.break_off(rectangle(100, 5, 8, 1))
  rock.break_off(failures(rock))
  expect rock.standing[cell(130, 35)] == 0 and rock.standing[cell(156, 20)] == 0
}

test "a short ledge holds, and a long one snaps at its root" {
  wall = rectangle(100, 0, 40, 60)
  expect failures(Rock.new(sandstone(wall + rectangle(80, 30, 20, 4) + rectangle(140, 30, 20, 4))))
    == []
  expect failures(Rock.new(sandstone(wall + rectangle(60, 30, 40, 4)))) == rectangle(99, 30, 1, 4)
  expect failures(Rock.new(sandstone(wall + rectangle(140, 30, 40, 4)))) == rectangle(140, 30, 1, 4)
}

test "a ragged break takes the whole line, and a little more" {
  line = rectangle(100, 20, 40, 1)
  broken = Set.of(ragged(line))
  expect line.all(part => broken.has(part)) and 40 < broken.size < 200
}

test "a neck that's too thin for its load is crushed, even when it's balanced" {
  hourglass = rectangle(100, 0, 41, 5) + [cell(120, 5)] + rectangle(100, 6, 41, 20)
  expect failures(Rock.new(sandstone(hourglass))).has(cell(120, 5))
}
