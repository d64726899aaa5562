import random
import ./sketch { cell, gateway, rectangle, sandstone }

fn breaks(rock: Rock) -> List<Cell> { crushed_or_leaning_cells(rock, Load.new(rock)) }

test "a gateway stands, and so does a boulder that's balanced on a stalk" {
  expect breaks(Rock.new(gateway())) == []
  expect breaks(Rock.new(sandstone(rectangle(118, 0, 4, 20) + rectangle(100, 20, 40, 15)))) == []
}

test "a boulder that's far off center snaps its stalk" (stalk: Bool) {
  left = if stalk { 100 } else { 136 }
  snapped = breaks(Rock.new(sandstone(rectangle(left, 0, 4, 20) + rectangle(100, 20, 40, 15))))
  expect snapped.size == 4 and snapped.all(broken => left <= grid.column(broken) < left + 4)
}

test "cutting one leg of a gateway snaps the other" {
  var rock = Rock.new(gateway())
  rock.break_off(rectangle(100, 5, 8, 1))

  // Lower down, the leg's own weight offsets a little of the lean.
  expect breaks(rock) == rectangle(152, 30, 8, 1)
  rock.break_off(breaks(rock))
  expect rock.standing[cell(130, 35)] == 0 and rock.standing[cell(104, 20)] == 0
}

test "a short ledge holds, and a long one snaps at its root" {
  wall = rectangle(100, 0, 40, 60)
  expect breaks(Rock.new(sandstone(wall + rectangle(80, 30, 20, 4) + rectangle(140, 30, 20, 4))))
    == []
  expect breaks(Rock.new(sandstone(wall + rectangle(60, 30, 40, 4)))) == rectangle(99, 30, 1, 4)
  expect breaks(Rock.new(sandstone(wall + rectangle(140, 30, 40, 4)))) == rectangle(140, 30, 1, 4)
}

test "a ragged break takes the whole line, and a little more" {
  line = rectangle(100, 20, 40, 1)
  broken = Set.of(ragged(line))
  expect line.all(part => broken.has(part)) and 40 < broken.size < 200
}

test "a neck that's too thin for its load is crushed, even when it's balanced" {
  hourglass = rectangle(100, 0, 41, 5) + [cell(120, 5)] + rectangle(100, 6, 41, 20)
  expect breaks(Rock.new(sandstone(hourglass))).has(cell(120, 5))
}

// A bar that starts on the ground and wanders, so that it hangs, hooks, loops and comes down again.
fn wandering_bar(seed: u32) -> Rock {
  var dice = random.new(seed), drawn = sandstone(rectangle(126, 0, 3, 15)), x = 0, y = 4
  for _ in 0..1 + dice.below(12) {
    (across, up) = [(1, 0), (-1, 0), (0, 1), (0, -1)][dice.below(4)]
    (kind, depth) = (stone.Stone.all[dice.below(2)], stone.Depth(4 + dice.below(13)))
    for _ in 0..2 + dice.below(4) {
      (x, y) = ((x + across).clamp(-8, 8), (y + up).clamp(0, 9))
      drawn.lay(rectangle(126 + 3 * x, 3 * y, 3, 3), kind, depth)
    }
  }

  Rock.new(drawn)
}

// The cells that can be reached from these, by steps that are allowed.
fn reached(starts: [Int], can_step: fn(Int, Int) -> Bool) -> Set<Int> {
  var found = Set.of(starts), waiting: List<Int> = starts
  while waiting.pop() is some(from) {
    for to in grid.neighbors(from) {
      if found.has(to) or not can_step(from, to) { continue }
      found.add(to)
      waiting.push(to)
    }
  }

  found
}

// The cells that would fall if these joints were cut.
fn held_by(rock: Rock, cells: [Int], is_cut: fn(Int, Int) -> Bool) -> List<Int> {
  grounded = cells.filter(at => grid.is_on_ground(at))
  left = reached(grounded, (from, to) => rock.standing[to] > 0 and not is_cut(from, to))
  cells.filter(at => not left.has(at))
}

// How hard all that a neck holds up leans on it, where more than 1 is too hard. The neck is in one
// line, and stands on the cells that are `onward` from its own.
fn lean_on(rock: Rock, cells: [Int], neck: [Int], onward: Int) -> F64 {
  held = held_by(rock, cells, (from, to) => neck.has(to) and from == to + onward)
  if not neck.all(
    at => held.has(at) and rock.standing[at + onward] > 0 and not held.has(at + onward)
  ) {
    return 0
  }

  weight = held.sum(at => rock.weight(at))
  middle = held.sum(at => rock.weight(at) * F64(at % 256)) / weight
  (first, last) = (neck.min() else panic("no neck"), neck.max() else panic("no neck"))
  overhang = max(F64(first % 256) - middle, middle - F64(last % 256)) - 0.5
  length = last % 256 - first % 256 + last / 256 - first / 256 + 1
  max(overhang, 0) * weight / F64(70 * neck.sum(at => rock.standing[at]) * length)
}

// The row or the column, numbered so that it's one more at the cell that's `onward`.
fn line_of(at: Int, onward: Int) -> Int {
  if onward == -256 { -(at / 256) } else { at % 256 * onward }
}

// Tries the neck of each piece on one side of each level or upright line.
fn hardest_lean(rock: Rock, cells: [Int], onward: Int) -> F64 {
  var hardest = 0.0
  for line in Set.of(cells.map(at => line_of(at, onward))) {
    var edge = cells.filter(at => line_of(at, onward) == line)
    while edge.first() is some(start) {
      piece = reached([start], (_, to) => rock.standing[to] > 0 and line_of(to, onward) <= line)
      held = Set.of(held_by(rock, cells, (_, to) => piece.has(to)))
      neck = edge.filter(
        at => piece.has(at) and rock.standing[at + onward] > 0 and not held.has(at + onward)
      )
      if not neck.is_empty() { hardest = max(hardest, lean_on(rock, cells, neck, onward)) }
      edge.retain(at => not piece.has(at))
    }
  }

  hardest
}

test "in any shape, what snaps is the neck that's leaned on hardest by all that it holds up" (
  seed: u32,
) {
  set_time_limit(2m)
  rock = wandering_bar(seed)
  cells = List.filled_by(grid.cell_count, at => at).filter(at => rock.standing[at] > 0)
  ways = [-256, 1, -1]
  hardest = ways.map(onward => hardest_lean(rock, cells, onward)).max() else 0

  snapped = snapping_neck(rock).map(at => Int(at))
  if snapped.is_empty() {
    expect hardest <= 1 + 1e-9
  } else {
    expect ways.any(onward => lean_on(rock, cells, snapped, onward) >= max(hardest, 1) - 1e-9)
  }
}

test "a leg that hangs from two necks at once props up neither" {
  necks = rectangle(150, 0, 2, 42) + rectangle(146, 0, 2, 34)
  spans = rectangle(130, 40, 20, 2) + rectangle(134, 32, 12, 2)

  // The two halves only meet at the foot of the leg, which is lower than the necks' thinnest place.
  leg = rectangle(128, 6, 2, 36) + rectangle(132, 6, 2, 28) + rectangle(122, 2, 18, 4)
  var drawn = sandstone(necks + spans + leg)
  drawn.erase(rectangle(146, 10, 6, 1), 2)
  expect snapping_neck(Rock.new(drawn)) == rectangle(146, 10, 2, 1) + rectangle(150, 10, 2, 1)
}
