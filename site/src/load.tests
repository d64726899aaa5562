import ./collapse
import ./sketch { cell, gateway, great_gateway, rectangle, sandstone }

test "each cell of a pillar carries itself and all that's above it" {
  load = Load.new(Rock.new(sandstone(rectangle(9, 0, 1, 20))))
  expect [0, 10, 19].all(y => 19 - y <= load.squeezes[cell(9, y)] <= 20 - y)
}

test "the legs of a gateway share its weight, and the middle of its roof is slack" {
  load = Load.new(Rock.new(gateway()))

  // Each leg is 8 wide, and at this height holds 20 rows of itself and half of 600 cells.
  expect [cell(103, 10), cell(156, 10)].all(leg => 52 <= load.squeezes[leg] <= 63)
  expect load.squeezes[cell(130, 30)] < 3
  expect load.flow(cell(115, 33)).x < 0 and load.flow(cell(145, 33)).x > 0
}

test "what's left beside a notch is squeezed harder" {
  var rock = Rock.new(sandstone(rectangle(9, 0, 8, 40)))
  var load = Load.new(rock)
  before = load.squeezes[cell(15, 10)]
  rock.break_off(rectangle(9, 10, 6, 1))
  load.update(rock)
  expect load.squeezes[cell(15, 10)] > 3 * before
}

test "rock that has thinned is squeezed harder, and so is rock under a heavy cap" {
  var drawn = sandstone(rectangle(9, 0, 1, 21) + rectangle(19, 0, 1, 11))
  drawn.erase([cell(9, 10)], 4)
  drawn.lay(rectangle(19, 11, 1, 10), :caprock)
  load = Load.new(Rock.new(drawn))

  // Four grains carry themselves and 160 more, and sixteen carry themselves and the weight of 240.
  expect 40 <= load.squeezes[cell(9, 10)] <= 41 and 15 <= load.squeezes[cell(19, 10)] <= 16
}

test "load steers around a crack, and leaves the rock beneath it slack" {
  var drawn = sandstone(rectangle(9, 0, 40, 40))
  drawn.vein(rectangle(19, 20, 20, 2), :crack)
  load = Load.new(Rock.new(drawn))
  expect 3 * load.squeezes[cell(29, 19)] < load.squeezes[cell(16, 19)]
}

test "the cell under a tower is the tightest in its beam, though it passes weight both ways" {
  posts = rectangle(100, 0, 1, 10) + rectangle(110, 0, 1, 10)
  load =
    Load.new(Rock.new(sandstone(posts + rectangle(100, 10, 11, 1) + rectangle(105, 11, 1, 60))))

  // It carries all 61 cells, and its neighbors carry about half each.
  expect load.squeezes[cell(105, 10)] == 27
  expect [cell(104, 10), cell(106, 10)].all(beside => load.squeezes[beside] == 14)
}

test "a leg that's been cut through hangs slack at once" {
  var rock = Rock.new(
    sandstone(rectangle(40, 0, 40, 60) + rectangle(140, 0, 90, 60) + rectangle(40, 60, 190, 40))
  )
  var load = Load.new(rock)
  rock.break_off(rectangle(40, 17, 40, 3))
  load.update(rock)
  expect rectangle(40, 20, 40, 20).all(place => load.squeezes[place] < 15)
}

type Near = Int where 0 <= it < 12

test "all of the weight reaches the ground, whatever the shape" (
  holes: List<(Near, Near)>,
  veins: List<(Near, Near, stone.Stone)>,
) {
  var drawn = sandstone(rectangle(9, 0, 12, 12))
  for (x, y) in holes { drawn.erase([cell(9 + x, y)]) }
  for (x, y, kind) in veins { drawn.vein([cell(9 + x, y)], kind) }
  rock = Rock.new(drawn)

  // The second of these has no estimate of the sag at all.
  var load = each(Load.new(rock), Load {})
  load.pass_weight_on(rock, joints_of(rock))
  weight = rectangle(9, 0, 12, 12).sum(place => rock.weight(place))
  expect load.received[..width].sum().is_near(weight, 1e-6)
}

// The claims order grains by their squeeze, and this ties that to the weight that they carry. The
// least share is that of weight which goes mostly sideways. Rock that hangs is pulled, not
// squeezed.
test "a grain that doesn't hang is squeezed by the weight that it carries, whatever the shape" (
  holes: List<(Near, Near)>,
  towers: List<(Near, Near)>,
) {
  var drawn = sandstone(rectangle(9, 0, 12, 12))
  for (x, y) in holes { drawn.erase(rectangle(9 + x, y, 2, 1)) }
  for (x, tall) in towers { drawn.lay(rectangle(9 + x, 12, 1, tall * 8), :sandstone) }
  rock = Rock.new(drawn)
  load = Load.new(rock)
  for place, grains in rock.standing {
    if grains == 0 { continue }
    if rock.standing[place + width] > 0 and load.sag[place + width] <= load.sag[place] { continue }
    carried = (load.received[place] + rock.weight(place)) / F64(grains)
    expect 0.4 * carried - 1 < F64(load.squeezes[place]) <= carried + 1e-6
  }
}

type Thin = Int where 1 <= it <= 3

// A sheet of thin rock with slots in it, beside a wall that has nearly all of the weight.
fn sheet_and_wall(depth: Thin, slots: [(Near, Near, Bool)]) -> Rock {
  var drawn = sandstone(rectangle(60, 0, 190, 120))
  drawn.lay(rectangle(9, 0, 48, 96), :sandstone, depth)
  for (x, y, is_level) in slots.first_items(6) {
    (wide, tall) = if is_level { (min(24, 48 - x * 4), 1) } else { (1, 24) }
    drawn.erase(rectangle(9 + x * 4, y * 8, wide, tall))
  }

  Rock.new(drawn)
}

// `is_of` permits any estimate, and being crushed can't be undone.
test "whatever rock was there before, no load is taken to be crushing unless it is" (
  depth: Thin,
  earlier_slots: List<(Near, Near, Bool)>,
  slots: List<(Near, Near, Bool)>,
) {
  set_time_limit(3m)
  rock = sheet_and_wall(depth, slots)
  load = Load.new(rock, similar: Load.new(sheet_and_wall(depth, earlier_slots)))
  var settled = Load.new(rock)
  for _ in 0..12 { settled.update(rock) }
  crushed = rectangle(9, 0, 241, 120).filter(at => load.squeezes[at] >= crushing_squeeze)
  expect crushed.all(at => (settled.squeezes[at] - load.squeezes[at]).abs() <= 2)
}

test "a hanging column pulls by all that's below, for each grain, and that gives it no grip" {
  var drawn = great_gateway()
  drawn.lay([cell(128, 79)], :sandstone, 1)
  drawn.lay(rectangle(128, 75, 1, 4), :caprock)
  load = Load.new(Rock.new(drawn))
  expect rectangle(128, 75, 1, 5).map(at => load.pulls[at]) == [1, 3, 4, 6, 97]
  expect rectangle(128, 75, 1, 5).all(at => load.squeezes[at] == 0)
  expect rectangle(68, 0, 30, 60).all(at => load.pulls[at] == 0)
}

type Gap = Int where 3 <= it <= 12

// A wall that's slit from the top and the bottom by turns, so that all of its weight has to wind up
// and down to one end. The estimate is slowest to settle on rock like this.
fn maze(gap: Gap) -> Rock {
  var drawn = sandstone(rectangle(20, 0, 210, 110))
  for k in 0..200 / gap { drawn.erase(rectangle(22 + k * gap, k % 2, 1, 109)) }
  drawn.erase(rectangle(22, 0, 208, 1))
  Rock.new(drawn)
}

test "however long the loads take to settle, rock waits for them, and then breaks where they say" {
  set_time_limit(5m)
  rock = maze(each(3, 6, 12))
  var load = Load.new(rock)
  expect load.is_too_much() and not load.is_settled
  for _ in 0..12 {
    if load.is_settled { break }
    expect collapse.torn_cells(load).is_empty()
    expect collapse.crushed_or_leaning_cells(rock, load)
      == collapse.crushed_or_leaning_cells(rock, Load {})
    load.update(rock)
  }

  var exact = copy load
  for _ in 0..10 {
    sag.improve(edit exact.sag, weights_of(rock), joints_of(rock), 0)
  }

  exact.pass_weight_on(rock, joints_of(rock))
  wall = rectangle(20, 0, 210, 110)
  expect collapse.torn_cells(load) == wall.filter(at => exact.pulls[at] >= 120)
  expect wall.all(at => (exact.squeezes[at] - load.squeezes[at]).abs() <= 1)
}
