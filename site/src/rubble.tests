import ./sketch { rectangle, sandstone }

// Returns the cells that crumble meanwhile.
fn run(edit rubble: Rubble, seconds: F32, standing: [Cell] = []) -> List<Cell> {
  rock = sandstone(standing).grains
  var crumbled = List<Cell>()
  for step in 0..(seconds * 60).to_int_clamped() {
    rubble.step(1.0 / 60, rock, Heaps())
    if step % 5 == 0 { crumbled += rubble.break_up().map(crumb => crumb.cell) }
  }

  crumbled
}

fn rubble_of(cells: [Cell]) -> Rubble {
  var rubble = Rubble()
  rubble.gather(sandstone(cells).grains)
  rubble
}

test "each separate piece becomes one boulder, and only once" {
  cells = rectangle(20, 50, 4, 4) + rectangle(30, 50, 3, 3)
  var rubble = rubble_of(cells)
  rubble.gather(sandstone(cells).grains)
  expect rubble.boulders.map(piece => piece.cells.size) == [16, 9]
}

test "a small boulder drops to the ground and stays there" {
  var rubble = rubble_of(rectangle(100, 60, 8, 8))
  _ = run(edit rubble, 0.5)
  expect rubble.boulders[0].motion.pose.at.y.is_near(64 - 55.0 / 8, 0.5)

  _ = run(edit rubble, 4)
  expect -8 < rubble.boulders[0].motion.pose.at.y < 6
  expect rubble.boulders[0].motion.velocity.length() < 3
}

test "a slab tips off the side of the stump that it overhangs" {
  var rubble = rubble_of(rectangle(100, 20, 50, 8))
  _ = run(edit rubble, 0.6, rectangle(100, 0, 6, 20))
  expect rubble.boulders[0].motion.pose.angle < -0.1
}

test "a slab slides down a steep slope" {
  slope = List.filled_by(60, y => rectangle(60, y, 60 - y, 1)).flatten()
  var rubble = rubble_of(List.filled_by(20, y => rectangle(91 - y, 30 + y, 8, 1)).flatten())
  before = rubble.boulders[0].motion.pose.at
  _ = run(edit rubble, 0.7, slope)
  expect rubble.boulders[0].motion.pose.at.x > before.x + 2
}

test "a great slab shatters, and in the end each of its cells has crumbled once" {
  slab = rectangle(90, 50, 70, 14)
  var rubble = rubble_of(slab)
  var crumbled = run(edit rubble, 5, rectangle(110, 0, 30, 30))
  expect rubble.boulders.size > 5

  crumbled += run(edit rubble, 45, rectangle(110, 0, 30, 30))
  expect rubble.boulders.is_empty() and crumbled.sorted() == slab
}

test "a great block that lands too softly to shatter still breaks up where it lies" {
  var rubble = rubble_of(rectangle(90, 0, 60, 40))
  _ = run(edit rubble, 15)
  expect rubble.boulders.all(piece => piece.cells.size <= 130 and piece.motion.pose.at.y < 13)
}

type Place = Int where 0 <= it <= 60
type Side = Int where 1 <= it <= 40
type Slab = (Place, Place, Side, Side)

fn cells_of(slabs: [Slab]) -> List<Cell> {
  Set.of(slabs.flat_map(((x, y, wide, tall)) => rectangle(80 + x, y, wide, tall))).keys()
}

// The standing rock may be under a piece, or all around it.
test "whatever its shape and whatever is in its way, a piece comes down and crumbles to sand" (
  first: Slab,
  others: List<Slab>,
  obstacles: List<Slab>,
) {
  set_time_limit(2m)
  fallen = Set.of(cells_of([first] + others.first_items(2)))
  standing = cells_of(obstacles.first_items(3)).filter(part => not fallen.has(part))
  var rubble = rubble_of(fallen.keys())
  var crumbled = run(edit rubble, 20, standing)
  expect rubble.boulders.all(piece => piece.has_landed and piece.motion.pose.at.y < 13)

  crumbled += run(edit rubble, 35, standing)
  expect rubble.boulders.is_empty() and crumbled.sorted() == fallen.keys().sorted()
}
