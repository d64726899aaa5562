// The helpers here are shared by the tests of the world's parts, which are beside each part.
import ./landscape { Tally }
import ./load { Load }
import ./sketch { cell, gateway, great_gateway, rectangle }
import ./stone
import ./tools { Tool }

pub fn run(edit world: World, seconds: Int, mood: Mood) {
  for _ in 0..seconds * 60 { world.step(mood) }
}

fn drag(edit world: World, tool: Tool, from: Vec2, to: Vec2) {
  stroke = Stroke { tool, from, to }
  if tool.draws { world.draw([stroke]) } else { world.use(stroke) }
}

fn dab(edit world: World, tool: Tool, at: Vec2) { drag(edit world, tool, at, at) }

fn chisel(edit world: World, from: Vec2, to: Vec2) { drag(edit world, :chisel, from, to) }

// Stone that's dragged along each of these lines on bare ground.
fn drawn_along(lines: [(Vec2, Vec2)]) -> World {
  var world = World(Block {})
  world.draw(lines.map(((from, to)) => Stroke { tool: :stone, from, to }))
  world
}

// The Plain block, just after a tool has been held on its middle for three seconds.
fn plain_after(tool: Tool, mood: Mood = :calm) -> World {
  var world = World(Block {})
  world.show(:plain)
  for _ in 0..3 * 60 {
    dab(edit world, tool, vec2(128, 60))
    world.step(mood)
  }

  world
}

fn is_whole(world: World) -> Bool {
  world.land.tally() == Tally { standing: world.block.grains.sum(), loose: 0, departed: 0 }
}

// Whether two worlds differ only in the drawings that are kept, and in what the page has drawn.
pub fn are_same_moment(one: World, other: World) -> Bool {
  one == World { ..other, shelf: one.shelf, drawing: one.drawing, revision: one.revision }
}

// The places on and around a gateway.
type Across = Int where 85 <= it <= 175
type Up = Int where -5 <= it <= 60

// The claims prove the sums. This also looks for panics, and for a cell that the picture would
// show in the wrong boulder.
test "whatever the viewer does, every grain is somewhere" (
  touches: List<(Tool, Across, Up, Mood)>,
) {
  set_time_limit(3m)
  var world = World(gateway())
  for (tool, x, y, mood) in touches.first_items(8) {
    dab(edit world, tool, vec2(F32(x), F32(y)))
    for _ in 0..steps_per_round { world.step(mood) }
    land = world.land
    in_boulders = land.rubble.boulders.sum(piece => piece.cells.sum(part => land.rock.fallen[part]))
    sand = land.sand.flying.size + land.sand.heaps.columns.sum() + land.sand.departed
    expect land.rock.standing.sum() + in_boulders + sand == world.block.grains.sum()
    for piece in land.rubble.boulders {
      expect piece.cells.all(part => land.rubble.owners[part] == piece.id)
    }
  }
}

// While a drawing tool is picked

test "stone that's drawn in midair waits there, and falls when the weather starts" {
  var world = World(Block {})
  dab(edit world, :stone, vec2(100, 80))
  run(edit world, 1, :drawing)
  expect world.land.rubble.boulders[0].motion.pose.at == vec2(100, 80)

  run(edit world, 1, :calm)
  expect world.land.rubble.boulders[0].motion.pose.at.y < 55
}

test "wet rock keeps its shape while a drawing tool is picked, as it dries and its sand settles" {
  set_time_limit(2m)
  var world = plain_after(:rain, mood: each(Mood.calm, :breezy))
  before = world.land.tally().standing
  run(edit world, 10, :drawing)
  Tally { standing, loose, departed } = world.land.tally()
  expect standing == before and standing + loose + departed == world.block.grains.sum()

  // The finest dust sinks at only four cells a second.
  run(edit world, 15, :drawing)
  expect world.land.sand.flying.is_empty() and world.rain.wetness.sum() == 0
}

test "rock that can't bear its load still breaks and falls while a drawing tool is picked" {
  var world = World(gateway())
  chisel(edit world, vec2(98, 10), vec2(110, 10))
  expect world.land.rock.standing[cell(130, 35)] == 16

  run(edit world, 4, :drawing)
  expect world.land.rock.standing[cell(130, 35)] == 0
  expect world.land.rubble.boulders.any(piece => piece.has_landed)
}

// Loads and collapse

// The most by which any of the world's loads differs from the one that many updates settle on.
fn load_error(edit world: World) -> Int {
  world.land.update_load()
  var settled = Load(world.land.rock), worst = 0
  for _ in 0..20 { settled.update(world.land.rock) }
  for at, squeeze in world.land.load.squeezes {
    worst = max(worst, (squeeze - settled.squeezes[at]).abs())
  }

  worst
}

// The claims say which rock the loads are worked out for, but they start from the last one's sag.
test "the loads keep up with the rock, through weather, a cut, Again and a new block" {
  set_time_limit(2m)
  var world = World.of(:arch)
  run(edit world, 10, :breezy)
  expect load_error(edit world) <= 2

  chisel(edit world, vec2(10, 30), vec2(70, 30))
  expect load_error(edit world) <= 2

  world.start_again()
  expect load_error(edit world) <= 2

  world.show(:hoodoos)
  expect load_error(edit world) <= 2
}

test "a crack that's drawn near the edge of a sound block crushes nothing" {
  var world = World.of(:arcade)
  drag(edit world, :erase, vec2(109, 107), vec2(134, 63))
  drag(edit world, :crack, vec2(24, 73), vec2(79, 117))
  run(edit world, 1, :calm)
  expect is_whole(world)
}

test "a whole block that's cut off at its foot comes down, and is sand within a minute" {
  set_time_limit(3m)
  var world = World(Design.plain.block(1))
  chisel(edit world, vec2(0, 2), vec2(255, 2))
  expect world.land.tally().standing == 0

  run(edit world, 20, :calm)
  expect world.land.rubble.boulders.all(piece => piece.has_landed and piece.cells.size <= 130)

  run(edit world, 40, :calm)
  expect world.land.rubble.boulders.is_empty() and world.land.rock.fallen.sum() == 0
}

test "a fresh Arch still stands with one leg cut through" {
  set_time_limit(3m)
  var world = World.of(:arch)
  chisel(edit world, vec2(0, 20), vec2(128, 20))
  standing = world.land.tally().standing
  run(edit world, 5, :calm)
  expect world.land.tally().standing == standing and world.land.rock.standing[cell(60, 30)] > 0
}

test "an arch with one leg hanging topples off a thin neck, and stands on a thick one" {
  set_time_limit(3m)
  (is_mirrored, is_thin) = (each(false, true), each(true, false))
  [left, right, cut_from, cut_to, notch_from, notch_to] = [
    F32(120),
    150,
    106,
    133,
    136,
    if is_thin { 150 } else { 140 },
  ].map(x => if is_mirrored { 256 - x } else { x }) else panic("a place is missing")

  var world = drawn_along([
    (vec2(left, 0), vec2(left, 30)),
    (vec2(left, 30), vec2(right, 30)),
    (vec2(right, 30), vec2(right, 0)),
  ])
  chisel(edit world, vec2(cut_from, 4), vec2(cut_to, 4))
  run(edit world, 2, :calm)
  expect world.land.original == 24_478 and world.land.tally().standing == 22_810

  chisel(edit world, vec2(notch_from, 12), vec2(notch_to, 12))
  run(edit world, 5, :calm)
  Tally { standing, loose, departed } = world.land.tally()
  expect if is_thin { standing < 4_000 } else { standing == 22_698 }
  expect standing + loose + departed == 24_478
}

test "two legs that hang on either side of a thin neck balance each other" {
  set_time_limit(3m)
  legs = [F32(98), 128, 158].map(x => (vec2(x, 0), vec2(x, 30)))
  var world = drawn_along(legs + [(vec2(98, 30), vec2(158, 30))])
  expect world.land.original == 38_652

  for (from, to, y) in [(84, 111, 4), (172, 145, 4), (114, 119, 12), (142, 137, 12)] {
    chisel(edit world, vec2(F32(from), F32(y)), vec2(F32(to), F32(y)))
  }

  run(edit world, 30, :calm)
  expect world.land.tally().standing == 34_948
}

// Hanging rock

// A column that hangs from a single grain, under the middle of the great gateway's lintel.
fn pendant(kind: stone.Stone, length: Int) -> Block {
  var block = great_gateway()
  block.lay([cell(128, 79)], :sandstone, 1)
  block.lay(rectangle(128, 79 - length, 1, length), kind)
  block
}

// A square that hangs in the same place, on a neck 3 cells wide and 4 long.
fn hanging_square(side: Int) -> Block {
  var block = great_gateway()
  block.lay(rectangle(127, 76, 3, 4) + rectangle(128 - side / 2, 76 - side, side, side), :sandstone)
  block
}

test "what hangs by a pull of less than 120 stays" {
  set_time_limit(3m)
  var world = World(each(pendant(:sandstone, 7), pendant(:caprock, 4), hanging_square(10)))
  run(edit world, 10, :calm)
  expect is_whole(world)
}

test "what hangs by a greater pull waits while it's being drawn, and then falls within a second" {
  set_time_limit(3m)
  var world = World(each(pendant(:sandstone, 8), pendant(:caprock, 6), hanging_square(30)))
  run(edit world, 2, :drawing)
  expect is_whole(world)

  // Once the block isn't fresh, picking a drawing tool doesn't save it.
  world.step(:calm)
  run(edit world, 1, each(Mood.calm, :drawing))
  expect rectangle(98, 0, 60, 79).all(at => world.land.rock.standing[at] == 0)
  expect rectangle(68, 82, 120, 28).all(at => world.land.rock.standing[at] == 16)
  Tally { standing, loose, departed } = world.land.tally()
  expect standing + loose + departed == world.block.grains.sum()
}

test "a lopsided slab that only hangs from a neck goes by its pull" {
  set_time_limit(3m)
  (slab, expected) = each(
    (rectangle(110, 66, 20, 10), Tally { standing: 137_792, loose: 0, departed: 0 }),
    (rectangle(110, 56, 20, 20), Tally { standing: 134_400, loose: 6_592, departed: 0 }),
  )

  var block = great_gateway()
  block.lay(rectangle(110, 76, 3, 4) + slab, :sandstone)
  var world = World(block)
  run(edit world, 10, :calm)
  expect world.land.tally() == expected
}

test "a piece that's chiseled out, but for a thin neck at its top, is loose within two seconds" {
  var world = World(Design.plain.block(1))
  chisel(edit world, vec2(108, 55), vec2(124.5, 55))
  chisel(edit world, vec2(148, 55), vec2(131.5, 55))
  chisel(edit world, vec2(108, 15), vec2(108, 55))
  chisel(edit world, vec2(148, 15), vec2(148, 55))
  chisel(edit world, vec2(108, 15), vec2(148, 15))
  piece = rectangle(112, 19, 32, 32)
  expect piece.all(at => world.land.rock.standing[at] == 16)

  world.land.update_load()
  pulls = copy world.land.load.pulls
  run(edit world, 2, :calm)
  expect piece.all(at => world.land.rock.standing[at] == 0)
  for at in rectangle(108, 58, 40, 20) {
    expect world.land.rock.standing[at] == (if pulls[at] >= 120 { 0 } else { 16 })
  }

  Tally { standing, loose, departed } = world.land.tally()
  expect loose > 18_000 and standing + loose + departed == Design.plain.block(1).grains.sum()
}
