import ./landscape { Tally }
import ./load { Load }
import ./rubble { Rubble }
import ./sketch { cell, gateway, great_gateway, rectangle, sandstone }
import ./stone
import ./tools { Tool }

fn run(edit world: World, seconds: Int, mood: Mood) {
  for _ in 0..seconds * 60 { world.step(mood) }
}

fn drag(edit world: World, tool: Tool, from: Vec2, to: Vec2) {
  stroke = Stroke { tool, from, to }
  if tool.draws { world.draw([stroke]) } else { world.use(stroke) }
}

fn dab(edit world: World, tool: Tool, at: Vec2) { drag(edit world, tool, at, at) }

fn chisel(edit world: World, from: Vec2, to: Vec2) { drag(edit world, :chisel, from, to) }

test "stone that's drawn in midair waits there, and falls when the weather starts" {
  var world = World(Block {})
  dab(edit world, :stone, vec2(100, 80))
  run(edit world, 1, :drawing)
  expect world.land.rubble.boulders[0].motion.pose.at == vec2(100, 80)

  run(edit world, 1, :calm)
  expect world.land.rubble.boulders[0].motion.pose.at.y < 55
}

test "drawing on weathered rock makes a new block of what's standing" {
  var world = World(gateway())
  run(edit world, 5, :breezy)
  standing = world.land.tally().standing
  expect standing < world.land.original

  dab(edit world, :seam, vec2(130, 35))
  expect world.land.original == standing and world.land.tally().standing == standing
  expect world.land.rock.stones[cell(130, 35)] == :seam
}

test "a stroke that misses the rock doesn't lose the block as it was drawn" {
  var world = World(gateway())
  run(edit world, 2, :breezy)
  (tool, at) = each(
    (Tool.seam, vec2(130, 90)),
    (Tool.crack, vec2(130, 10)),
    (Tool.erase, vec2(30, 60)),
    (Tool.stone, vec2(130, -25)),
    (Tool.cap, vec2(-20, 60)),
  )
  dab(edit world, tool, at)
  world.start_again()
  expect world.land.rock.standing == gateway().grains
}

test "a chisel that takes no rock doesn't change how the block wears" {
  var left_alone = World(gateway()), clicked = World(gateway())
  for _ in 0..60 {
    dab(edit clicked, :chisel, vec2(130, 90))
    clicked.step(:breezy)
    left_alone.step(:breezy)
  }

  expect clicked.land == left_alone.land
}

test "in a calm, rock only wears where the viewer blows" {
  var world = World(gateway())
  for _ in 0..4 {
    dab(edit world, :wind, vec2(100, 35))
    run(edit world, 1, :calm)
  }

  expect world.land.rock.standing[cell(100, 39)] < 16
  expect world.land.rock.standing[cell(159, 39)] == 16
}

test "starting again puts back the block as it was drawn" {
  var world = World(gateway())
  dab(edit world, :chisel, vec2(104, 10))
  run(edit world, 2, :breezy)
  world.start_again()
  expect world.land.rock.standing == gateway().grains and world.land.tally().loose == 0
}

test "a ready-made block that has worn away gives way to the next, but the viewer's own doesn't" {
  var ready_made = World { ..World(Block {}), successor: :hoodoos }
  var drawn = World { ..World(sandstone([cell(9, 0)])), successor: :hoodoos }
  dab(edit drawn, :erase, vec2(9, 0))
  run(edit ready_made, 4, :breezy)
  expect ready_made.storm > 0.7 and ready_made.land.original == 0

  run(edit ready_made, 3, :breezy)
  run(edit drawn, 7, :breezy)
  expect ready_made.storm == 0 and ready_made.block == Design.hoodoos.block(1)
  expect drawn.storm == 0 and drawn.land.original == 0
}

// The Plain block, just after a tool has been held on its middle for three seconds.
fn plain_after(tool: Tool, mood: Mood = :calm) -> World {
  var world = World(Block {})
  world.show(:plain)
  for _ in 0..3 * 60 {
    dab(edit world, tool, vec2(128, 60))
    world.step(mood)
  }

  world
}

fn is_whole(world: World) -> Bool {
  world.land.tally() == Tally { standing: world.block.grains.sum(), loose: 0, departed: 0 }
}

test "a block that's put back after rain is dry, and stays whole" {
  set_time_limit(2m)
  var world = plain_after(:rain)
  run(edit world, 3, :calm)
  world.start_again()
  run(edit world, each(0, 60), :drawing)
  expect world.rain.wetness.all(wet => wet == 0)

  run(edit world, 10, :calm)
  expect is_whole(world)
}

test "a new block isn't touched by the last one's rain or wind" {
  set_time_limit(2m)
  var world = plain_after(each(Tool.rain, :wind))
  world.show(:arch)
  run(edit world, 10, :calm)
  expect is_whole(world)
}

test "the block that starts with a dab on wet rock stays whole" {
  set_time_limit(2m)
  var world = plain_after(:rain)
  dab(edit world, :seam, vec2(80, 40))
  run(edit world, 10, :calm)
  expect is_whole(world)
}

test "rock goes on wearing after the rain, for as long as it's wet" {
  set_time_limit(2m)
  var world = plain_after(:rain)
  for _ in 0..6 {
    before = world.land.tally().standing
    run(edit world, 1, :calm)
    expect world.land.tally().standing < before
  }
}

test "wet rock keeps its shape while a drawing tool is picked, as it dries and its sand settles" {
  set_time_limit(2m)
  var world = plain_after(:rain, mood: each(Mood.calm, :breezy))
  before = world.land.tally().standing
  run(edit world, 10, :drawing)
  Tally { standing, loose, departed } = world.land.tally()
  expect standing == before and standing + loose + departed == world.block.grains.sum()

  // The finest dust sinks at only four cells a second.
  run(edit world, 15, :drawing)
  expect world.land.sand.flying.is_empty() and world.rain.wetness.sum() == 0
}

test "rock that can't bear its load still breaks and falls while a drawing tool is picked" {
  var world = World(gateway())
  chisel(edit world, vec2(98, 10), vec2(110, 10))
  expect world.land.rock.standing[cell(130, 35)] == 16

  run(edit world, 4, :drawing)
  expect world.land.rock.standing[cell(130, 35)] == 0
  expect world.land.rubble.boulders.any(piece => piece.has_landed)
}

test "a whole block that's cut off at its foot comes down, and is sand within a minute" {
  set_time_limit(3m)
  var world = World(Design.plain.block(1))
  chisel(edit world, vec2(0, 2), vec2(255, 2))
  expect world.land.tally().standing == 0

  run(edit world, 20, :calm)
  expect world.land.rubble.boulders.all(piece => piece.has_landed and piece.cells.size <= 130)

  run(edit world, 40, :calm)
  expect world.land.rubble.boulders.is_empty() and world.land.rock.fallen.sum() == 0
}

type Across = Int where 85 <= it <= 175
type Up = Int where -5 <= it <= 60

// The claims prove the sums. This also looks for panics, and for a cell that the picture would
// show in the wrong boulder.
test "whatever the viewer does, every grain is somewhere" (
  touches: List<(Tool, Across, Up, Mood)>,
) {
  set_time_limit(3m)
  var world = World(gateway())
  for (tool, x, y, mood) in touches.first_items(8) {
    dab(edit world, tool, vec2(F32(x), F32(y)))
    for _ in 0..steps_per_round { world.step(mood) }
    land = world.land
    in_boulders = land.rubble.boulders.sum(piece => piece.cells.sum(part => land.rock.fallen[part]))
    sand = land.sand.flying.size + land.sand.heaps.columns.sum() + land.sand.departed
    expect land.rock.standing.sum() + in_boulders + sand == world.block.grains.sum()
    for piece in land.rubble.boulders {
      expect piece.cells.all(part => land.rubble.owners[part] == piece.id)
    }
  }
}

test "a stroke just before Again or New block lands on the old block" {
  (tool, request) = (each(Tool.all), each(Request.start_again, :show(:plain)))
  var world = World(gateway())
  drag(edit world, tool, vec2(110, 35), vec2(150, 35))
  world.respond(request)
  for _ in 0..4 * steps_per_round { world.step(:calm) }
  expect world.rain.clouds.is_empty() and world.land.rock.wear.sum() == 0

  // Again keeps what has just been drawn, as it keeps the rest of the drawing.
  if request == :start_again {
    expect (world.block == gateway()) == not tool.draws
    expect tool.draws or is_whole(world)
  } else {
    expect world.block == Design.plain.block(1) and is_whole(world)
  }
}

// Each of the ways in which a block can start.
type Start = again | new_block | sandstorm | drawing

test "however a block starts, no weather from before then touches it" (
  touches: List<(Tool, Across, Up, Mood)>,
  start: Start,
  is_drawing: Bool,
) {
  set_time_limit(3m)

  // A sandstorm only comes once there's nothing left standing.
  var world = World(if start == :sandstorm { Block {} } else { gateway() })
  for (tool, x, y, mood) in touches.first_items(6) {
    if tool.draws and start == :sandstorm { continue }
    dab(edit world, tool, vec2(F32(x), F32(y)))
    for _ in 0..6 * steps_per_round { world.step(mood) }
  }

  match start {
    :again => world.start_again()
    :new_block => world.show(:arch)
    :drawing => dab(edit world, :stone, vec2(30, 0))
    :sandstorm => {
      (world.successor, world.storm) = (:arch, 1)
      for _ in 0..steps_per_round { world.step(:breezy) }
      expect world.land.original > 0
    }
  }

  for _ in 0..6 * steps_per_round {
    expect world.rain.clouds.is_empty() and world.rain.drops.is_empty()
    expect world.wind.gusts.is_empty() and world.rain.wetness.sum() == 0
    expect world.land.rock.wear.sum() == 0
    world.step(if is_drawing { :drawing } else { :calm })
  }
}

test "the breeze and its showers keep their time when a block starts" {
  var left_alone = World { ..World(Block {}), steps: 85 * 60 }
  run(edit left_alone, 1, :breezy)
  var restarted = copy left_alone
  restarted.start_again()
  run(edit left_alone, 1, :breezy)
  run(edit restarted, 1, :breezy)
  expect restarted.wind.at(vec2(128, 60)) == left_alone.wind.at(vec2(128, 60))
  expect restarted.rain.clouds == left_alone.rain.clouds and restarted.rain.clouds.size == 1
}

test "a shower stops wearing the rock when the breeze is turned off" {
  set_time_limit(2m)
  var world = World { ..World(Design.plain.block(1)), steps: 88 * 60 }
  run(edit world, 3, :breezy)
  run(edit world, 1, :calm)
  expect world.rain.wetness.sum() > 100

  before = world.land.tally().standing
  run(edit world, 5, :calm)
  expect world.land.tally().standing == before
}

// The seconds in which the first shower is over the gateway, and a few on either side.
type Second = Int where 86 <= it <= 94

test "whenever the breeze is off, rock that the viewer leaves alone takes no weather" (
  start: Second,
  moods: List<Mood>,
) {
  set_time_limit(3m)
  var world = World { ..World(gateway()), steps: start * 60 }
  run(edit world, 1, :breezy)
  for mood in moods.first_items(4) {
    before = copy world.land.rock.wear
    for _ in 0..6 * steps_per_round { world.step(mood) }
    if mood != :breezy {
      expect rectangle(100, 0, 60, 40).all(at => world.land.rock.wear[at] <= before[at])
    }
  }
}

test "with the breeze off, the viewer's rain wears the rock, even if it starts in a shower" {
  var world = World { ..World(gateway()), steps: 85 * 60 }
  run(edit world, 1, :breezy)
  before = world.land.tally().standing
  var aim = world.rain.clouds[0].target
  for _ in 0..2 * 60 {
    aim = aim.mix(vec2(130, 35), 0.2)
    dab(edit world, :rain, aim)
    world.step(:calm)
  }

  expect world.rain.clouds.size == 1 and world.land.tally().standing < before - 100
}

test "a shower that passes doesn't carry off the viewer's rain" {
  var world = World { ..World(gateway()), steps: 87 * 60 }
  for _ in 0..4 * 60 {
    dab(edit world, :rain, vec2(104, 15))
    world.step(:breezy)
    expect world.rain.clouds.any(cloud => cloud.target == vec2(104, 15))
  }
}

// How many separate pieces of standing rock a level line crosses.
fn pieces_at(world: World, y: Int) -> Int {
  standing = world.land.rock.standing
  rectangle(1, y, 254, 1).count(part => standing[part] > 0 and standing[part - 1] == 0)
}

// How many pieces the rock above a level line would be in, if it were cut off there.
fn bodies_above(world: World, y: Int) -> Int {
  var above = copy world.land.rock.standing, pieces = Rubble()
  above[..cell(0, y)].fill(0)
  pieces.gather(above)
  pieces.boulders.size
}

test "left to the breeze, the ready-made blocks become what they're named for" {
  set_time_limit(3m)
  (design, legs, bodies) = each((Design.arch, 2, 1), (:windows, 3, 1), (:hoodoos, 5, 5))
  var world = World.of(design)
  run(edit world, 60, :breezy)
  expect pieces_at(world, 36) == legs and bodies_above(world, 36) == bodies
  expect pieces_at(world, 74) >= 1 and world.land.tally().standing > world.land.original / 3
}

// The second seed is the one that follows the page's first Arch.
test "left to the breeze, the Arcade becomes five pillars that branch into seven under one roof" {
  set_time_limit(3m)
  var world = World(Design.arcade.block(each(0, 1)))
  expect pieces_at(world, 30) == 1 and pieces_at(world, 66) == 1

  run(edit world, 60, :breezy)
  expect pieces_at(world, 30) == 5 and pieces_at(world, 66) == 7
  expect bodies_above(world, 66) == 1
}

test "left to the breeze, a ready-made block lasts from four to ten minutes" {
  set_time_limit(10m)
  var world = World.of(each(Design.arch, :arcade, :hoodoos, :windows)), seconds = 0
  while world.blocks_shown == 0 and seconds <= 10 * 60 {
    run(edit world, 1, :breezy)
    seconds += 1
  }

  expect 4 * 60 <= seconds <= 10 * 60
}

// The most by which any of the world's loads differs from the one that many updates settle on.
fn load_error(edit world: World) -> Int {
  world.land.update_load()
  var settled = Load(world.land.rock), worst = 0
  for _ in 0..20 { settled.update(world.land.rock) }
  for at, squeeze in world.land.load.squeezes {
    worst = max(worst, (squeeze - settled.squeezes[at]).abs())
  }

  worst
}

// The claims say which rock the loads are worked out for, but they start from the last one's sag.
test "the loads keep up with the rock, through weather, a cut, Again and a new block" {
  set_time_limit(2m)
  var world = World.of(:arch)
  run(edit world, 10, :breezy)
  expect load_error(edit world) <= 2

  chisel(edit world, vec2(10, 30), vec2(70, 30))
  expect load_error(edit world) <= 2

  world.start_again()
  expect load_error(edit world) <= 2

  world.show(:hoodoos)
  expect load_error(edit world) <= 2
}

test "a crack that's drawn near the edge of a sound block crushes nothing" {
  var world = World.of(:arcade)
  drag(edit world, :erase, vec2(109, 107), vec2(134, 63))
  drag(edit world, :crack, vec2(24, 73), vec2(79, 117))
  run(edit world, 1, :calm)
  expect is_whole(world)
}

test "a piece that's chiseled out, but for a thin neck at its top, is loose within two seconds" {
  var world = World(Design.plain.block(1))
  chisel(edit world, vec2(108, 55), vec2(124.5, 55))
  chisel(edit world, vec2(148, 55), vec2(131.5, 55))
  chisel(edit world, vec2(108, 15), vec2(108, 55))
  chisel(edit world, vec2(148, 15), vec2(148, 55))
  chisel(edit world, vec2(108, 15), vec2(148, 15))
  piece = rectangle(112, 19, 32, 32)
  expect piece.all(at => world.land.rock.standing[at] == 16)

  world.land.update_load()
  pulls = copy world.land.load.pulls
  run(edit world, 2, :calm)
  expect piece.all(at => world.land.rock.standing[at] == 0)
  for at in rectangle(108, 58, 40, 20) {
    expect world.land.rock.standing[at] == (if pulls[at] >= 120 { 0 } else { 16 })
  }

  Tally { standing, loose, departed } = world.land.tally()
  expect loose > 18_000 and standing + loose + departed == Design.plain.block(1).grains.sum()
}

// A column that hangs from a single grain, under the middle of the great gateway's lintel.
fn pendant(kind: stone.Stone, length: Int) -> Block {
  var block = great_gateway()
  block.lay([cell(128, 79)], :sandstone, 1)
  block.lay(rectangle(128, 79 - length, 1, length), kind)
  block
}

// A square that hangs in the same place, on a neck 3 cells wide and 4 long.
fn hanging_square(side: Int) -> Block {
  var block = great_gateway()
  block.lay(rectangle(127, 76, 3, 4) + rectangle(128 - side / 2, 76 - side, side, side), :sandstone)
  block
}

test "what hangs by a pull of less than 120 stays" {
  set_time_limit(3m)
  var world = World(each(pendant(:sandstone, 7), pendant(:caprock, 4), hanging_square(10)))
  run(edit world, 10, :calm)
  expect is_whole(world)
}

test "what hangs by a greater pull waits while it's being drawn, and then falls within a second" {
  set_time_limit(3m)
  var world = World(each(pendant(:sandstone, 8), pendant(:caprock, 6), hanging_square(30)))
  run(edit world, 2, :drawing)
  expect is_whole(world)

  // Once the block isn't fresh, picking a drawing tool doesn't save it.
  world.step(:calm)
  run(edit world, 1, each(Mood.calm, :drawing))
  expect rectangle(98, 0, 60, 79).all(at => world.land.rock.standing[at] == 0)
  expect rectangle(68, 82, 120, 28).all(at => world.land.rock.standing[at] == 16)
  Tally { standing, loose, departed } = world.land.tally()
  expect standing + loose + departed == world.block.grains.sum()
}

test "a fresh Arch still stands with one leg cut through" {
  set_time_limit(3m)
  var world = World.of(:arch)
  chisel(edit world, vec2(0, 20), vec2(128, 20))
  standing = world.land.tally().standing
  run(edit world, 5, :calm)
  expect world.land.tally().standing == standing and world.land.rock.standing[cell(60, 30)] > 0
}

// Stone that's dragged along each of these lines on bare ground.
fn drawn_along(lines: [(Vec2, Vec2)]) -> World {
  var world = World(Block {})
  world.draw(lines.map(((from, to)) => Stroke { tool: :stone, from, to }))
  world
}

test "an arch with one leg hanging topples off a thin neck, and stands on a thick one" {
  set_time_limit(3m)
  (is_mirrored, is_thin) = (each(false, true), each(true, false))
  [left, right, cut_from, cut_to, notch_from, notch_to] = [
    F32(120),
    150,
    106,
    133,
    136,
    if is_thin { 150 } else { 140 },
  ].map(x => if is_mirrored { 256 - x } else { x }) else panic("a place is missing")

  var world = drawn_along([
    (vec2(left, 0), vec2(left, 30)),
    (vec2(left, 30), vec2(right, 30)),
    (vec2(right, 30), vec2(right, 0)),
  ])
  chisel(edit world, vec2(cut_from, 4), vec2(cut_to, 4))
  run(edit world, 2, :calm)
  expect world.land.original == 24_478 and world.land.tally().standing == 22_810

  chisel(edit world, vec2(notch_from, 12), vec2(notch_to, 12))
  run(edit world, 5, :calm)
  Tally { standing, loose, departed } = world.land.tally()
  expect if is_thin { standing < 4_000 } else { standing == 22_698 }
  expect standing + loose + departed == 24_478
}

test "two legs that hang on either side of a thin neck balance each other" {
  set_time_limit(3m)
  legs = [F32(98), 128, 158].map(x => (vec2(x, 0), vec2(x, 30)))
  var world = drawn_along(legs + [(vec2(98, 30), vec2(158, 30))])
  expect world.land.original == 38_652

  for (from, to, y) in [(84, 111, 4), (172, 145, 4), (114, 119, 12), (142, 137, 12)] {
    chisel(edit world, vec2(F32(from), F32(y)), vec2(F32(to), F32(y)))
  }

  run(edit world, 30, :calm)
  expect world.land.tally().standing == 34_948
}

test "a drawing changes while it's fresh, and a stroke on its remains begins another" {
  set_time_limit(2m)
  var world = World(Block {})
  for (tool, at) in [
    (Tool.stone, vec2(100, 8)),
    (Tool.cap, vec2(100, 20)),
    (Tool.seam, vec2(96, 6)),
    (Tool.crack, vec2(104, 6)),
    (Tool.stone, vec2(180, 80)),
  ] {
    dab(edit world, tool, at)
    world.step(:drawing)
  }

  first = copy world.block
  expect world.shelf.numbers() == [1] and world.land.rock.fallen.sum() > 0

  dab(edit world, :chisel, vec2(108, 8))
  run(edit world, 3, :breezy)
  dab(edit world, :seam, vec2(100, 20))
  expect world.shelf.numbers() == [2, 1] and world.shelf.block_of(1) == first

  second = copy world.block
  run(edit world, 1, :breezy)
  dab(edit world, :seam, vec2(30, 110))
  world.start_again()
  expect world.shelf.numbers() == [2, 1] and world.shelf.block_of(2) == second

  dab(edit world, :stone, vec2(40, 5))
  expect world.shelf.numbers() == [2, 1]
    and world.shelf.block_of(2) == world.block
    and world.block != second

  dab(edit world, :rain, vec2(100, 20))
  run(edit world, 2, :breezy)
  world.respond(:bring_back(1))
  expect world.shelf.numbers() == [2, 1]
    and world.block == first
    and world.land.rock.wear.sum() == 0
  expect world.rain.wetness.sum() == 0 and world.land.sand.loose() == 0
}

test "a drawing that's brought back is never swapped for the next block" {
  var world = World(sandstone([cell(9, 0)]))
  dab(edit world, :seam, vec2(9, 0))
  world.show(:arch)
  world.respond(:bring_back(1))
  run(edit world, 8, :breezy)
  expect world.storm == 0 and world.land.original == 16
}

test "a stroke just before picking a drawing is kept, and doesn't land on another" {
  var world = World(Block {})
  dab(edit world, :stone, vec2(50, 5))
  first = copy world.block
  world.show(:bare)
  dab(edit world, :stone, vec2(100, 5))

  picked = each(1, 2)
  dab(edit world, :cap, vec2(200, 5))
  world.respond(:bring_back(picked))
  expect world.shelf.block_of(1) == first and world.block == world.shelf.block_of(picked)
  expect world.shelf.block_of(2)?.grains[cell(200, 5)] == 16
}

// Three places on the ground, where one dab lays a few cells of rock and another erases them.
type Pebble = left | middle | right
type Number = Int where 1 <= it <= 14
type Move = lay(Pebble) | erase(Pebble) | weather | again | bare | pick(Number)

test "the list of drawings agrees with a plain one" (moves: List<Move>, starts_full: Bool) {
  set_time_limit(5m)
  var world = World(Block {})
  var kept = List<(Int, Set<Pebble>)>(), made = 0
  var shown = Set<Pebble>(), current: Int? = none, is_fresh = true
  ten = List.filled_by(if starts_full { 20 } else { 0 }, k => [Move.lay(:left), :bare][k % 2])
  for move in ten + moves.first_items(12) {
    before = copy shown
    match move {
      :lay(pebble) => {
        dab(edit world, :cap, vec2(F32(60 + 60 * Int(pebble)), -6))
        shown.add(pebble)
      }
      :erase(pebble) => {
        dab(edit world, :erase, vec2(F32(60 + 60 * Int(pebble)), 0))
        shown.swap_remove(pebble)
      }
      :weather => {
        world.step(:calm)
        is_fresh = false
      }
      :again => {
        world.respond(:start_again)
        is_fresh = true
      }
      :bare => {
        world.start(Block {})
        (shown, current, is_fresh) = (Set(), none, true)
      }
      :pick(number) => {
        world.respond(:bring_back(number))
        if kept.first_where(entry => entry.0 == number) is some((_, pebbles)) {
          (shown, current, is_fresh) = (pebbles, number, true)
        }
      }
    }

    if move is :lay(_) | :erase(_) and shown != before {
      if not is_fresh { current = none }
      kept.retain(entry => entry.0 != current)
      if current is none and not shown.is_empty() { made += 1 }
      current = if shown.is_empty() { none } else { current else made }
      if current is some(number) { kept.insert(0, (number, shown)) }
      if kept.size > 10 { _ = kept.pop() }
      is_fresh = true
    }

    expect world.shelf.drawings.map(drawing => (drawing.number, pebbles_in(drawing.block))) == kept
    expect pebbles_in(world.block) == shown
  }
}

fn pebbles_in(block: Block) -> Set<Pebble> {
  Set.of(Pebble.all.filter(pebble => block.grains[cell(60 + 60 * Int(pebble), 0)] > 0))
}

// Whether two worlds differ only in the drawings that are kept, and in what the page has drawn.
pub fn are_same_moment(one: World, other: World) -> Bool {
  one == World { ..other, shelf: one.shelf, drawing: one.drawing, revision: one.revision }
}

test "a snapshot brings back the rock, the weather and the sky, and all goes on as it did" {
  set_time_limit(2m)
  var world = World(gateway())
  first = world.snapshot(none)
  dab(edit world, :rain, vec2(130, 35))
  drag(edit world, :wind, vec2(100, 20), vec2(100, 35))
  chisel(edit world, vec2(98, 10), vec2(110, 10))
  for _ in 0..each(30, 32) { world.step(:breezy) }

  (snapshot, as_it_was) = (world.snapshot(first), copy world)
  run(edit world, 1, :breezy)
  later = copy world
  world.restore(snapshot)
  expect are_same_moment(world, as_it_was) and world.revision > later.revision

  run(edit world, 1, :breezy)
  expect are_same_moment(world, later)
  world.restore(first)
  expect are_same_moment(world, World(gateway()))
}

test "feet that a sweep uncovers wear away, where buried ones are sheltered" {
  set_time_limit(5m)
  var left_alone = World.of(:arch)
  run(edit left_alone, 3 * 60, :breezy)
  expect left_alone.land.tally() == Tally { standing: 56_243, loose: 132_511, departed: 28_000 }

  var swept = copy left_alone
  swept.sweep()
  expect swept.land.tally() == Tally { standing: 56_243, loose: 774, departed: 159_737 }

  run(edit swept, 60, :breezy)
  run(edit left_alone, 60, :breezy)
  expect swept.land.tally().standing == 30_877 and left_alone.land.tally().standing == 40_173
}

test "a sweep leaves every boulder where it was, and they then come down to the bare ground" {
  set_time_limit(3m)
  var world = World.of(:arch)
  run(edit world, 30, :breezy)
  chisel(edit world, vec2(0, 20), vec2(128, 20))
  run(edit world, 5, :breezy)
  expect world.land.tally() == Tally { standing: 84_383, loose: 130_654, departed: 1_717 }

  before = copy world.land
  world.sweep()
  expect world.land.tally() == Tally { standing: 84_383, loose: 60_428, departed: 71_943 }
  expect world.land.rubble == before.rubble and world.land.rock == before.rock

  run(edit world, 60, :calm)
  expect world.land.rubble.boulders.is_empty()
}

test "a sweep leaves wet rock wet and worn, and the rain falling" {
  set_time_limit(2m)
  var world = plain_after(:rain)
  before = copy world
  expect world.has_heaps() and world.rain.wetness.sum() > 10 and world.land.rock.wear.sum() > 0

  world.sweep()
  expect not world.has_heaps() and world.rain == before.rain and world.land.rock == before.land.rock
}

test "a sandstorm that's gathering blows over if a sweep uncovers tall stumps" {
  set_time_limit(5m)
  var world = World.of(:hoodoos)
  while world.storm < 0.5 { world.step(:breezy) }
  world.sweep()
  run(edit world, 5, :breezy)
  expect world.storm == 0 and world.blocks_started == 0
}

test "a lopsided slab that only hangs from a neck goes by its pull" {
  set_time_limit(3m)
  (slab, expected) = each(
    (rectangle(110, 66, 20, 10), Tally { standing: 137_792, loose: 0, departed: 0 }),
    (rectangle(110, 56, 20, 20), Tally { standing: 134_400, loose: 6_592, departed: 0 }),
  )

  var block = great_gateway()
  block.lay(rectangle(110, 76, 3, 4) + slab, :sandstone)
  var world = World(block)
  run(edit world, 10, :calm)
  expect world.land.tally() == expected
}

test "left to the breeze, each ready-made block has a known ledger at 4:00" {
  set_time_limit(10m)
  (design, expected) = each(
    (Design.arcade, Tally { standing: 43_413, loose: 189_983, departed: 54_387 }),
    (Design.hoodoos, Tally { standing: 29_459, loose: 184_364, departed: 43_095 }),
    (Design.windows, Tally { standing: 46_069, loose: 169_721, departed: 43_025 }),
  )

  var world = World.of(design)
  run(edit world, 4 * 60, :breezy)
  expect world.land.tally() == expected
}

test "left to the breeze, the Arch is swapped for an Arcade soon after 8:00" {
  set_time_limit(10m)
  var world = World.of(:arch)
  run(edit world, 8 * 60, :breezy)
  expect world.land.tally() == Tally { standing: 15_560, loose: 131_092, departed: 70_102 }

  while world.steps < 30_394 { world.step(:breezy) }
  expect world.blocks_started == 0
  world.step(:breezy)
  expect world.block == Design.arcade.block(1) and world.land.original == 296_125
}

test "a shower's cloud is in the sky from 1:23 to 1:39, and again from 3:33 to 3:49" {
  set_time_limit(3m)
  var world = World.of(:bare)
  for (first, last) in [(83, 99), (213, 229)] {
    for (second, clouds) in [(first - 1, 0), (first, 1), (last, 1), (last + 1, 0)] {
      while world.steps < second * 60 { world.step(:breezy) }
      expect world.rain.clouds.size == clouds and world.rain.clouds.all(cloud => cloud.is_natural)
    }
  }
}

test "stone that's drawn over an edge of the grid stops there, and stands" {
  (from, to, grains) = each(
    (vec2(0, 0), vec2(0, 0), 844),
    (vec2(256, 0), vec2(256, 0), 844),
    (vec2(128, 0), vec2(128, 140), 35_028),
  )

  expect drawn_along([(from, to)]).land.tally() == Tally { standing: grains, loose: 0, departed: 0 }
}
