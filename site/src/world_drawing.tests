import ./landscape { Tally }
import ./sketch { cell, gateway, sandstone }
import ./tools { Tool }

test "drawing on weathered rock makes a new block of what's standing" {
  var world = World(gateway())
  run(edit world, 5, :breezy)
  standing = world.land.tally().standing
  expect standing < world.land.original

  dab(edit world, :seam, vec2(130, 35))
  expect world.land.original == standing and world.land.tally().standing == standing
  expect world.land.rock.stones[cell(130, 35)] == :seam
}

test "a stroke that misses the rock doesn't lose the block as it was drawn" {
  var world = World(gateway())
  run(edit world, 2, :breezy)
  (tool, at) = each(
    (Tool.seam, vec2(130, 90)),
    (Tool.crack, vec2(130, 10)),
    (Tool.erase, vec2(30, 60)),
    (Tool.stone, vec2(130, -25)),
    (Tool.cap, vec2(-20, 60)),
  )
  dab(edit world, tool, at)
  world.start_again()
  expect world.land.rock.standing == gateway().grains
}

test "stone that's drawn over an edge of the grid stops there, and stands" {
  (from, to, grains) = each(
    (vec2(0, 0), vec2(0, 0), 844),
    (vec2(256, 0), vec2(256, 0), 844),
    (vec2(128, 0), vec2(128, 140), 35_028),
  )

  expect drawn_along([(from, to)]).land.tally() == Tally { standing: grains, loose: 0, departed: 0 }
}

test "a drawing changes while it's fresh, and a stroke on its remains begins another" {
  set_time_limit(2m)
  var world = World(Block {})
  for (tool, at) in [
    (Tool.stone, vec2(100, 8)),
    (Tool.cap, vec2(100, 20)),
    (Tool.seam, vec2(96, 6)),
    (Tool.crack, vec2(104, 6)),
    (Tool.stone, vec2(180, 80)),
  ] {
    dab(edit world, tool, at)
    world.step(:drawing)
  }

  first = copy world.block
  expect world.shelf.numbers() == [1] and world.land.rock.fallen.sum() > 0

  dab(edit world, :chisel, vec2(108, 8))
  run(edit world, 3, :breezy)
  dab(edit world, :seam, vec2(100, 20))
  expect world.shelf.numbers() == [2, 1] and world.shelf.block_of(1) == first

  second = copy world.block
  run(edit world, 1, :breezy)
  dab(edit world, :seam, vec2(30, 110))
  world.start_again()
  expect world.shelf.numbers() == [2, 1] and world.shelf.block_of(2) == second

  dab(edit world, :stone, vec2(40, 5))
  expect world.shelf.numbers() == [2, 1]
    and world.shelf.block_of(2) == world.block
    and world.block != second

  dab(edit world, :rain, vec2(100, 20))
  run(edit world, 2, :breezy)
  world.respond(:bring_back(1))
  expect world.shelf.numbers() == [2, 1]
    and world.block == first
    and world.land.rock.wear.sum() == 0
  expect world.rain.wetness.sum() == 0 and world.land.sand.loose() == 0
}

test "a drawing that's brought back is never swapped for the next block" {
  var world = World(sandstone([cell(9, 0)]))
  dab(edit world, :seam, vec2(9, 0))
  world.show(:arch)
  world.respond(:bring_back(1))
  run(edit world, 8, :breezy)
  expect world.storm == 0 and world.land.original == 16
}

test "a stroke just before picking a drawing is kept, and doesn't land on another" {
  var world = World(Block {})
  dab(edit world, :stone, vec2(50, 5))
  first = copy world.block
  world.show(:bare)
  dab(edit world, :stone, vec2(100, 5))

  picked = each(1, 2)
  dab(edit world, :cap, vec2(200, 5))
  world.respond(:bring_back(picked))
  expect world.shelf.block_of(1) == first and world.block == world.shelf.block_of(picked)
  expect world.shelf.block_of(2)?.grains[cell(200, 5)] == 16
}

// Three places on the ground, where one dab lays a few cells of rock and another erases them.
type Pebble = left | middle | right
type Number = Int where 1 <= it <= 14
type Deed = lay(Pebble) | erase(Pebble) | weather | again | bare | pick(Number)

fn pebbles_in(block: Block) -> Set<Pebble> {
  Set.of(Pebble.all.filter(pebble => block.grains[cell(60 + 60 * Int(pebble), 0)] > 0))
}

test "the list of drawings agrees with a plain one" (deeds: List<Deed>, starts_full: Bool) {
  set_time_limit(5m)
  var world = World(Block {})
  var kept = List<(Int, Set<Pebble>)>(), made = 0
  var shown = Set<Pebble>(), current: Int? = none, is_fresh = true
  ten = List.filled_by(if starts_full { 20 } else { 0 }, k => [Deed.lay(:left), :bare][k % 2])
  for deed in ten + deeds.first_items(12) {
    before = copy shown
    match deed {
      :lay(pebble) => {
        dab(edit world, :cap, vec2(F32(60 + 60 * Int(pebble)), -6))
        shown.add(pebble)
      }
      :erase(pebble) => {
        dab(edit world, :erase, vec2(F32(60 + 60 * Int(pebble)), 0))
        shown.swap_remove(pebble)
      }
      :weather => {
        world.step(:calm)
        is_fresh = false
      }
      :again => {
        world.respond(:start_again)
        is_fresh = true
      }
      :bare => {
        world.start(Block {})
        (shown, current, is_fresh) = (Set(), none, true)
      }
      :pick(number) => {
        world.respond(:bring_back(number))
        if kept.first_where(entry => entry.0 == number) is some((_, pebbles)) {
          (shown, current, is_fresh) = (pebbles, number, true)
        }
      }
    }

    if deed is :lay(_) | :erase(_) and shown != before {
      if not is_fresh { current = none }
      kept.retain(entry => entry.0 != current)
      if current is none and not shown.is_empty() { made += 1 }
      current = if shown.is_empty() { none } else { current else made }
      if current is some(number) { kept.insert(0, (number, shown)) }
      if kept.size > 10 { _ = kept.pop() }
      is_fresh = true
    }

    expect world.shelf.drawings.map(drawing => (drawing.number, pebbles_in(drawing.block))) == kept
    expect pebbles_in(world.block) == shown
  }
}
