import ./collapse
import ./landscape { Landscape, Tally }
import ./rubble { Rubble }
import ./sketch { cell, rectangle }
import ./world { World, run }

test "every design stands up by itself" {
  land = Landscape(each(Design.all).block(each(0, 1, 2)))
  expect land.rock.fallen.sum() * 500 <= land.original
  expect collapse.crushed_or_leaning_cells(land.rock, land.load) == []
}

test "a seed always gives the same block, and another seed gives a different one" {
  expect Design.arcade.block(1) == Design.arcade.block(1)
  expect Design.arcade.block(1) != Design.arcade.block(2)
}

// How many separate pieces of standing rock a level line crosses.
fn pieces_at(world: World, y: Int) -> Int {
  standing = world.land.rock.standing
  rectangle(1, y, 254, 1).count(part => standing[part] > 0 and standing[part - 1] == 0)
}

// How many pieces the rock above a level line would be in, if it were cut off there.
fn bodies_above(world: World, y: Int) -> Int {
  var above = copy world.land.rock.standing, pieces = Rubble()
  above[..cell(0, y)].fill(0)
  pieces.gather(above)
  pieces.boulders.size
}

test "left to the breeze, the ready-made blocks become what they're named for" {
  set_time_limit(3m)
  (design, legs, bodies) = each((Design.arch, 2, 1), (:windows, 3, 1), (:hoodoos, 5, 5))
  var world = World.of(design)
  run(edit world, 60, :breezy)
  expect pieces_at(world, 36) == legs and bodies_above(world, 36) == bodies
  expect pieces_at(world, 74) >= 1 and world.land.tally().standing > world.land.original / 3
}

// The second seed is the one that follows the page's first Arch.
test "left to the breeze, the Arcade becomes five pillars that branch into seven under one roof" {
  set_time_limit(3m)
  var world = World(Design.arcade.block(each(0, 1)))
  expect pieces_at(world, 30) == 1 and pieces_at(world, 66) == 1

  run(edit world, 60, :breezy)
  expect pieces_at(world, 30) == 5 and pieces_at(world, 66) == 7
  expect bodies_above(world, 66) == 1
}

test "left to the breeze, each ready-made block has a known ledger at 4:00" {
  set_time_limit(10m)
  (design, expected) = each(
    (Design.arcade, Tally { standing: 43_413, loose: 189_983, departed: 54_387 }),
    (Design.hoodoos, Tally { standing: 29_459, loose: 184_364, departed: 43_095 }),
    (Design.windows, Tally { standing: 46_069, loose: 169_721, departed: 43_025 }),
  )

  var world = World.of(design)
  run(edit world, 4 * 60, :breezy)
  expect world.land.tally() == expected
}
