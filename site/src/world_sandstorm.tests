import ./landscape { Tally }
import ./sketch { cell, sandstone }

test "a ready-made block that has worn away gives way to the next, but the viewer's own doesn't" {
  var ready_made = World { ..World(Block {}), successor: :hoodoos }
  var drawn = World { ..World(sandstone([cell(9, 0)])), successor: :hoodoos }
  dab(edit drawn, :erase, vec2(9, 0))
  run(edit ready_made, 4, :breezy)
  expect ready_made.storm > 0.7 and ready_made.land.original == 0

  run(edit ready_made, 3, :breezy)
  run(edit drawn, 7, :breezy)
  expect ready_made.storm == 0 and ready_made.block == Design.hoodoos.block(1)
  expect drawn.storm == 0 and drawn.land.original == 0
}

test "left to the breeze, a ready-made block lasts from four to ten minutes" {
  set_time_limit(10m)
  var world = World.of(each(Design.arch, :arcade, :hoodoos, :windows)), seconds = 0
  while world.blocks_shown == 0 and seconds <= 10 * 60 {
    run(edit world, 1, :breezy)
    seconds += 1
  }

  expect 4 * 60 <= seconds <= 10 * 60
}

test "left to the breeze, the Arch is swapped for an Arcade soon after 8:00" {
  set_time_limit(10m)
  var world = World.of(:arch)
  run(edit world, 8 * 60, :breezy)
  expect world.land.tally() == Tally { standing: 15_560, loose: 131_092, departed: 70_102 }

  while world.steps < 30_394 { world.step(:breezy) }
  expect world.blocks_started == 0
  world.step(:breezy)
  expect world.block == Design.arcade.block(1) and world.land.original == 296_125
}

test "a sandstorm that's gathering blows over if a sweep uncovers tall stumps" {
  set_time_limit(5m)
  var world = World.of(:hoodoos)
  while world.storm < 0.5 { world.step(:breezy) }
  world.sweep()
  run(edit world, 5, :breezy)
  expect world.storm == 0 and world.blocks_started == 0
}
