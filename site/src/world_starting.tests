import ./sketch { gateway }
import ./tools { Tool }

test "starting again puts back the block as it was drawn" {
  var world = World(gateway())
  dab(edit world, :chisel, vec2(104, 10))
  run(edit world, 2, :breezy)
  world.start_again()
  expect world.land.rock.standing == gateway().grains and world.land.tally().loose == 0
}

test "a stroke just before Again or New block lands on the old block" {
  (tool, request) = (each(Tool.all), each(Request.start_again, :show(:plain)))
  var world = World(gateway())
  drag(edit world, tool, vec2(110, 35), vec2(150, 35))
  world.respond(request)
  for _ in 0..4 * steps_per_round { world.step(:calm) }
  expect world.rain.clouds.is_empty() and world.land.rock.wear.sum() == 0

  // Again keeps what has just been drawn, as it keeps the rest of the drawing.
  if request == :start_again {
    expect (world.block == gateway()) == not tool.draws
    expect tool.draws or is_whole(world)
  } else {
    expect world.block == Design.plain.block(1) and is_whole(world)
  }
}

test "a block that's put back after rain is dry, and stays whole" {
  set_time_limit(2m)
  var world = plain_after(:rain)
  run(edit world, 3, :calm)
  world.start_again()
  run(edit world, each(0, 60), :drawing)
  expect world.rain.wetness.all(wet => wet == 0)

  run(edit world, 10, :calm)
  expect is_whole(world)
}

test "a new block isn't touched by the last one's rain or wind" {
  set_time_limit(2m)
  var world = plain_after(each(Tool.rain, :wind))
  world.show(:arch)
  run(edit world, 10, :calm)
  expect is_whole(world)
}

test "the block that starts with a dab on wet rock stays whole" {
  set_time_limit(2m)
  var world = plain_after(:rain)
  dab(edit world, :seam, vec2(80, 40))
  run(edit world, 10, :calm)
  expect is_whole(world)
}

// Each of the ways in which a block can start.
type Start = again | new_block | sandstorm | drawing

test "however a block starts, no weather from before then touches it" (
  touches: List<(Tool, Across, Up, Mood)>,
  start: Start,
  is_drawing: Bool,
) {
  set_time_limit(3m)

  // A sandstorm only comes once there's nothing left standing.
  var world = World(if start == :sandstorm { Block {} } else { gateway() })
  for (tool, x, y, mood) in touches.first_items(6) {
    if tool.draws and start == :sandstorm { continue }
    dab(edit world, tool, vec2(F32(x), F32(y)))
    for _ in 0..6 * steps_per_round { world.step(mood) }
  }

  match start {
    :again => world.start_again()
    :new_block => world.show(:arch)
    :drawing => dab(edit world, :stone, vec2(30, 0))
    :sandstorm => {
      (world.successor, world.storm) = (:arch, 1)
      for _ in 0..steps_per_round { world.step(:breezy) }
      expect world.land.original > 0
    }
  }

  for _ in 0..6 * steps_per_round {
    expect world.rain.clouds.is_empty() and world.rain.drops.is_empty()
    expect world.wind.gusts.is_empty() and world.rain.wetness.sum() == 0
    expect world.land.rock.wear.sum() == 0
    world.step(if is_drawing { :drawing } else { :calm })
  }
}
