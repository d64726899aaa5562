import ./sketch { gateway, rectangle }

test "a shower's cloud is in the sky from 1:23 to 1:39, and again from 3:33 to 3:49" {
  set_time_limit(3m)
  var world = World.of(:bare)
  for (first, last) in [(83, 99), (213, 229)] {
    for (second, clouds) in [(first - 1, 0), (first, 1), (last, 1), (last + 1, 0)] {
      while world.steps < second * 60 { world.step(:breezy) }
      expect world.rain.clouds.size == clouds and world.rain.clouds.all(cloud => cloud.is_natural)
    }
  }
}

test "the breeze and its showers keep their time when a block starts" {
  var left_alone = World { ..World(Block {}), steps: 85 * 60 }
  run(edit left_alone, 1, :breezy)
  var restarted = copy left_alone
  restarted.start_again()
  run(edit left_alone, 1, :breezy)
  run(edit restarted, 1, :breezy)
  expect restarted.wind.at(vec2(128, 60)) == left_alone.wind.at(vec2(128, 60))
  expect restarted.rain.clouds == left_alone.rain.clouds and restarted.rain.clouds.size == 1
}

test "a shower stops wearing the rock when the breeze is turned off" {
  set_time_limit(2m)
  var world = World { ..World(Design.plain.block(1)), steps: 88 * 60 }
  run(edit world, 3, :breezy)
  run(edit world, 1, :calm)
  expect world.rain.wetness.sum() > 100

  before = world.land.tally().standing
  run(edit world, 5, :calm)
  expect world.land.tally().standing == before
}

// The seconds in which the first shower is over the gateway, and a few on either side.
type Second = Int where 86 <= it <= 94

test "whenever the breeze is off, rock that the viewer leaves alone takes no weather" (
  start: Second,
  moods: List<Mood>,
) {
  set_time_limit(3m)
  var world = World { ..World(gateway()), steps: start * 60 }
  run(edit world, 1, :breezy)
  for mood in moods.first_items(4) {
    before = copy world.land.rock.wear
    for _ in 0..6 * steps_per_round { world.step(mood) }
    if mood != :breezy {
      expect rectangle(100, 0, 60, 40).all(at => world.land.rock.wear[at] <= before[at])
    }
  }
}

test "with the breeze off, the viewer's rain wears the rock, even if it starts in a shower" {
  var world = World { ..World(gateway()), steps: 85 * 60 }
  run(edit world, 1, :breezy)
  before = world.land.tally().standing
  var aim = world.rain.clouds[0].target
  for _ in 0..2 * 60 {
    aim = aim.mix(vec2(130, 35), 0.2)
    dab(edit world, :rain, aim)
    world.step(:calm)
  }

  expect world.rain.clouds.size == 1 and world.land.tally().standing < before - 100
}

test "a shower that passes doesn't carry off the viewer's rain" {
  var world = World { ..World(gateway()), steps: 87 * 60 }
  for _ in 0..4 * 60 {
    dab(edit world, :rain, vec2(104, 15))
    world.step(:breezy)
    expect world.rain.clouds.any(cloud => cloud.target == vec2(104, 15))
  }
}
