import ./landscape { Tally }
import ./sketch { cell, gateway }

test "in a calm, rock only wears where the viewer blows" {
  var world = World(gateway())
  for _ in 0..4 {
    dab(edit world, :wind, vec2(100, 35))
    run(edit world, 1, :calm)
  }

  expect world.land.rock.standing[cell(100, 39)] < 16
  expect world.land.rock.standing[cell(159, 39)] == 16
}

test "rock goes on wearing after the rain, for as long as it's wet" {
  set_time_limit(2m)
  var world = plain_after(:rain)
  for _ in 0..6 {
    before = world.land.tally().standing
    run(edit world, 1, :calm)
    expect world.land.tally().standing < before
  }
}

test "a chisel that takes no rock doesn't change how the block wears" {
  var left_alone = World(gateway()), clicked = World(gateway())
  for _ in 0..60 {
    dab(edit clicked, :chisel, vec2(130, 90))
    clicked.step(:breezy)
    left_alone.step(:breezy)
  }

  expect clicked.land == left_alone.land
}

test "feet that a sweep uncovers wear away, where buried ones are sheltered" {
  set_time_limit(5m)
  var left_alone = World.of(:arch)
  run(edit left_alone, 3 * 60, :breezy)
  expect left_alone.land.tally() == Tally { standing: 56_243, loose: 132_511, departed: 28_000 }

  var swept = copy left_alone
  swept.sweep()
  expect swept.land.tally() == Tally { standing: 56_243, loose: 774, departed: 159_737 }

  run(edit swept, 60, :breezy)
  run(edit left_alone, 60, :breezy)
  expect swept.land.tally().standing == 30_877 and left_alone.land.tally().standing == 40_173
}

test "a sweep leaves every boulder where it was, and they then come down to the bare ground" {
  set_time_limit(3m)
  var world = World.of(:arch)
  run(edit world, 30, :breezy)
  chisel(edit world, vec2(0, 20), vec2(128, 20))
  run(edit world, 5, :breezy)
  expect world.land.tally() == Tally { standing: 84_383, loose: 130_654, departed: 1_717 }

  before = copy world.land
  world.sweep()
  expect world.land.tally() == Tally { standing: 84_383, loose: 60_428, departed: 71_943 }
  expect world.land.rubble == before.rubble and world.land.rock == before.rock

  run(edit world, 60, :calm)
  expect world.land.rubble.boulders.is_empty()
}

test "a sweep leaves wet rock wet and worn, and the rain falling" {
  set_time_limit(2m)
  var world = plain_after(:rain)
  before = copy world
  expect world.has_heaps() and world.rain.wetness.sum() > 10 and world.land.rock.wear.sum() > 0

  world.sweep()
  expect not world.has_heaps() and world.rain == before.rain and world.land.rock == before.land.rock
}
