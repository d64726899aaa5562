import ./sketch { gateway }

test "a snapshot brings back the rock, the weather and the sky, and all goes on as it did" {
  set_time_limit(2m)
  var world = World(gateway())
  first = world.snapshot(none)
  dab(edit world, :rain, vec2(130, 35))
  drag(edit world, :wind, vec2(100, 20), vec2(100, 35))
  chisel(edit world, vec2(98, 10), vec2(110, 10))
  for _ in 0..each(30, 32) { world.step(:breezy) }

  (snapshot, as_it_was) = (world.snapshot(first), copy world)
  run(edit world, 1, :breezy)
  later = copy world
  world.restore(snapshot)
  expect are_same_moment(world, as_it_was) and world.revision > later.revision

  run(edit world, 1, :breezy)
  expect are_same_moment(world, later)
  world.restore(first)
  expect are_same_moment(world, World(gateway()))
}
