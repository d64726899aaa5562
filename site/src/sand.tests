import ./sketch { rectangle, sandstone }

fn run(edit sand: Sand, seconds: Int, breeze: F32, rock: Grains = grid.layer<stone.Depth>(0)) {
  var wind = Wind()
  wind.step(0, breeze)
  for _ in 0..seconds * 30 { sand.step(1.0 / 30, wind, rock) }
}

fn poured(count: Int, at: Vec2) -> Sand {
  var sand = Sand()
  for _ in 0..count { sand.release(at, Vec2.zero(), 0) }
  sand
}

test "in still air, sand falls into a heap beneath the place that it came from" {
  var sand = poured(1800, vec2(100, 20))
  run(edit sand, 5, 0)
  expect sand.flying.is_empty() and sand.heaps.total() == 1800
  expect sand.heaps.height_at(100) > 1.5 and sand.heaps.height_at(130) == 0
}

test "a gale carries a heap off, and counts it as departed" {
  var sand = poured(200, vec2(280, 5))
  run(edit sand, 10, 60)
  expect sand.departed > 150 and sand.departed + sand.loose() == 200
}

test "a ledge holds a grain up for a while, but not for good" {
  var free = poured(1, vec2(100, 21)), hindered = copy free
  ledge = sandstone(rectangle(90, 0, 20, 20)).grains
  run(edit free, 1, 0)
  run(edit hindered, 1, 0, ledge)
  expect hindered.flying[0].at.y > (free.flying.first()?.at.y else 0) + 4

  run(edit hindered, 5, 0, ledge)
  expect hindered.heaps.total() == 1
}

test "a sweep takes the heaps from one end of the desert to the other, and no sand in the air" {
  var sand = poured(50, vec2(100, 60))
  flying = copy sand.flying
  for column in [0, 100, 100, heaps.column_count - 1] { sand.heaps.add(column) }
  sand.sweep()
  expect sand.heaps == Heaps() and sand.departed == 4 and sand.flying == flying

  run(edit sand, 20, 0)
  expect sand.heaps.total() == 50 and sand.departed == 4
}
