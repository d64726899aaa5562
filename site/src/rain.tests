import ./sketch { rectangle, sandstone }

fn run(
  edit rain: Rain,
  seconds: Int,
  target: Vec2?,
  wall: [grid.Cell] = rectangle(40, 0, 160, 90),
) {
  rock = sandstone(wall).grains
  for _ in 0..seconds * 60 {
    if target is some(at) { rain.pour(at) }
    rain.step(1.0 / 60, Wind(), rock, Heaps())
  }
}

fn wetness_in(rain: Rain, cells: [grid.Cell]) -> F32 { cells.sum(cell => rain.wetness[cell]) }

test "rain wets the rock where it's aimed and below, but not above or to the side" {
  var rain = Rain()
  run(edit rain, 2, vec2(100, 50))
  expect rain.clouds.size == 1
  expect wetness_in(rain, rectangle(95, 35, 10, 20)) > 100
  expect wetness_in(rain, rectangle(40, 70, 160, 20) + rectangle(120, 0, 80, 90)) == 0
}

test "rain wets the top of the tallest rock" {
  var rain = Rain()
  run(edit rain, 2, vec2(100, 122), wall: rectangle(40, 0, 160, 126))
  expect wetness_in(rain, rectangle(95, 118, 10, 8)) > 20
}

test "a cloud that's left alone clears, and the rock dries" {
  var rain = Rain()
  run(edit rain, 1, vec2(100, 50))
  run(edit rain, 4, none)
  expect rain.clouds.is_empty() and rain.drops.is_empty() and rain.wetness.sum() > 0

  rain.dry(7)
  expect rain.wetness.sum() == 0
}

type Across = Int where 1 <= it < grid.width - 1
type Up = Int where 0 <= it < grid.height - 2

fn wetness_around(wetness: Layer<F32>, at: Vec2) -> F32 {
  grid.cells_near(at, 5).sum(cell => wetness[cell])
}

test "rain wets the rock where it's aimed, wherever rock can be drawn" (x: Across, y: Up) {
  var rain = Rain()
  target = vec2(F32(x), F32(y))
  run(edit rain, 2, target, wall: rectangle(1, 0, grid.width - 2, grid.height - 2))
  expect wetness_around(rain.wetness, target) > 5
}
