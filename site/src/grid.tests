test "every cell that can hold rock is found at its own center, and no other is" {
  for cell in 0..cell_count {
    expect cell_at(center(cell)) == (if is_inside(cell) { some(cell) } else { none })
  }
}

test "the lowest rock stands at a height of zero" {
  expect cell_at(vec2(10.5, 0.01)) is some(cell) and is_on_ground(cell)
  expect cell_at(vec2(10.5, -0.01)) is none
}

test "a round brush is cut off by the ground, and misses the grid from far away" {
  expect cells_near(vec2(10.5, 5.5), 1).size == 5
  expect cells_near(vec2(10.5, 0.5), 1).size == 4
  expect cells_near(vec2(-50, 900), 8).is_empty()
}

test "a point that's a hair short of a whole number has the same cells near it" {
  expect cells_near(vec2(9.999999, 40), 11) == cells_near(vec2(10, 40), 11)
}

type Whole = Int where -3 <= it <= 258
type Hairs = Int where -2 <= it <= 2

// Rounding goes wrong next to whole numbers, so each point is within a few of F32's steps of one.
test "the cells near a point are all those within the radius, once each" (
  x: Whole,
  y: Whole,
  hairs: Hairs,
) {
  point = vec2(F32(x), F32(y / 2)) * (1 + F32(hairs) * 1.2e-7)
  within = List
    .filled_by(cell_count, cell => Cell(cell))
    .filter(cell => is_inside(cell) and (center(cell) - point).length() <= 11)
  expect cells_near(point, 11) == within
}
