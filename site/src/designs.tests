import ./collapse
import ./landscape { Landscape }

test "every design stands up by itself" {
  land = Landscape(each(Design.all).block(each(0, 1, 2)))
  expect land.rock.fallen.sum() * 500 <= land.original
  expect collapse.crushed_or_leaning_cells(land.rock, land.load) == []
}

test "a seed always gives the same block, and another seed gives a different one" {
  expect Design.arcade.block(1) == Design.arcade.block(1)
  expect Design.arcade.block(1) != Design.arcade.block(2)
}
