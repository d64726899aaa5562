import shading { vec2 }
import ./sketch { cell, rectangle, sandstone }

fn doses_in_gust(sand: Heaps) -> Layer<Dose> {
  var wind = Wind()
  wind.blow(vec2(100, 5), vec2(60, 0))
  wind.step(0, 0)
  doses(sandstone(rectangle(98, 0, 60, 10)).grains, sand, wind, grid.layer<F32>(0))
}

test "an edge takes more weather than the face, and rock that's out of the wind takes none" {
  taken = doses_in_gust(Heaps())
  expect taken[cell(98, 5)] > 5 * taken[cell(100, 5)] > 0
  expect taken[cell(150, 9)] == 0
}

test "a heap shelters the rock that it buries" {
  var sand = Heaps()
  for _ in 0..3 * heaps.grains_per_cell {
    sand.add(heaps.column_at(100.5) else panic("off the ground"))
  }

  taken = doses_in_gust(sand)
  expect taken[cell(100, 2)] == 0 and taken[cell(100, 3)] > 0
}

test "wet rock weathers even in still air" {
  var wetness = grid.layer<F32>(0)
  wetness[cell(100, 5)] = 1
  taken = doses(sandstone(rectangle(98, 0, 60, 10)).grains, Heaps(), Wind(), wetness)
  expect taken[cell(100, 5)] > 10_000 and taken.count(dose => dose > 0) == 1
}

// The claims about equal exposure call `prominence` too, so they wouldn't notice a slip in it.
test "a cell stands out by what each thinner neighbor lacks, on whichever side that is" {
  var grains = sandstone(rectangle(99, 0, 3, 4)).grains
  expect prominence(grains, cell(100, 2)) == 0 and prominence(grains, cell(100, 0)) == 0
  expect prominence(grains, cell(99, 0)) == 16 and prominence(grains, cell(101, 3)) == 32

  (grains[cell(100, 1)], grains[cell(99, 2)]) = (15, 14)
  (grains[cell(101, 2)], grains[cell(100, 3)]) = (12, 8)
  expect prominence(grains, cell(100, 2)) == 1 + 2 + 4 + 8

  grains[cell(100, 2)] = 13
  expect prominence(grains, cell(100, 2)) == 1 + 5
}
