// Why the flood's numbers say exactly which rock is connected to the ground.
part of footing

// The cell is rock, and is on the ground or beside a cell with a smaller number.
spec fn leads_down(grains: Grains, steps: Layer<Int>, cell: Int) -> Bool {
  is_rock(grains, cell)
    and steps[cell] > 0
    and (is_on_ground(cell)
      or 0 < steps[cell - grid.width] < steps[cell]
      or 0 < steps[cell - 1] < steps[cell]
      or 0 < steps[cell + 1] < steps[cell]
      or 0 < steps[cell + grid.width] < steps[cell])
}

spec fn is_flooded(grains: Grains, steps: Layer<Int>, cell: Int) -> Bool {
  not is_rock(grains, cell) or steps[cell] > 0
}

// The flood has gone on from this cell to all the rock beside it.
spec fn has_spread(grains: Grains, steps: Layer<Int>, cell: Int) -> Bool {
  is_flooded(grains, steps, cell - grid.width)
    and is_flooded(grains, steps, cell - 1)
    and is_flooded(grains, steps, cell + 1)
    and is_flooded(grains, steps, cell + grid.width)
}

// The flood has numbered the cells in `reached`, and has spread from the first `done` of them.
spec fn is_part_way(grains: Grains, steps: Layer<Int>, reached: [Cell], done: Int) -> Bool {
  (every cell in 0..cell_count { steps[cell] == 0 or leads_down(grains, steps, cell) })
    and (every cell in reached { steps[cell] > 0 })
    and (every cell in 0..cell_count { steps[cell] == 0 or reached.has(cell) })
    and (every at, cell in reached { at >= done or has_spread(grains, steps, cell) })
}

proof fn only_connected_rock_is_numbered(grains: Grains, steps: Layer<Int>) {
  require every cell in 0..cell_count { steps[cell] == 0 or leads_down(grains, steps, cell) }
  claim every cell in 0..cell_count { steps[cell] == 0 or is_connected(grains, cell) }

  prove every cell in 0..cell_count {
    steps[cell] == 0 or reaches_ground(grains, cell, steps[cell])
  } by {
    follow_numbers_down(grains, steps, cell, steps[cell])
  }
}

proof fn follow_numbers_down(grains: Grains, steps: Layer<Int>, cell: Int, most: Int) {
  require every other in 0..cell_count { steps[other] == 0 or leads_down(grains, steps, other) }
  claim if 0 <= cell < cell_count and 0 < steps[cell] <= most { reaches_ground(grains, cell, most) }

  if most > 0 and is_inside(cell) {
    follow_numbers_down(grains, steps, cell - grid.width, most - 1)
    follow_numbers_down(grains, steps, cell - 1, most - 1)
    follow_numbers_down(grains, steps, cell + 1, most - 1)
    follow_numbers_down(grains, steps, cell + grid.width, most - 1)
  }
}

proof fn all_connected_rock_is_numbered(grains: Grains, steps: Layer<Int>) {
  require every cell in grid.width..2 * grid.width { is_flooded(grains, steps, cell) }
  require every cell in 0..cell_count { steps[cell] == 0 or has_spread(grains, steps, cell) }
  claim every cell in 0..cell_count { not is_connected(grains, cell) or steps[cell] > 0 }

  prove every cell in 0..cell_count {
    every most: Int { not reaches_ground(grains, cell, most) or steps[cell] > 0 }
  } by {
    follow_path_down(grains, steps, cell, most)
  }
}

proof fn follow_path_down(grains: Grains, steps: Layer<Int>, cell: Int, most: Int) {
  require every other in grid.width..2 * grid.width { is_flooded(grains, steps, other) }
  require every other in 0..cell_count { steps[other] == 0 or has_spread(grains, steps, other) }
  claim if reaches_ground(grains, cell, most) { steps[cell] > 0 }

  if most >= 0 and is_inside(cell) {
    follow_path_down(grains, steps, cell - grid.width, most - 1)
    follow_path_down(grains, steps, cell - 1, most - 1)
    follow_path_down(grains, steps, cell + 1, most - 1)
    follow_path_down(grains, steps, cell + grid.width, most - 1)
  }
}
