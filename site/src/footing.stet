// Which rock is connected to the ground.
import ./grid { Cell, Layer, cell_count, is_inside, is_on_ground, neighbors }
import ./stone { Grains }

part footing_proofs

pub spec fn is_rock(grains: Grains, cell: Int) -> Bool { is_inside(cell) and grains[cell] > 0 }

// Whether one can get from this cell to the ground through rock, crossing at most so many sides.
pub spec fn reaches_ground(grains: Grains, cell: Int, steps: Int) -> Bool {
  if steps < 0 or not is_rock(grains, cell) { return false }
  is_on_ground(cell)
    or reaches_ground(grains, cell - grid.width, steps - 1)
    or reaches_ground(grains, cell - 1, steps - 1)
    or reaches_ground(grains, cell + 1, steps - 1)
    or reaches_ground(grains, cell + grid.width, steps - 1)
}

pub spec fn is_connected(grains: Grains, cell: Int) -> Bool {
  any steps: Int { reaches_ground(grains, cell, steps) }
}

// Takes away all the rock that has no connection to the ground, and adds it to `fallen`.
pub fn drop_unconnected(edit standing: Grains, edit fallen: Grains) {
  proved require every cell in 0..cell_count { standing[cell] == 0 or fallen[cell] == 0 }
  spec had = old standing

  claim every cell in 0..cell_count {
    standing[cell] == (if is_connected(had, cell) { had[cell] } else { 0 })
  }

  claim every cell in 0..cell_count { standing[cell] == 0 or is_connected(standing, cell) }
  claim every cell in 0..cell_count {
    standing[cell] + fallen[cell] == had[cell] + (old fallen)[cell]
      and (standing[cell] == 0 or fallen[cell] == 0)
  }

  claim standing.sum() + fallen.sum() == had.sum() + (old fallen).sum()

  steps = steps_from_ground(standing)
  for cell in 0..cell_count {
    if standing[cell] > 0 and steps[cell] == 0 {
      fallen[cell] = standing[cell]
      standing[cell] = 0
    }
  }

  proof only_connected_rock_is_numbered(had, steps)
  proof all_connected_rock_is_numbered(had, steps)
  proof only_connected_rock_is_numbered(standing, steps)
}

// Floods the rock from the ground up. A cell on the ground gets 1, the cells next to it get 2, and
// so on. Those that the flood never reaches keep 0.
fn steps_from_ground(grains: Grains) -> Layer<Int> {
  claim every cell in 0..cell_count { result[cell] == 0 or leads_down(grains, result, cell) }
  claim every cell in grid.width..2 * grid.width { not is_rock(grains, cell) or result[cell] > 0 }
  claim every cell in 0..cell_count { result[cell] == 0 or has_spread(grains, result, cell) }

  var steps = grid.layer(0), reached = List<Cell>()
  for cell in grid.width..2 * grid.width {
    if is_inside(cell) and grains[cell] > 0 {
      steps[cell] = 1
      reached.push(cell)
    }
  }

  var done = 0
  while done < reached.size {
    // Once it has spread from every cell that it has reached, there's no connected rock left dry.
    invariant 0 <= done <= reached.size and is_part_way(grains, steps, reached, done)

    cell = reached[done]
    for side, next in neighbors(cell) {
      invariant is_part_way(grains, steps, reached, done)
      invariant every earlier in 0..side { is_flooded(grains, steps, neighbors(cell)[earlier]) }

      if steps[next] == 0 and grains[next] > 0 and is_inside(next) {
        steps[next] = steps[cell] + 1
        reached.push(next)
      }
    }

    done += 1
  }

  steps
}
