// Where standing rock gives way: it's crushed by too much load, and snaps if it's too lopsided.
import ./grid { Cell, Layer, width }
import ./rock { Rock }
import ./stone { Squeeze }

pub const crushing_squeeze = 360

// The cells that can't bear what they're carrying.
pub fn failing_cells(rock: Rock, squeezes: Layer<Squeeze>) -> List<Cell> {
  var failing = snapping_foot(rock)
  for cell, squeeze in squeezes {
    if squeeze >= crushing_squeeze { failing.push(cell) }
  }

  failing
}

// Imagine the rock sliced through below some row. A body is one connected piece above the slice,
// and its foot is the cells by which it rests on the rock below. `moment` is its weight times the
// column of its center.
data Body { weight: F64 = 0.0, moment: F64 = 0.0, foot: List<Cell> = [] }

// The leverage that a foot can resist, for each of its grains and each cell of its width.
const bending_strength = 120.0

// A body whose center is over its foot has no strain, and one with more than 1 snaps off.
fn Body.strain(self, rock: Rock) -> F64 {
  left = F64(grid.column(@foot.first() else return 0))
  right = F64(grid.column(@foot.last() else return 0))
  center = @moment / @weight
  overhang = max(left - center, center - right) - 0.5
  grains = @foot.sum(cell => rock.standing[cell])
  max(overhang, 0) * @weight / (bending_strength * F64(grains) * (right - left + 1))
}

// Tries each slice from the top down, and returns the foot that's most overstrained, if any is.
fn snapping_foot(rock: Rock) -> List<Cell> {
  var slice = Slice {}, worst_foot = List<Cell>(), worst_strain = 1.0
  for row in reverse 1..grid.height - 1 {
    slice.lower_to(row, rock)
    for body in slice.bodies {
      strain = body.strain(rock)
      if strain > worst_strain { (worst_foot, worst_strain) = (body.foot, strain) }
    }
  }

  worst_foot
}

// `owners` says, for each column, which body has the cell that's just above the slice.
data Slice { bodies: List<Body> = [], owners: List<Int?> = List.filled(width, none) }

// Takes in the next row down, which may start new bodies and join old ones.
fn Slice.lower_to(edit self, row: Int, rock: Rock) {
  for x in 1..width - 1 {
    cell = row * width + x
    if rock.standing[cell] == 0 {
      @owners[x] = none
      continue
    }

    owner = @join(@owners[x - 1], @owners[x])
    @owners[x] = owner
    @bodies[owner].weight += rock.weight(cell)
    @bodies[owner].moment += rock.weight(cell) * F64(x)
  }

  for edit body in @bodies { body.foot.clear() }
  for x, owner in @owners {
    cell = row * width + x
    if owner is some(body) and (row == 1 or rock.standing[cell - width] > 0) {
      @bodies[body].foot.push(cell)
    }
  }
}

// The body for a cell whose neighbors to the left and above belong to these.
fn Slice.join(edit self, left: Int?, above: Int?) -> Int {
  if left is some(kept) and above is some(merged) and kept != merged {
    absorbed = replace(edit @bodies[merged], Body {})
    @bodies[kept].weight += absorbed.weight
    @bodies[kept].moment += absorbed.moment
    for edit owner in @owners {
      if owner == merged { owner = kept }
    }
  }

  if left is some(body) { return body }
  if above is some(body) { return body }
  @bodies.push(Body {})
  @bodies.size - 1
}
