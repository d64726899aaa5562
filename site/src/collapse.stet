// Where standing rock gives way: it's crushed by too much load, and snaps if it's too lopsided or
// too much hangs from it.
import shading { noise }
import ./grid { Cell, width }
import ./load { Load }
import ./rock { Rock }
import ./stone { crushing_squeeze, snapping_pull }

// The cells that can't bear what's standing on them, or reaching out from them.
pub fn failing_cells(rock: Rock, load: Load) -> List<Cell> {
  var failing = snapping_foot(rock)
  for cell, squeeze in load.squeezes {
    if load.is_settled and squeeze >= crushing_squeeze { failing.push(cell) }
  }

  failing
}

// The cells that can't bear what's hanging from them.
pub fn torn_cells(load: Load) -> List<Cell> {
  claim every cell in 0..grid.cell_count {
    result.has(cell) == (load.is_settled and load.pulls[cell] >= snapping_pull)
  }

  var torn = List<Cell>()
  for cell, pull in load.pulls {
    if load.is_settled and pull >= snapping_pull { torn.push(cell) }
  }

  torn
}

// Rock doesn't break along a ruled line, so some of the cells around a break go with it.
pub fn ragged(cells: [Cell]) -> List<Cell> {
  cells.flat_map(cell => {
    at = grid.center(cell)
    grid.cells_near(at, noise(at * 0.2).powi(2) * 4)
  })
}

// The way that a slice is swept through the rock, in search of a weak place.
type Sweep = downward | rightward | leftward

// The cell that's `along` the slice, when that has made so many steps.
inline fn Sweep.cell(self, step: Int, along: Int) -> Cell {
  match self {
    :downward => (grid.height - 1 - step) * width + along
    :rightward => along * width + step
    :leftward => along * width + width - 1 - step
  }
}

// A body is one connected piece of the rock that the slice has passed, and its foot is the cells by
// which it's joined to the rest. `moment` is its weight times the column of its center.
data Body { weight: F64 = 0.0, moment: F64 = 0.0, is_grounded: Bool = false, foot: List<Cell> = [] }

// The leverage that a foot can resist, for each of its grains and each cell of its length.
const bending_strength = 70.0

// A body whose center is over its foot has no strain, and one with more than 1 snaps off.
fn Body.strain(self, rock: Rock) -> F64 {
  if @is_grounded or @foot.is_empty() { return 0 }
  (first, last) = (grid.center(@foot[0]), grid.center(@foot[@foot.size - 1]))
  center = @moment / @weight + 0.5
  overhang = max(F64(first.x) - center, center - F64(last.x)) - 0.5
  grains = @foot.sum(cell => rock.standing[cell])
  max(overhang, 0) * @weight / (bending_strength * F64(grains) * F64((last - first).length() + 1))
}

// Tries every level and upright slice, and returns the foot that's most overstrained, if any is.
fn snapping_foot(rock: Rock) -> List<Cell> {
  var worst_foot = List<Cell>(), worst_strain = 1.0
  for sweep in Sweep.all {
    (steps, length) = if sweep == :downward { (grid.height, width) } else { (width, grid.height) }
    var slice = Slice { sweep, owners: List.filled(length, none) }
    for step in 1..steps - 1 {
      slice.advance(step, rock)
      for body in slice.bodies {
        strain = body.strain(rock)
        if strain > worst_strain { (worst_foot, worst_strain) = (body.foot, strain) }
      }
    }
  }

  worst_foot
}

// `owners` says which body has each of the cells that the slice has just passed.
data Slice { sweep: Sweep, owners: List<Int?>, bodies: List<Body> = [] }

// Takes in the next line of cells, which may start new bodies and join old ones.
fn Slice.advance(edit self, step: Int, rock: Rock) {
  for edit body in @bodies { body.foot.clear() }
  for along in 1..@owners.size - 1 {
    cell = @sweep.cell(step, along)
    if rock.standing[cell] == 0 {
      @owners[along] = none
      continue
    }

    owner = @join(@owners[along - 1], @owners[along])
    @owners[along] = owner
    edit body = @bodies[owner]
    body.weight += rock.weight(cell)
    body.moment += rock.weight(cell) * F64(grid.column(cell))
    body.is_grounded = body.is_grounded or grid.is_on_ground(cell)
    if not body.is_grounded and rock.standing[@sweep.cell(step + 1, along)] > 0 {
      body.foot.push(cell)
    }
  }
}

// The body for a cell, given those of the cells beside it and behind it.
fn Slice.join(edit self, beside: Int?, behind: Int?) -> Int {
  if beside is some(kept) and behind is some(merged) and kept != merged { @merge(kept, merged) }
  if beside is some(body) { return body }
  if behind is some(body) { return body }
  @bodies.push(Body {})
  @bodies.size - 1
}

fn Slice.merge(edit self, kept: Int, merged: Int) {
  other = replace(edit @bodies[merged], Body {})
  edit body = @bodies[kept]
  body.weight += other.weight
  body.moment += other.moment
  body.is_grounded = body.is_grounded or other.is_grounded
  body.foot = (body.foot + other.foot).sorted()
  for edit owner in @owners {
    if owner == merged { owner = kept }
  }
}
