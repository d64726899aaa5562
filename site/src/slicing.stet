// Moves a slice through the rock, and finds the pieces that would be behind it at each line.
import ./grid { Cell, width }
import ./rock { Rock }

pub type Direction = downward | upward | rightward | leftward

pub fn Direction.reversed(self) -> Direction {
  match self {
    :downward => :upward
    :upward => :downward
    :rightward => :leftward
    :leftward => :rightward
  }
}

// The cell that's `along` the slice, when that's on this line, counted from where it began.
pub fn Direction.cell(self, line: Int, along: Int) -> Cell {
  match self {
    :downward => (grid.height - 1 - line) * width + along
    :upward => line * width + along
    :rightward => along * width + line
    :leftward => along * width + width - 1 - line
  }
}

// A body is one connected piece of the rock that the slice has passed. `moment` is its weight times
// the column of its center.
pub data Body { weight: F64 = 0.0, moment: F64 = 0.0, is_grounded: Bool = false }

inline fn Body.add(edit self, weight: F64, moment: F64, is_grounded: Bool) {
  @weight += weight
  @moment += moment
  @is_grounded = @is_grounded or is_grounded
}

// `owners` says which body has each of the cells that the slice has just passed.
pub data Slice { owners: List<Int?>, bodies: List<Body> = [] }

// The slice after each line that it passes.
pub fn slices(rock: Rock, direction: Direction) -> List<Slice> {
  is_level = direction is :downward | :upward
  (lines, length) = if is_level { (grid.height, width) } else { (width, grid.height) }
  var slice = Slice { owners: List.filled(length, none) }, all = List<Slice>()
  for line in 0..lines {
    slice.advance(direction, line, rock)
    slice.drop_ended_bodies()
    all.push(slice)
  }

  all
}

// Takes in the next line of cells. Each run of rock in it makes a new body, with any that it
// touches. Rock keeps off the border, so a run ends before the line does.
fn Slice.advance(edit self, direction: Direction, line: Int, rock: Rock) {
  (first, stride) = (direction.cell(line, 0), direction.cell(line, 1) - direction.cell(line, 0))
  var run = Body {}
  for along in 1..@owners.size {
    cell = first + along * stride
    if rock.standing[cell] == 0 {
      if @owners[along - 1] is not none { @bodies.push(replace(edit run, Body {})) }
      @owners[along] = none
      continue
    }

    (number, weight) = (@bodies.size, rock.weight(cell))
    run.add(weight, weight * F64(grid.column(cell)), grid.is_on_ground(cell))
    if @owners[along] is some(behind) and behind != number {
      run.add(@bodies[behind].weight, @bodies[behind].moment, @bodies[behind].is_grounded)
      for edit owner in @owners {
        if owner == behind { owner = number }
      }
    }

    @owners[along] = number
  }
}

// Keeps just the bodies that have a cell in the slice, and numbers them afresh.
fn Slice.drop_ended_bodies(edit self) {
  before = replace(edit @bodies, [])
  var numbers: List<Int?> = List.filled(before.size, none)
  for edit owner in @owners {
    body = owner else continue
    if numbers[body] is none {
      numbers[body] = @bodies.size
      @bodies.push(before[body])
    }

    owner = numbers[body]
  }
}
