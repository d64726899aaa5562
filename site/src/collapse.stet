// Where standing rock gives way: it's crushed by too much load, and snaps if it's too lopsided or
// too much hangs from it.
import shading { noise }
import ./grid { Cell }
import ./load { Load }
import ./rock { Rock }
import ./slicing { Body, Direction, Slice }
import ./stone { crushing_squeeze, snapping_pull }

// The cells that can't bear what's standing on them, or reaching out from them. Those that break by
// a pull are the `torn_cells`.
pub fn crushed_or_leaning_cells(rock: Rock, load: Load) -> List<Cell> {
  var broken = snapping_neck(rock)
  for cell, squeeze in load.squeezes {
    if load.is_settled and squeeze >= crushing_squeeze { broken.push(cell) }
  }

  broken
}

// The cells that can't bear what's hanging from them.
pub fn torn_cells(load: Load) -> List<Cell> {
  claim every cell in 0..grid.cell_count {
    result.has(cell) == (load.is_settled and load.pulls[cell] >= snapping_pull)
  }

  var torn = List<Cell>()
  for cell, pull in load.pulls {
    if load.is_settled and pull >= snapping_pull { torn.push(cell) }
  }

  torn
}

// Rock doesn't break along a ruled line, so some of the cells around a break go with it.
pub fn ragged(cells: [Cell]) -> List<Cell> {
  cells.flat_map(cell => {
    at = grid.center(cell)
    grid.cells_near(at, noise(at * 0.2).powi(2) * 4)
  })
}

// A `moment` is a weight times the column of its center. The `neck` is all that holds it up.
data Burden { weight: F64 = 0.0, moment: F64 = 0.0, neck: List<Cell> = [] }

// The leverage that a neck can resist, for each of its grains and each cell of its length.
const bending_strength = 70.0

// A burden whose center is over its neck has no strain, and one with more than 1 snaps off.
fn Burden.strain(self, rock: Rock) -> F64 {
  (first, last) = (grid.center(@neck[0]), grid.center(@neck[@neck.size - 1]))
  center = @moment / @weight + 0.5
  overhang = max(F64(first.x) - center, center - F64(last.x)) - 0.5
  grains = @neck.sum(cell => rock.standing[cell])
  max(overhang, 0) * @weight / (bending_strength * F64(grains) * F64((last - first).length() + 1))
}

// Tries every level and upright cut, and returns the neck that's most overstrained, if any is.
// Rock that only hangs from a neck above it isn't tried, since it goes by its pull.
fn snapping_neck(rock: Rock) -> List<Cell> {
  var worst_neck = List<Cell>(), worst_strain = 1.0
  slices = Direction.all.map(direction => slicing.slices(rock, direction))
  for direction in [Direction.downward, :rightward, :leftward] {
    (near, far) = (slices[Int(direction)], slices[Int(direction.reversed())])

    // The first and last lines are the grid's border, which has no rock.
    last_line = near.size - 1
    for line in 1..last_line {
      if near[line].bodies.all(body => body.is_grounded) { continue }

      // The cut is between this line and the next. The far slices count from the other end.
      next_line = line + 1
      cut = Cut(near[line], far[last_line - next_line], along => direction.cell(line, along))
      for burden in cut.burdens() {
        strain = burden.strain(rock)
        if strain > worst_strain { (worst_neck, worst_strain) = (burden.neck, strain) }
      }
    }
  }

  worst_neck
}

// A cell of a `near` body, which touches a `far` one across the cut.
data Joint { cell: Cell, near: Int, far: Int }

// The bodies that a straight cut would part the rock into, with those on its near side first.
// `touching` lists the bodies that each one has joints with.
data Cut { bodies: List<Body>, near_count: Int, joints: List<Joint>, touching: List<List<Int>> }

fn Cut.new(near_side: Slice, far_side: Slice, cell_at: fn(Int) -> Cell) -> Cut {
  (bodies, near_count) = (near_side.bodies + far_side.bodies, near_side.bodies.size)
  var joints = List<Joint>(), touching = List.filled(bodies.size, List<Int>())
  for along, owner in near_side.owners {
    near = owner else continue
    far = near_count + (far_side.owners[along] else continue)
    joints.push(Joint { cell: cell_at(along), near, far })
    if not touching[near].has(far) {
      touching[near].push(far)
      touching[far].push(near)
    }
  }

  Cut { bodies, near_count, joints, touching }
}

// What's held up by the near bodies that aren't on the ground.
fn Cut.burdens(self) -> List<Burden> {
  var grounded = List<Int>(), burdens = List<Burden>()
  for body in 0..@bodies.size {
    if @bodies[body].is_grounded { grounded.push(body) }
  }

  distances = @crossings(grounded, _ => true).map(count => count else panic("it's in midair"))
  for body in 0..@near_count {
    if @bodies[body].is_grounded { continue }

    // A far body that's further from the ground hangs from this one, and maybe from others too.
    // Together they're one burden, which has all of their necks.
    group = @crossings([body], other => {
      distances[other] > distances[body]
        or (other < @near_count and distances[other] == distances[body])
    })

    burdens.push(@burden(other => group[other] is not none))

    // It also answers by itself for all that would fall without it.
    if group[..@near_count].count(count => count is not none) > 1 {
      left = @crossings(grounded, other => other != body)
      burdens.push(@burden(other => left[other] is none))
    }
  }

  burdens
}

// How many times one has to cross the cut to get from the nearest of the `starts` to each body.
fn Cut.crossings(self, starts: [Int], can_enter: fn(Int) -> Bool) -> List<Int?> {
  var counts: List<Int?> = List.filled(@bodies.size, none)
  var reached = starts.map(body => (body, 0)), done = 0
  for body in starts { counts[body] = 0 }
  while reached.get(done) is some((body, count)) {
    for other in @touching[body] {
      if counts[other] is none and can_enter(other) {
        counts[other] = count + 1
        reached.push((other, count + 1))
      }
    }

    done += 1
  }

  counts
}

fn Cut.burden(self, is_held: fn(Int) -> Bool) -> Burden {
  var burden = Burden {}
  for number, body in @bodies {
    if not is_held(number) { continue }
    burden.weight += body.weight
    burden.moment += body.moment
  }

  for joint in @joints {
    if is_held(joint.near) and not is_held(joint.far) { burden.neck.push(joint.cell) }
  }

  burden
}
