// Works out how far each cell sags under the rock's weight, by the multigrid method.
//
// Nudging each cell toward its neighbors soon smooths out small errors, but takes thousands of
// repeats to carry news from one leg of an arch to the other. So what's left is solved on a coarser
// copy of the rock, and what's left of that on a coarser one still.

// How stiffly each cell is joined to the one on its right, and to the one above it. Row 0 is the
// ground, which never sags, and the rest of the border is joined to nothing.
pub data Joints { width: Int, height: Int, right: List<F64>, above: List<F64> }

pub fn Joints.new(width: Int, height: Int) -> Joints {
  Joints {
    width,
    height,
    right: List.filled(width * height, 0.0),
    above: List.filled(width * height, 0.0),
  }
}

const most_passes = 14

// Brings an estimate of the sag up to date, until no more than the `allowed` weight is out of
// balance. One pass is enough after a little weathering. But a coarse copy can't see a thin cut, so
// the passes are combined by conjugate gradients, which makes up for that in a few more.
pub fn improve(edit sag: [F64], weights: [F64], joints: Joints, allowed: F64) {
  copies = joints.coarser_copies()
  var unbalanced = joints.resistance(sag)
  for cell, weight in weights { unbalanced[cell] = weight - unbalanced[cell] }

  var last: Correction? = none
  for _ in 0..most_passes {
    correction = next_correction(unbalanced, joints, copies, last) else return
    size = dot(unbalanced, correction.shape) / correction.work
    add_scaled(edit sag, correction.shape, size)
    add_scaled(edit unbalanced, correction.resistance, -size)
    if unbalanced.sum(weight => weight.abs()) <= allowed { return }
    last = correction
  }
}

// How much of the weight is out of balance, when the rock sags like this.
pub fn imbalance(sag: [F64], weights: [F64], joints: Joints) -> F64 {
  var sum = 0.0
  for cell, held in joints.resistance(sag) { sum += (weights[cell] - held).abs() }
  sum
}

// A change to the sag, the force with which the rock resists it, and the product of the two.
data Correction { shape: List<F64>, resistance: List<F64>, work: F64 }

// It's none if nothing is out of balance.
fn next_correction(
  unbalanced: [F64],
  joints: Joints,
  copies: [Joints],
  last: Correction?,
) -> Correction? {
  var shape = List.filled(unbalanced.size, 0.0)
  improve_on(edit shape, unbalanced, joints, copies)
  if last is some(before) {
    add_scaled(edit shape, before.shape, -dot(shape, before.resistance) / before.work)
  }

  resistance = joints.resistance(shape)
  work = dot(shape, resistance)
  if work > 0 { Correction { shape, resistance, work } } else { none }
}

fn dot(a: [F64], b: [F64]) -> F64 {
  var sum = 0.0
  for cell, value in a { sum += value * b[cell] }
  sum
}

fn add_scaled(edit values: [F64], other: [F64], scale: F64) {
  for cell, value in other { values[cell] += value * scale }
}

// The weight that each cell's joints hold up, when the rock sags like this.
fn Joints.resistance(self, sag: [F64]) -> List<F64> {
  var held = List.filled(sag.size, 0.0)
  for cell in @width..sag.size - @width {
    stiffness = @stiffness(cell)
    if stiffness > 0 { held[cell] = stiffness * sag[cell] - @sag_around(sag, cell) }
  }

  held
}

// Each copy is half as wide and high as the one before.
fn Joints.coarser_copies(self) -> List<Joints> {
  var copies: List<Joints> = [@coarser()]
  while copies[copies.size - 1].height > coarsest_height {
    copies.push(copies[copies.size - 1].coarser())
  }

  copies
}

const coarsest_height = 4

// A coarse copy is stiffer than the rock, so its answer is too small. At 2 this would diverge.
const overshoot = 1.6

fn improve_on(edit sag: [F64], weights: [F64], fine: Joints, copies: [Joints]) {
  fine.relax(edit sag, weights)
  coarse = copies.first() else return

  var unbalanced = List.filled(coarse.right.size, 0.0)
  var extra_sag = List.filled(coarse.right.size, 0.0)
  fine.each_joined(coarse, (cell, parent) => {
    unbalanced[parent] += weights[cell]
      + fine.sag_around(sag, cell)
      - fine.stiffness(cell) * sag[cell]
  })

  for _ in 0..2 { improve_on(edit extra_sag, unbalanced, coarse, copies[1..]) }
  fine.each_joined(coarse, (cell, parent) => { sag[cell] += extra_sag[parent] * overshoot })
  for _ in 0..2 { fine.relax(edit sag, weights) }
}

// Sets each cell to the sag at which its neighbors just hold it up. Taking the cells as the two
// colors of a checkerboard keeps the answer from leaning the way that the loop runs.
fn Joints.relax(self, edit sag: [F64], weights: [F64]) {
  for color in 0..2 {
    for y in 1..@height - 1 {
      for cell in y * @width + 1 + (y + color) % 2..(y + 1) * @width - 1 by 2 {
        stiffness = @stiffness(cell)
        if stiffness > 0 {
          sag[cell] = (weights[cell] + @sag_around(sag, cell)) / stiffness
        }
      }
    }
  }
}

inline fn Joints.stiffness(self, cell: Int) -> F64 {
  @above[cell - @width] + @right[cell - 1] + @right[cell] + @above[cell]
}

// The sag of each of the cell's neighbors, times the stiffness of its joint, all added up.
inline fn Joints.sag_around(self, sag: [F64], cell: Int) -> F64 {
  @above[cell - @width] * sag[cell - @width]
    + @right[cell - 1] * sag[cell - 1]
    + @right[cell] * sag[cell + 1]
    + @above[cell] * sag[cell + @width]
}

// Each coarse cell is the parent of a square of four fine ones. The ground stays a row of its own.
inline fn Joints.parent_of(self, x: Int, y: Int) -> Int { (y + 1) / 2 * @width + (x + 1) / 2 }

fn Joints.coarser(self) -> Joints {
  var coarse = Joints.new((@width - 1) / 2 + 2, (@height - 1) / 2 + 2)
  for y in 0..@height - 1 {
    for x in 1..@width - 1 {
      (cell, parent) = (y * @width + x, coarse.parent_of(x, y))
      if x % 2 == 0 { coarse.right[parent] += @right[cell] }
      if y % 2 == 0 { coarse.above[parent] += @above[cell] }
    }
  }

  coarse
}

// Visits each cell that's joined to anything, along with its parent in the coarser copy.
inline fn Joints.each_joined(self, coarse: Joints, visit: fn(Int, Int)) {
  for y in 1..@height - 1 {
    for x in 1..@width - 1 {
      if @stiffness(y * @width + x) > 0 { visit(y * @width + x, coarse.parent_of(x, y)) }
    }
  }
}
