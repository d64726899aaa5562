// How much weather reaches each cell. Nothing here depends on the load.
import shading { Vec2 }
import ./grid { Cell, Layer, cell_count, width }
import ./heaps { Heaps }
import ./stone { Grains }
import ./wear { Dose }
import ./wind { Wind }

// The doses in one round of an ordinary breeze: on a flat face, and for each grain by which a cell
// stands out from a neighbor.
const face_dose: F32 = 190
const edge_dose: F32 = 3200
const ordinary_speed: F32 = 14

// Water softens the cement between the grains. Soaking multiplies those doses by this much.
const soaked_face: F32 = 130
const soaked_edges: F32 = 4

pub spec fn are_equally_exposed(
  rock: Grains,
  sand: Heaps,
  wind: Wind,
  wetness: Layer<F32>,
  one: Cell,
  other: Cell,
) -> Bool {
  is_uncovered(rock, sand, one)
    and is_uncovered(rock, sand, other)
    and identical(wind.at(grid.center(one)), wind.at(grid.center(other)))
    and identical(wetness[one], wetness[other])
    and prominence(rock, one) == prominence(rock, other)
}

pub fn doses(rock: Grains, sand: Heaps, wind: Wind, wetness: Layer<F32>) -> Layer<Dose> {
  // Equally exposed grains take the same weather, wherever they are.
  claim every one in 0..cell_count {
    every other in 0..cell_count {
      if are_equally_exposed(rock, sand, wind, wetness, one, other) { result[one] == result[other] }
    }
  }

  var taken = grid.layer<Dose>(0)
  for cell, grains in rock {
    invariant every done in 0..cell {
      not is_uncovered(rock, sand, done)
        or taken[done] == dose(wind.at(grid.center(done)), wetness[done], prominence(rock, done))
    }

    if grains == 0 { continue }
    at = grid.center(cell)
    if at.y < sand.height_at(at.x) { continue }
    taken[cell] = dose(wind.at(at), wetness[cell], prominence(rock, cell))
  }

  taken
}

// A light wind only frets the edges, but a strong one can bore straight into the face.
fn dose(blowing: Vec2, wet: F32, stands_out: Int) -> Dose {
  force = blowing.length() / ordinary_speed
  on_face = force * (1 + force * force) + wet * soaked_face
  on_edges = force + wet * soaked_edges
  (on_face * face_dose + on_edges * edge_dose * F32(stands_out)).to_int_clamped(0, wear.most_dose)
}

spec fn is_uncovered(rock: Grains, sand: Heaps, cell: Cell) -> Bool {
  rock[cell] > 0 and not (grid.center(cell).y < sand.height_at(grid.center(cell).x))
}

// How far a cell stands out from its neighbors, in grains. The ground covers the side that's on it.
fn prominence(rock: Grains, cell: Cell) -> Int {
  var sum = 0
  for next in grid.neighbors(cell) {
    if next >= width { sum += max(rock[cell] - rock[next], 0) }
  }

  sum
}
