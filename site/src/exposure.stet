// How much weather reaches each cell. Nothing here depends on the load.
import shading { noise, vec2 }
import ./grid { Cell, Layer, cell_count, width }
import ./heaps { Heaps }
import ./stone { Grains }
import ./wear { Dose }
import ./wind { Wind }

// The doses in one round of an ordinary breeze: on a flat face, and for each grain by which a cell
// stands out from a neighbor.
const face_dose: F32 = 190
const edge_dose: F32 = 3200
const ordinary_speed: F32 = 14

// Water softens the cement between the grains. Soaking multiplies those doses by this much.
const soaked_face: F32 = 130
const soaked_edges: F32 = 4

// Some beds of the rock are more porous, and let more of the weather in. They wear back into
// grooves, and leave ledges between them.
const porosity: List<F32> = List.filled_by(cell_count, cell => {
  at = grid.center(cell)
  0.55 + noise(vec2(at.x * 0.02, stone.bed_at(at) * 0.17)) * 0.6 + noise(at * 0.11) * 0.3
})

pub fn doses(rock: Grains, sand: Heaps, wind: Wind, wetness: Layer<F32>) -> Layer<Dose> {
  // Equally exposed grains take the same weather, wherever they are.
  claim every one in 0..cell_count {
    every other in 0..cell_count {
      if is_uncovered(rock, sand, one)
          and is_uncovered(rock, sand, other)
          and identical(wind.at(grid.center(one)), wind.at(grid.center(other)))
          and identical(wetness[one], wetness[other])
          and prominence(rock, one) == prominence(rock, other) {
        result[one] == result[other]
      }
    }
  }

  var taken = grid.layer<Dose>(0)
  for cell, grains in rock {
    if grains == 0 { continue }
    at = grid.center(cell)
    if at.y < sand.height_at(at.x) { continue }
    force = wind.at(at).length() / ordinary_speed

    // A light wind only frets the edges, but a strong one can bore straight into the face.
    on_face = force * (1 + force * force) + wetness[cell] * soaked_face
    on_edges = force + wetness[cell] * soaked_edges
    dose = on_face * face_dose + on_edges * edge_dose * F32(prominence(rock, cell))
    taken[cell] = (dose * porosity[cell]).to_int_clamped(0, wear.most_dose)
  }

  taken
}

spec fn is_uncovered(rock: Grains, sand: Heaps, cell: Cell) -> Bool {
  rock[cell] > 0 and not (grid.center(cell).y < sand.height_at(grid.center(cell).x))
}

// How far a cell stands out from its neighbors, in grains. The ground covers the side that's on it.
fn prominence(rock: Grains, cell: Cell) -> Int {
  var sum = 0
  for next in grid.neighbors(cell) {
    if next >= width { sum += max(rock[cell] - rock[next], 0) }
  }

  sum
}
