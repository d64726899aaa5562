// The rule by which weather loosens grains.
import ./grid { Cell, Layer }
import ./stone { Grains, Squeeze, Stone, grip }

// An amount of weather, in the same units as a grain's grip.
pub const most_dose = 1_000_000_000
pub type Dose = Int where 0 <= it <= most_dose

// How much weather each cell's outermost grain has taken since it was uncovered.
pub type Wear = Layer<Int>

// Adds each cell's dose to its wear, and takes the outermost grain from each cell where that has
// overcome its grip. Returns those cells.
pub fn loosen(
  edit grains: Grains,
  edit wear: Wear,
  stones: Layer<Stone>,
  squeezes: Layer<Squeeze>,
  doses: Layer<Dose>,
) -> List<Cell> {
  spec had = old grains
  spec worn = old wear

  // A grain comes loose just when the weather that it has taken reaches its grip.
  claim every cell in 0..grid.cell_count {
    result.has(cell)
      == (had[cell] > 0 and worn[cell] + doses[cell] >= grip(stones[cell], squeezes[cell]))
  }

  // Of two equally exposed grains of one kind, the more loaded never goes while the other stays.
  claim every gone in result {
    every other in 0..grid.cell_count {
      if had[other] > 0
          and stones[other] == stones[gone]
          and worn[other] + doses[other] == worn[gone] + doses[gone]
          and squeezes[other] <= squeezes[gone] {
        result.has(other)
      }
    }
  }

  // A grain that stays keeps count of its weather, and the one beneath a lost grain starts afresh.
  claim every cell in 0..grid.cell_count {
    had[cell] == 0 or wear[cell] == (if result.has(cell) { 0 } else { worn[cell] + doses[cell] })
  }

  claim every cell in 0..grid.cell_count { grains[cell] == had[cell] - Int(result.has(cell)) }
  claim grains.sum() + result.size == had.sum()

  var loosened = List<Cell>()
  for cell in 0..grid.cell_count {
    if grains[cell] == 0 { continue }
    wear[cell] += doses[cell]
    if wear[cell] >= grip(stones[cell], squeezes[cell]) {
      grains[cell] -= 1
      wear[cell] = 0
      loosened.push(cell)
    }
  }

  loosened
}
