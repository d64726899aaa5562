// A block of stone as it's drawn, before any weather has touched it.
import ./grid { Cell, Layer }
import ./stone { Grains, Stone, full_depth }

pub data Block {
  grains: Grains = grid.layer<stone.Depth>(0),
  stones: Layer<Stone> = grid.layer(Stone.sandstone),
}

// Fills these cells with stone of one kind, whatever was there.
pub fn Block.lay(edit self, cells: [Cell], kind: Stone) {
  for cell in cells { (@grains[cell], @stones[cell]) = (full_depth, kind) }
}

// Changes the kind of the stone in these cells, and adds none.
pub fn Block.vein(edit self, cells: [Cell], kind: Stone) {
  for cell in cells { @stones[cell] = kind }
}

pub fn Block.erase(edit self, cells: [Cell]) {
  for cell in cells { @grains[cell] = 0 }
}

// Thins the stone toward its outline, so that it looks like a rock and not like a cut-out.
pub fn Block.round_off(edit self) {
  var solid = @grains.map(grains => F64(min(grains, 1)))
  for stride in [1, grid.width, 1, grid.width] { solid = blurred(solid, stride) }
  for cell, share in solid {
    most = (1 - min((1 - share) / 0.5, 1).pow(1.6)) * full_depth
    @grains[cell] = min(@grains[cell], most.round().to_int_clamped(0, full_depth))
  }
}

// Averages each cell with the four on either side, which are `stride` apart. The lowest row of rock
// stands in for the ground.
fn blurred(values: [F64], stride: Int) -> List<F64> {
  List.filled_by(grid.cell_count, cell => {
    var sum = 0.0
    for k in -4..=4 {
      other = cell + k * stride
      sum += values[
        if other < grid.width {
          grid.width + cell % grid.width
        } else {
          min(other, grid.cell_count - 1)
        }
      ]
    }

    sum / 9
  })
}
