// A block of stone as it's drawn, before any weather has touched it.
import ./grid { Cell, Layer }
import ./stone { Depth, Grains, Stone, full_depth }

pub data Block {
  grains: Grains = grid.layer<Depth>(0),
  stones: Layer<Stone> = grid.layer(Stone.sandstone),
}

pub spec fn Block.matches_at(self, other: Block, cell: Cell) -> Bool {
  @grains[cell] == other.grains[cell] and @stones[cell] == other.stones[cell]
}

pub fn Block.is_empty(self) -> Bool { @grains.all(grains => grains == 0) }

// The kind of stone in an empty cell makes no difference.
pub fn Block.has_same_rock(self, other: Block) -> Bool {
  claim result == every cell in 0..grid.cell_count {
    @matches_at(other, cell) or (@grains[cell] == 0 and other.grains[cell] == 0)
  }

  for cell, grains in @grains {
    if grains != other.grains[cell] { return false }
    if grains > 0 and @stones[cell] != other.stones[cell] { return false }
  }

  true
}

// Builds these cells up to a depth, and turns them to stone of one kind.
pub fn Block.lay(edit self, cells: [Cell], kind: Stone, depth: Depth = full_depth) {
  for cell in cells {
    (@grains[cell], @stones[cell]) = (max(@grains[cell], depth), kind)
  }
}

// Changes the kind of the stone in these cells, and adds none.
pub fn Block.vein(edit self, cells: [Cell], kind: Stone) {
  for cell in cells { @stones[cell] = kind }
}

// Cuts these cells back to a depth.
pub fn Block.erase(edit self, cells: [Cell], depth: Depth = 0) {
  for cell in cells { @grains[cell] = min(@grains[cell], depth) }
}

// Thins the stone toward its outline, so that it looks like a rock and not like a cut-out.
pub fn Block.round_off(edit self) {
  var solid = @grains.map(grains => F64(min(grains, 1)))
  for stride in [1, grid.width, 1, grid.width] { solid = blurred(solid, stride) }
  for cell, share in solid {
    most = (1 - min((1 - share) / 0.5, 1).pow(1.6)) * full_depth
    @grains[cell] = min(@grains[cell], most.round().to_int_clamped(0, full_depth))
  }
}

// Averages each cell with the four on either side, which are `stride` apart. The lowest row of rock
// stands in for the ground.
fn blurred(values: [F64], stride: Int) -> List<F64> {
  List.filled_by(grid.cell_count, cell => {
    var sum = 0.0
    for k in -4..=4 {
      other = cell + k * stride
      sum += values[
        if other < grid.width {
          grid.width + cell % grid.width
        } else {
          min(other, grid.cell_count - 1)
        }
      ]
    }

    sum / 9
  })
}
