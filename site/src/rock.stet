// The rock that's still standing, and the rock that has fallen and not yet crumbled into sand.
import ./block { Block }
import ./footing { drop_unconnected, is_connected }
import ./grid { Cell, Layer, cell_count }
import ./patch { Patch }
import ./stone { Depth, Grains, Squeeze, Stone, grip }
import ./wear { Dose, Wear }

// Rock never grows back, so what has fallen can stay listed under the cell that it came from,
// wherever it has tumbled to.
pub type Rock {
  pub readonly standing: Grains,
  pub readonly fallen: Grains,
  pub readonly stones: Layer<Stone>,
  pub readonly wear: Wear,
}
  // Nothing stands without a connection to the ground.
  claim every cell in 0..cell_count { @standing[cell] == 0 or is_connected(@standing, cell) }
  claim every cell in 0..cell_count { @standing[cell] == 0 or @fallen[cell] == 0 }
  claim every method { @stones == old @stones }

pub spec fn Rock.total(self) -> Int { @standing.sum() + @fallen.sum() }

// Every grain of the block is here, under its own cell, and none has taken any weather.
pub spec fn Rock.is_all_of(self, block: Block) -> Bool {
  @stones == block.stones and every cell in 0..cell_count {
    @standing[cell] + @fallen[cell] == block.grains[cell] and @wear[cell] == 0
  }
}

// Neither the ground nor any standing rock is next to this cell.
pub spec fn Rock.is_cut_off(self, cell: Cell) -> Bool {
  not grid.is_on_ground(cell)
    and @standing[cell - grid.width] == 0
    and @standing[cell - 1] == 0
    and @standing[cell + 1] == 0
    and @standing[cell + grid.width] == 0
}

// Whatever was drawn in midair starts out as fallen.
pub fn Rock.new(block: Block) -> Rock {
  claim result.total() == block.grains.sum()
  claim result.is_all_of(block)

  var standing: Grains = copy block.grains, fallen: Grains = grid.layer<Depth>(0)
  drop_unconnected(edit standing, edit fallen)
  Rock { standing, fallen, stones: block.stones, wear: grid.layer(0) }
}

// The weight of what's standing in a cell, where a grain of sandstone weighs 1.
pub fn Rock.weight(self, cell: Cell) -> F64 { F64(@standing[cell]) * @stones[cell].weight }

// Returns the cells that have each lost a grain to the weather.
pub fn Rock.weather(edit self, squeezes: Layer<Squeeze>, doses: Layer<Dose>) -> List<Cell> {
  spec was = old self

  claim @total() + result.size == old @total()

  // The rule of `wear.loosen` holds of this rock's own grains, stones and wear.
  claim every cell in 0..cell_count {
    result.has(cell)
      == (was.standing[cell] > 0
        and was.wear[cell] + doses[cell] >= grip(@stones[cell], squeezes[cell]))
  }

  claim every cell in 0..cell_count {
    was.standing[cell] == 0
      or @wear[cell] == (if result.has(cell) { 0 } else { was.wear[cell] + doses[cell] })
  }

  // Whatever else leaves a cell has fallen, and then all of the cell has.
  claim every cell in 0..cell_count {
    @standing[cell] + @fallen[cell] == was.standing[cell] + was.fallen[cell] - Int(result.has(cell))
      and (@standing[cell] == 0 or @standing[cell] == was.standing[cell] - Int(result.has(cell)))
  }

  claim every cell in 0..cell_count {
    was.standing[cell] == 0 or @standing[cell] > 0 or result.has(cell) or @is_cut_off(cell)
  }

  loosened = wear.loosen(edit @standing, edit @wear, @stones, squeezes, doses)
  drop_unconnected(edit @standing, edit @fallen)
  loosened
}

// These cells fall, and so does whatever they were holding up.
pub fn Rock.break_off(edit self, cells: [Cell]) {
  claim @total() == old @total()
  claim every cell in cells { @standing[cell] == 0 }
  claim every cell in 0..cell_count {
    old @standing[cell] == 0 or @standing[cell] > 0 or cells.has(cell) or @is_cut_off(cell)
  }

  claim every cell in 0..cell_count {
    @standing[cell] + @fallen[cell] == old (@standing[cell] + @fallen[cell])
      and (@standing[cell] == 0 or @standing[cell] == old @standing[cell])
  }

  for cell in cells {
    invariant every other in 0..cell_count {
      @standing[other] + @fallen[other] == old (@standing[other] + @fallen[other])
        and (@standing[other] == 0 or @standing[other] == old @standing[other])
    }

    @fallen[cell] += @standing[cell]
    @standing[cell] = 0
  }

  drop_unconnected(edit @standing, edit @fallen)
}

// Takes away the fallen rock that came from this cell, and returns how many grains it had.
pub fn Rock.crumble(edit self, cell: Cell) -> Depth {
  claim @total() + result == old @total()

  replace(edit @fallen[cell], 0)
}

pub type PackedRock {
  pub readonly source: ProofOnly<Rock>,
  standing: Patch<Depth>,
  fallen: Patch<Depth>,
  stones: Patch<Stone>,
  wear: Patch<Int>,
}
  claim @standing.source == @source.standing and @fallen.source == @source.fallen
  claim @stones.source == @source.stones and @wear.source == @source.wear

pub fn Rock.packed(self, earlier: read PackedRock?) -> PackedRock {
  claim identical(result.source, self)

  PackedRock {
    source: proof_only(self),
    standing: Patch(@standing, earlier?.standing, (a, b) => a == b),
    fallen: Patch(@fallen, earlier?.fallen, (a, b) => a == b),
    stones: Patch(@stones, earlier?.stones, (a, b) => a == b),
    wear: Patch(@wear, earlier?.wear, (a, b) => a == b),
  }
}

pub fn PackedRock.unpacked(self) -> Rock {
  claim identical(result, @source)

  Rock {
    standing: @standing.unpacked(),
    fallen: @fallen.unpacked(),
    stones: @stones.unpacked(),
    wear: @wear.unpacked(),
  }
}
