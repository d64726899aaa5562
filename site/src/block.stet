// A block of stone as it's drawn, before any weather has touched it.
import ./grid { Cell, Layer }
import ./stone { Grains, Stone, full_depth }

pub data Block {
  grains: Grains = grid.layer<stone.Depth>(0),
  stones: Layer<Stone> = grid.layer(Stone.sandstone),
}

// Fills these cells with stone of one kind, whatever was there.
pub fn Block.lay(edit self, cells: [Cell], kind: Stone) {
  for cell in cells { (@grains[cell], @stones[cell]) = (full_depth, kind) }
}

// Changes the kind of the stone in these cells, and adds none.
pub fn Block.vein(edit self, cells: [Cell], kind: Stone) {
  for cell in cells { @stones[cell] = kind }
}

pub fn Block.erase(edit self, cells: [Cell]) {
  for cell in cells { @grains[cell] = 0 }
}
