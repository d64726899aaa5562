// Helpers for making small blocks in tests.
import ./block { Block }
import ./grid { Cell }

// x is a column, and y counts up from 0 for rock that's on the ground.
pub fn cell(x: Int, y: Int) -> Cell { (y + 1) * grid.width + x }

pub fn rectangle(left: Int, bottom: Int, width: Int, height: Int) -> List<Cell> {
  List.filled_by(width * height, k => cell(left + k % width, bottom + k / width))
}

pub fn sandstone(cells: [Cell]) -> Block {
  var drawn = Block {}
  drawn.lay(cells, :sandstone)
  drawn
}

// Two legs, in columns 100 to 107 and 152 to 159, under a lintel that starts 30 cells up.
pub fn gateway() -> Block {
  sandstone(rectangle(100, 0, 8, 30) + rectangle(152, 0, 8, 30) + rectangle(100, 30, 60, 10))
}

// Two legs, in columns 68 to 97 and 158 to 187, under a lintel that starts 80 cells up.
pub fn great_gateway() -> Block {
  sandstone(rectangle(68, 0, 30, 80) + rectangle(158, 0, 30, 80) + rectangle(68, 80, 120, 30))
}

// A flat wall of sandstone, in columns 60 to 199 and 60 cells high.
pub fn wall() -> Block { sandstone(rectangle(60, 0, 140, 60)) }
