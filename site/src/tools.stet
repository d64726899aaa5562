// What the viewer can do with the pointer.
import shading { Vec2, saturate }
import ./block { Block }
import ./grid { Cell }
import ./stone { Depth, full_depth }

// The tools that draw make a new block. The others only act on the one that's there.
pub table Tool | label: Str | key: Str | radius: F32 | draws: Bool | hint: Str {
  wind         | "Wind"     | "1"      | 15          | false       | "Drag to blow. Slack grains go first, and loaded ones hold."
  rain         | "Rain"     | "2"      | 13          | false       | "Hold to rain. Wet stone softens, and runoff cuts grooves."
  chisel       | "Chisel"   | "3"      | 2.6         | false       | "Cut a notch, and see what it was holding up."
  stone        | "Stone"    | "4"      | 11          | true        | "Draw sandstone."
  cap          | "Cap"      | "5"      | 7           | true        | "Draw hard, heavy caprock, which tightens the stone below."
  seam         | "Seam"     | "6"      | 4.5         | true        | "Soften a seam, and a window will open there."
  crack        | "Crack"    | "7"      | 1.1         | true        | "Draw a crack, and the load will steer around it."
  erase        | "Erase"    | "8"      | 8           | true        | "Rub stone out."
}

// These two work for as long as they're held, and only while time passes.
pub fn Tool.needs_time(self) -> Bool { self is :wind | :rain }

// A short move of the pointer while it's pressed, in the world's units.
pub data Stroke { tool: Tool, from: Vec2, to: Vec2 }

// The cells that the tool passes over, however fast it moves. Some may be listed twice.
pub fn Stroke.cells(self) -> List<Cell> {
  dabs = ((@to - @from).length() / (@tool.radius * 0.4)).to_int_clamped(0, 1000) + 1
  var cells = List<Cell>()
  for dab in 0..=dabs {
    cells += grid.cells_near(@from.mix(@to, F32(dab) / F32(dabs)), @tool.radius)
  }

  cells
}

pub fn Stroke.draw_on(self, edit block: Block) {
  claim @tool.draws or block == old block
  claim every cell in 0..grid.cell_count { @cells().has(cell) or block.matches_at(old block, cell) }

  for cell in @cells() {
    match @tool {
      :stone => block.lay([cell], :sandstone, @depth_at(cell))
      :cap => block.lay([cell], :caprock, @depth_at(cell))
      :seam => block.vein([cell], :seam)
      :crack => block.vein([cell], :crack)
      :erase => block.erase([cell], full_depth - @depth_at(cell))
      :wind | :rain | :chisel => return
    }
  }
}

// A stroke has its full depth along the middle, and is rounded off toward its sides.
fn Stroke.depth_at(self, cell: Cell) -> Depth {
  (line, offset) = (@to - @from, grid.center(cell) - @from)
  along = saturate(offset.dot(line) / max(line.length_squared(), 0.001))
  outward = saturate((offset - line * along).length() / @tool.radius * 1.6 - 0.6)
  ((1 - outward * outward) * full_depth).round().to_int_clamped(0, full_depth)
}
