// What the viewer can do with the pointer.
import shading { Vec2 }
import ./grid { Cell }

pub table Tool | label: Str | key: Str | radius: F32 | hint: Str {
  wind         | "Wind"     | "1"      | 15          | "Drag to blow. Slack grains go first, and loaded ones hold."
  rain         | "Rain"     | "2"      | 13          | "Hold to rain. Wet stone softens, and the runoff cuts grooves."
  chisel       | "Chisel"   | "3"      | 2.6         | "Cut a notch, and see what it was holding up."
}

// A short move of the pointer while it's pressed, in the world's units.
pub data Stroke { tool: Tool, from: Vec2, to: Vec2 }

// The cells that the tool passes over, however fast it moves. Some may be listed twice.
pub fn Stroke.cells(self) -> List<Cell> {
  dabs = ((@to - @from).length() / (@tool.radius * 0.4)).to_int_clamped(0, 1000) + 1
  var cells = List<Cell>()
  for dab in 0..=dabs {
    cells += grid.cells_near(@from.mix(@to, F32(dab) / F32(dabs)), @tool.radius)
  }

  cells
}
