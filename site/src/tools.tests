import shading { vec2 }
import ./sketch { cell }

test "a fast stroke leaves no gaps, and stays within its radius" {
  cells = Set.of(Stroke { tool: :chisel, from: vec2(20, 10.5), to: vec2(200, 10.5) }.cells())
  for x in 20..200 {
    expect cells.has(cell(x, 8)) and cells.has(cell(x, 12)) and not cells.has(cell(x, 13))
  }
}
