import shading { vec2 }
import ./sketch { cell }

test "a fast stroke leaves no gaps, and stays within its radius" {
  cells = Set.of(Stroke { tool: :chisel, from: vec2(20, 10.5), to: vec2(200, 10.5) }.cells())
  for x in 20..200 {
    expect cells.has(cell(x, 8)) and cells.has(cell(x, 12)) and not cells.has(cell(x, 13))
  }
}

fn draw(edit block: Block, tool: Tool, y: F32) {
  Stroke { tool, from: vec2(20, y), to: vec2(60, y) }.draw_on(edit block)
}

test "stone is laid with rounded sides, and the eraser takes it away again" {
  var block = Block {}
  draw(edit block, :stone, 30.5)
  expect block.grains[cell(40, 30)] == 16 and 0 < block.grains[cell(40, 40)] < 8
  expect block.grains[cell(40, 42)] == 0

  draw(edit block, :erase, 30.5)
  expect block.grains[cell(40, 30)] == 0 and block.grains[cell(40, 39)] > 0
}

test "seams and cracks change the stone that's there, and add none" {
  var block = Block {}
  draw(edit block, :cap, 30.5)
  grains = copy block.grains
  draw(edit block, :seam, 38.5)
  draw(edit block, :crack, 26.5)
  expect block.grains == grains
  expect [26, 30, 35].map(y => block.stones[cell(40, y)]) == [:crack, :caprock, :seam]
}
