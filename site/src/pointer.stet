// Follows the pointer over the canvas, and keeps its strokes until the next frame takes them.
import shading { Vec2, vec2 }
import ./scene
import ./tools { Stroke, Tool }

// Where the pointer is in the world, unless it's off the canvas.
pub var at: Vec2? = none

// Only the first finger down is followed, or a second would draw a line across to it.
var pressed_id: Int? = none
var moves: List<(Vec2, Vec2)> = []

fn in_world(event: PointerEvent) -> Vec2 {
  size = vec2(F32(max(event.width, 1)), F32(max(event.height, 1)))
  camera = scene.camera_for(size.x / size.y)
  camera.top_left + vec2(F32(event.x), F32(event.y)) / size * camera.size
}

pub fn press(event: PointerEvent) {
  if event.button != 0 or @pressed_id is not none { return }
  (@pressed_id, @at) = (event.id, in_world(event))
  move(event)
}

pub fn move(event: PointerEvent) {
  if @pressed_id is some(id) and id != event.id { return }
  to = in_world(event)
  if @pressed_id is not none { @moves.push((@at else to, to)) }
  @at = to
}

pub fn lift(event: PointerEvent) {
  if @pressed_id == event.id { @pressed_id = none }
}

pub fn leave() {
  if @pressed_id is none { @at = none }
}

// A pointer that's held still goes on making strokes where it is.
pub fn take_strokes(tool: Tool) -> List<Stroke> {
  if @moves.is_empty() and @pressed_id is not none and @at is some(held) {
    @moves.push((held, held))
  }

  replace(edit @moves, []).map(((from, to)) => Stroke { tool, from, to })
}
