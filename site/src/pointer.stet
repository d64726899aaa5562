// Follows the pointer over the canvas, and leaves its strokes for the next frame to take. The
// arrow keys move it too, and Space presses it.
import shading { Vec2, vec2 }
import ./controls
import ./framing
import ./grid
import ./inbox
import ./moves { Move }
import ./time_controls
import ./tools { Stroke }

// Where the pointer is in the world, unless it's off the canvas.
pub var at: Vec2? = none

type Presser = pointer(id: Int) | keyboard

// Only the first to press is followed, or a second finger would draw a line across to it.
var pressed_by: Presser? = none

fn in_world(event: PointerEvent) -> Vec2 {
  size = vec2(F32(max(event.width, 1)), F32(max(event.height, 1)))
  camera = framing.camera()
  camera.top_left + vec2(F32(event.x), F32(event.y)) / size * camera.size
}

pub fn press(event: PointerEvent) {
  if event.button != 0 or @pressed_by is not none { return }
  (@pressed_by, @at) = (:pointer(event.id), in_world(event))
  move(event)
}

pub fn move(event: PointerEvent) {
  if @pressed_by is some(presser) and presser != :pointer(event.id) { return }
  move_to(in_world(event))
}

fn move_to(to: Vec2) {
  if @pressed_by is not none and not (time_controls.is_paused and controls.tool.needs_time()) {
    inbox.add(Move.of(Stroke { tool: controls.tool, from: @at else to, to }))
  }

  @at = to
}

pub fn lift(event: PointerEvent) {
  if @pressed_by == Presser.pointer(event.id) { @pressed_by = none }
}

pub fn leave() {
  if @pressed_by is none { @at = none }
}

table way_of(name: Str) -> Vec2? {
  "ArrowLeft"  => vec2(-1, 0)
  "ArrowRight" => vec2(1, 0)
  "ArrowUp"    => vec2(0, 1)
  "ArrowDown"  => vec2(0, -1)
  else         => none
}

pub fn press_key(event: KeyEvent) {
  if event.ctrl or event.alt or event.meta or @pressed_by is some(:pointer(_)) { return }
  from = @at else vec2(grid.width / 2, grid.height / 2)
  if way_of(event.key) is some(way) {
    to = from + way * (if event.shift { 10 } else { 2 })
    move_to(vec2(to.x.clamp(0, grid.width), to.y.clamp(0, grid.height)))
    event.prevent_default()
  } else if event.key == " " {
    @pressed_by = :keyboard
    move_to(from)
    event.prevent_default()
  }
}

pub fn lift_space() {
  if @pressed_by == Presser.keyboard { @pressed_by = none }
}

// A pointer that's held still goes on making strokes where it is: one for each frame, or with wind
// or rain, one for each step of the world.
pub fn repeat_stroke() {
  if held_stroke() is some(stroke) and not stroke.tool.needs_time() and not inbox.has_strokes() {
    inbox.add(Move.of(stroke))
  }
}

pub fn held_stroke() -> Stroke? {
  if @pressed_by is none { return none }
  @at.map(held => Stroke { tool: controls.tool, from: held, to: held })
}
