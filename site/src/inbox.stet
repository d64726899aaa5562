// What the viewer has done since the last frame, in the order that they did it.
import ./timeline { Move }
import ./tools { Stroke }

var moves = List<Move>()

// A run of strokes with one tool is one move, so that a drawing is only changed once for them all.
pub fn add_stroke(stroke: Stroke) {
  if edit @moves.last() is some(:strokes(run)) and run[0].tool == stroke.tool {
    run.push(stroke)
  } else {
    @moves.push(:strokes([stroke]))
  }
}

pub fn switch_breeze() { @moves.push(:switch_breeze) }

pub fn sweep() { @moves.push(:sweep) }

// Of several moments in a row, only the last is gone to.
pub fn go_to(notch: Int) {
  if @moves.last() is some(:go_to(_)) { _ = @moves.pop() }
  @moves.push(:go_to(notch))
}

pub fn has_strokes() -> Bool { @moves.any(move => move is :strokes(_)) }

pub fn drop_strokes() { @moves.retain(move => move is not :strokes(_)) }

pub fn take_moves() -> List<Move> { replace(edit @moves, []) }
