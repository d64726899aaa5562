// What the viewer has done since the last frame, in the order that they did it.
import ./time_controls
import ./timeline { Move, Seek }
import ./tools { Stroke }

// A move, and whether it was made in a pause.
pub data Entry { move: Move, is_paused: Bool }

var entries = List<Entry>()

pub fn add(take move: Move) {
  @entries.push(Entry { move, is_paused: time_controls.is_paused })
}

// A run of strokes that draw with one tool is one move, so that a drawing is only changed once.
pub fn add_stroke(stroke: Stroke) {
  if edit @entries.last() is some(last)
      and last.is_paused == time_controls.is_paused
      and edit last.move is :draw(run)
      and run[0].tool == stroke.tool {
    run.push(stroke)
  } else {
    add(Move.of(stroke))
  }
}

// So is a run of moves along the timeline, so that only the last moment is gone to.
pub fn add_seek(seek: Seek) {
  if edit @entries.last() is some(last) and edit last.move is :seek(run) {
    run.push(seek)
  } else {
    add(:seek([seek]))
  }
}

pub fn has_strokes() -> Bool { @entries.any(entry => entry.move is :use(_) | :draw(_)) }

pub fn drop_strokes() {
  @entries.retain(entry => entry.move is not :use(_) | :draw(_))
}

pub fn take_all() -> List<Entry> { replace(edit @entries, []) }
