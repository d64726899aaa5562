// What the viewer has done since the last frame, in the order that they did it.
import ./moves { Entry, Move }
import ./time_controls

var entries = List<Entry>()

pub fn add(take move: Move) {
  entry = Entry { move, is_paused: time_controls.is_paused }
  if edit @entries.last() is some(last) and last.join(entry) { return }
  @entries.push(entry)
}

pub fn has_strokes() -> Bool { @entries.any(entry => entry.move.is_stroke()) }

pub fn drop_strokes() { @entries.retain(entry => not entry.move.is_stroke()) }

pub fn take_all() -> List<Entry> { replace(edit @entries, []) }
