// What the viewer can do, and the rules for taking several moves in one frame.
import ./shelf { Shelf }
import ./tools { Stroke }
import ./world { Request }

// `use` is wind, rain or the chisel, and `start` is Again or New block.
pub type Move =
  | use(Stroke)
  | draw(List<Stroke>)
  | start(Request)
  | switch_breeze
  | sweep
  | seek(List<Seek>)

// A way to move along the timeline.
pub type Seek = to(notch: Int) | back | forward | first | last

pub fn Move.of(stroke: Stroke) -> Move {
  claim (result is :draw(_)) == stroke.tool.draws

  if stroke.tool.draws { :draw([stroke]) } else { :use(stroke) }
}

pub fn Move.is_stroke(self) -> Bool { self is :use(_) | :draw(_) }

// A move, and whether it was made in a pause.
pub data Entry { move: Move, is_paused: Bool }

// Takes the `next` entry into this one, and returns true, if the two are a run.
pub fn Entry.join(edit self, next: Entry) -> Bool {
  // A run of strokes that draw with one tool is one move, so that a drawing is only changed once.
  if @is_paused == next.is_paused
      and edit @move is :draw(run)
      and next.move is :draw(more)
      and run[0].tool == more[0].tool {
    run.extend(more)
    return true
  }

  // So is a run of moves along the timeline, so that only the last moment is gone to.
  if edit @move is :seek(run) and next.move is :seek(more) {
    run.extend(more)
    return true
  }

  false
}

// The block that the viewer means a move for. Each frame begins with the open one. But the list
// that they pick from is a frame old, so they may pick a drawing that has left it since then.
pub type Target = open_block | missing_drawing

pub fn Target.after(self, move: Move, shelf: Shelf) -> Target {
  match move {
    :start(:bring_back(number)) if not shelf.numbers().has(number) => :missing_drawing
    :start(:bring_back(_) | :show(_)) => :open_block
    else => self
  }
}

// What's meant for a missing drawing mustn't land on the block that's still open. The Breeze switch
// isn't meant for any one block.
pub fn Target.allows(self, move: Move) -> Bool { self == :open_block or move is :switch_breeze }
