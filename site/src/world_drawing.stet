// Drawing on the block, and keeping what has been drawn on the shelf.
part of world

// Drawing on weathered rock starts a new block from what's still standing.
fn World.block_to_draw_on(self) -> Block {
  if @is_fresh {
    @block
  } else {
    Block { grains: @land.rock.standing, stones: @land.rock.stones }
  }
}

// The drawing that a stroke would change. If there's none, it begins a new one.
pub fn World.fresh_drawing(self) -> Int? {
  if @is_fresh { @drawing } else { none }
}

pub fn World.draw(edit self, strokes: [Stroke]) {
  spec was = old @land.rock

  claim identical(self, old self) or strokes.any(stroke => stroke.tool.draws)

  // Only a stroke that changes the rock costs the viewer the block that they had.
  claim identical(self, old self)
    or (@was_just_drawn() and not @block.has_same_rock(old @block_to_draw_on()))

  claim identical(self, old self) or @blocks_started > old @blocks_started

  // It changes a fresh drawing, or else begins one with the next number.
  claim identical(self, old self)
    or @block.is_empty()
    or @drawing == (old @fresh_drawing() else old @shelf.last_number + 1)

  claim @shelf.only_differs_in(old @fresh_drawing(), old @shelf)

  // Away from the strokes, no standing grain is lost and no weathered one comes back.
  claim identical(self, old self) or every cell in 0..cell_count {
    strokes.any(stroke => stroke.cells().has(cell))
      or (@block.stones[cell] == was.stones[cell]
        and @block.grains[cell]
          == was.standing[cell] + (if old @is_fresh { was.fallen[cell] } else { 0 }))
  }

  var drawn = @block_to_draw_on()
  for stroke in strokes { stroke.draw_on(edit drawn) }
  if drawn.has_same_rock(@block_to_draw_on()) { return }
  changed = @fresh_drawing()
  (@successor, @drawing) = (none, none)
  number = @shelf.keep(changed, drawn)
  @start(drawn, drawing: number)
}

// Whatever the viewer draws is on the shelf, unless there's nothing left of it.
spec fn World.was_just_drawn(self) -> Bool {
  @has_just_started() and @successor is none and (@drawing is none) == @block.is_empty()
}

// Takes the shelf as the browser has it. If another tab has changed the drawing that's here, a
// stroke on this copy begins a new one, so that neither tab's strokes are lost.
pub fn World.restock(edit self, take shelf: Shelf) {
  claim @shelf == shelf and @block == old @block and identical(@land, old @land)

  if @drawing is some(number) and shelf.block_of(number) != @block { @drawing = none }
  @shelf = shelf
}
