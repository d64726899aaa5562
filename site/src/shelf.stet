// The blocks that the viewer has drawn.
import ./block { Block }

pub const most_drawings = 10

// `changed` is greater for a drawing that was changed later. It's a count, since a clock can be set
// back.
pub data Drawing { key number: Int, changed: Int, block: Block }

// The last changed comes first. `last_number` is the highest that any drawing has ever had.
// `erased` has the numbers of those that left by being erased, and not by being pushed out.
pub type Shelf {
  pub readonly drawings: List<Drawing> = [],
  pub readonly last_number: Int = 0,
  pub readonly erased: List<Int> = [],
}
  claim @drawings.size <= 10
  claim every drawing in @drawings { not drawing.block.is_empty() }
  // No number is used twice.
  claim every drawing in @drawings { drawing.number <= @last_number }
  claim every later in 0..@drawings.size {
    every earlier in 0..later { @drawings[earlier].number != @drawings[later].number }
  }
  claim every method { @last_number >= old @last_number }

pub fn Shelf.new() -> Shelf { Shelf {} }

// The ten of these that were changed last.
pub fn Shelf.of(drawings: [Drawing], last_number: Int) -> Shelf {
  claim result.last_number >= last_number
  claim every drawing in result.drawings { drawings.has(drawing) }

  var shelf = Shelf { last_number }
  for drawing in drawings.sorted_by(drawing => drawing.changed) {
    if not drawing.block.is_empty() { shelf.put_first(drawing) }
  }

  shelf
}

pub fn Shelf.numbers(self) -> List<Int> { @drawings.map(drawing => drawing.number) }

pub spec fn Shelf.holds(self, number: Int, block: Block) -> Bool {
  any drawing in @drawings { drawing.number == number and drawing.block == block }
}

pub spec fn Shelf.has(self, number: Int) -> Bool {
  any drawing in @drawings { drawing.number == number }
}

// Every other drawing is just as it was, except that a new one may have pushed out the tenth.
pub spec fn Shelf.only_differs_in(self, changed: Int?, before: Shelf) -> Bool {
  (every drawing in @drawings {
    before.drawings.has(drawing) or drawing.number == changed or drawing.number > before.last_number
  })
    and (every place, drawing in before.drawings {
      @drawings.has(drawing)
        or drawing.number == changed
        or (place == 9 and @has(before.last_number + 1))
    })
}

pub fn Shelf.block_of(self, number: Int) -> Block? {
  claim if result is some(block) { @holds(number, block) } else { not @has(number) }

  @drawings.first_where(drawing => drawing.number == number)?.block
}

// Keeps a block in place of the drawing that has this number, or else as a new one. Returns its
// number, which is none if it has been erased to nothing.
pub fn Shelf.keep(edit self, number: Int?, block: Block) -> Int? {
  proved require if number is some(kept) { @has(kept) }
  spec others = (old @drawings).filter(drawing => drawing.number != number)

  claim if block.is_empty() {
    result is none and @drawings == others
  } else {
    result == (number else old @last_number + 1)
      and @drawings.size > 0
      and @drawings[0].number == result
      and @drawings[0].block == block
      and @drawings[1..] == others[..min(others.size, 9)]
  }

  claim @only_differs_in(number, old self)
  claim every other: Int {
    @erased.has(other) == ((old @erased).has(other) or (block.is_empty() and number == other))
  }

  changed = (@drawings.first()?.changed else 0) + 1
  if block.is_empty() {
    @drawings.retain(drawing => drawing.number != number)
    if number is some(gone) { @erased.push(gone) }
    return none
  }

  kept = number else @last_number + 1
  @put_first(Drawing { number: kept, changed, block })
  kept
}

fn Shelf.put_first(edit self, take first: Drawing) {
  proved require not first.block.is_empty()

  @last_number = max(@last_number, first.number)
  @drawings.retain(drawing => drawing.number != first.number)
  @drawings.insert(0, first)
  @drawings.truncate(most_drawings)
}
