import shading { vec2 }
import ./sketch { gateway }
import ./tools { Tool }

fn dab(tool: Tool) -> Move {
  Move.of(Stroke { tool, from: vec2(100, 5), to: vec2(100, 5) })
}

// Whether a move that's made while it's playing takes the next one in.
fn joins(move: Move, next: Move, is_paused: Bool) -> Bool {
  var entry = Entry { move, is_paused: false }
  entry.join(Entry { move: next, is_paused })
}

test joins {
  dab(:stone), dab(:stone), false       => true
  dab(:stone), dab(:stone), true        => false
  dab(:stone), dab(:erase), false       => false
  dab(:stone), :sweep, false            => false
  :seek([:back]), :seek([:last]), true  => true
  :switch_breeze, :switch_breeze, false => false
}

test "after picking a missing drawing, only Breeze counts until another block is picked" {
  var shelf = Shelf()
  _ = shelf.keep(none, gateway())
  target = Target.open_block.after(:start(:bring_back(2)), shelf)
  for move in [dab(:stone), dab(:chisel), :sweep, :seek([:back]), :start(:start_again)] {
    expect Target.open_block.allows(move) and not target.after(move, shelf).allows(move)
  }

  expect target.allows(:switch_breeze) and target.after(:switch_breeze, shelf) == :missing_drawing
  expect target.after(:start(each(Request.bring_back(1), :show(:arch))), shelf) == :open_block
}
