import codec
import ./designs { Design }
import ./sketch { cell }

fn arch() -> Drawing {
  Drawing { number: 7, changed: 12, block: Design.arch.block(0) }
}

test "a drawing reads back with every kind of stone at every depth, even where there's none" {
  var block = Block {}
  for y, kind in Stone.all {
    for depth in 0..=full_depth { block.lay([cell(1 + depth, 100 + y)], kind, depth) }
  }

  drawing = Drawing { number: 3, changed: 40, block }
  expect read(3, write(drawing)) == drawing
}

// This is written out by hand, since what's in people's browsers has to go on opening.
test "a drawing that was kept by the first release still opens" {
  var cells = List.filled(256 * 128, u8(0)), block = Block {}
  for x, (kind, depth, code) in [
    (Stone.sandstone, 16, u8(16)),
    (:caprock, 1, 33),
    (:seam, 5, 69),
    (:crack, 16, 112),
  ] {
    cells[256 + 9 + x] = code
    block.lay([cell(9 + x, 0)], kind, depth)
  }

  checksum = crc.crc32(0, concat(["2 5", cells]))
  text = json.fill(`{"changed":5,"cells":?,"checksum":?}`, codec.base64(cells), checksum)
  expect read(2, text) == Drawing { number: 2, changed: 5, block }
}

type Printable = u8 where 32 <= it < 127

test "a text that's cut short or has a wrong letter is never taken for another drawing" (
  place: u16,
  is_near_end: Bool,
  letter: Printable,
) {
  set_time_limit(2m)
  text = write(arch())
  at = if is_near_end { text.size - 1 - place % 40 } else { place % text.size }
  expect read(7, text[..at]) is none

  var damaged = text.into_bytes()
  damaged[at] = letter
  found = read(7, damaged.utf8_lossy())
  expect found is none or found == arch()
}

test "a drawing doesn't open under another's number" { expect read(8, write(arch())) is none }
