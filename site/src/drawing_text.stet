// How a drawing is written down for the browser to keep.
import crc
import json { Json }
import ./block { Block }
import ./grid { cell_count }
import ./shelf { Drawing }
import ./stone { Depth, Stone, full_depth }

// Each cell is one byte, which has its grains and its kind of stone.
data Written { changed: Int, cells: List<u8>, checksum: u32 }
Written is Json { is_saved = true }

// Drawings that have been kept depend on these, so they mustn't change.
table first_code_of(kind: Stone) -> u8 {
  :sandstone => 0
  :caprock   => 32
  :seam      => 64
  :crack     => 96
}

table stone_of(code: u8) -> Stone {
  0..=31  => :sandstone
  32..=63 => :caprock
  64..=95 => :seam
  else    => :crack
}

fn grains_of(code: u8) -> Int { code - first_code_of(stone_of(code)) }

fn checksum_of(number: Int, changed: Int, cells: [u8]) -> u32 {
  crc.crc32(crc.crc32(0, "{number} {changed}"), cells)
}

pub fn write(drawing: Drawing) -> Text {
  // It comes back cell for cell.
  claim read(drawing.number, result) == drawing

  Drawing { number, changed, block } = drawing
  cells =
    List.filled_by(cell_count, cell => first_code_of(block.stones[cell]) + u8(block.grains[cell]))
  json.encode(Written { changed, cells, checksum: checksum_of(number, changed, cells) })
}

// It's none if the text is damaged.
pub fn read(number: Int, text: Str) -> Drawing? {
  Written { changed, cells, checksum } = try json.try_decode<Written>(text)
  if checksum != checksum_of(number, changed, cells) { return none }
  if cells.size != cell_count or cells.any(code => grains_of(code) > full_depth) { return none }
  block = Block { grains: cells.map(code => Depth(grains_of(code))), stones: cells.map(stone_of) }
  Drawing { number, changed, block }
}
