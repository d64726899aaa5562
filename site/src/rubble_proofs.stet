// Why counting fallen rock by the cell that it came from is the same as counting it by boulder.
part of rubble

pub proof fn boulders_hold_all_grains(boulders: [Boulder], fallen: Grains) {
  require every cell in 0..cell_count { times_held(boulders, cell) == Int(fallen[cell] > 0) }
  claim grains_in(boulders, fallen) == fallen.sum()

  cells = boulders.flat_map(piece => piece.cells)
  joined_cells_add_up(boulders, fallen)
  listed_cells_have_all_grains(cells, fallen)
}

proof fn joined_cells_add_up(boulders: [Boulder], fallen: Grains) {
  spec cells = boulders.flat_map(piece => piece.cells)

  claim cells.sum(cell => fallen[cell]) == grains_in(boulders, fallen)
  claim every cell in 0..cell_count { cells.count_of(cell) == times_held(boulders, cell) }

  if boulders.size > 0 { joined_cells_add_up(boulders[..boulders.size - 1], fallen) }
}

// Empties the listed cells one at a time, until no grain is left.
proof fn listed_cells_have_all_grains(cells: [Cell], fallen: Grains) {
  require every cell in 0..cell_count { cells.count_of(cell) == Int(fallen[cell] > 0) }
  claim cells.sum(cell => fallen[cell]) == fallen.sum()

  if cells.last() is some(last) {
    rest = cells[..cells.size - 1]
    emptied = fallen.with_item_at(last, 0)
    listed_cells_have_all_grains(rest, emptied)
  }
}
