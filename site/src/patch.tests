test "each patch gives back its own layer, whatever came before it" (changes: List<(Cell, Int)>) {
  var layer = grid.layer(0), patches = List<(Patch<Int>, Layer<Int>)>()
  for (cell, value) in changes.first_items(6) {
    layer[cell] = value
    patches.push((Patch(layer, patches.last()?.0, (a, b) => a == b), layer))
  }

  for (patch, original) in patches { expect patch.unpacked() == original }
}

test "a patch lists only what has changed, and takes a new base once that has cost enough" {
  var layer = grid.layer(0)
  var patch = Patch(layer, none, (a, b) => a == b), sizes = List<Int>()
  layer[..cell_count / 2].fill(1)
  for round in 2..12 {
    layer[0] = round
    patch = Patch(layer, patch, (a, b) => a == b)
    expect patch.unpacked() == layer
    sizes.push(patch.cells.size)
  }

  expect sizes == List.filled(8, cell_count / 2) + [0, 1]
}
