// Gives three cells the same weather again and again, and returns them in the order that they first
// lose a grain.
fn order_of_loss(kinds: [Stone], loads: [Squeeze]) -> List<Cell> {
  var grains: Grains = grid.layer<stone.Depth>(0), wear: Wear = grid.layer(0)
  var stones = grid.layer(Stone.sandstone), squeezes = grid.layer<Squeeze>(0)
  for cell in 0..3 {
    (grains[cell], stones[cell], squeezes[cell]) = (1, kinds[cell], loads[cell])
  }

  var order = List<Cell>()
  for _ in 0..12 {
    order += loosen(edit grains, edit wear, stones, squeezes, grid.layer<Dose>(30_000))
  }

  order
}

test "the least loaded grain loosens first, and the most loaded last" {
  expect order_of_loss([Stone.sandstone; 3], [50, 0, 30]) == [1, 2, 0]
}

test "a soft seam goes before sandstone, and caprock outlasts both" {
  expect order_of_loss([:caprock, :sandstone, :seam], [10, 10, 10]) == [2, 1]
}
