import ./sketch { cell, sandstone }

fn pebble(x: Int) -> Block { sandstone([cell(x, 0)]) }

test "an eleventh drawing pushes out the one changed longest ago, and no number comes back" {
  var shelf = Shelf()
  for x in 1..=10 { expect shelf.keep(none, pebble(x)) == x }
  expect shelf.keep(1, pebble(50)) == 1 and shelf.keep(none, pebble(11)) == 11
  expect shelf.numbers() == [11, 1, 10, 9, 8, 7, 6, 5, 4, 3]
  expect shelf.block_of(1) == pebble(50) and shelf.block_of(2) is none

  expect shelf.keep(11, Block {}) is none
  expect shelf.numbers() == [1, 10, 9, 8, 7, 6, 5, 4, 3]
  expect shelf.keep(none, pebble(12)) == 12
}

test "a new drawing with nothing in it takes no number, and pushes none out" {
  var shelf = Shelf()
  for x in 1..=10 { _ = shelf.keep(none, pebble(x)) }
  before = copy shelf
  expect shelf.keep(none, Block {}) is none and shelf == before
}
