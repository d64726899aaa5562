test "a tower of sand slumps into a heap that's no steeper than sand can lie" {
  var heaps = Heaps()
  for _ in 0..3000 { heaps.add(100) }
  for _ in 0..600 { heaps.slide(false) }
  expect heaps.total() == 3000
  expect 300 < heaps.columns[100] < 335 and heaps.columns[80] == 0
  for column in 1..column_count {
    expect (heaps.columns[column] - heaps.columns[column - 1]).abs() <= 34
  }
}

test "the ground is bare beyond the last column" {
  expect column_at(-48) == 0 and column_at(303.5) == 351
  expect column_at(-48.5) is none and column_at(304) is none
  expect Heaps().height_at(900) == 0
}
