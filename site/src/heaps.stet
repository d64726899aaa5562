// The sand that's lying on the ground, counted in columns that are one cell wide.

// The heaps can spread well past both ends of the rock's grid.
pub const left: F32 = -48
pub const column_count = 352
pub type Column = Int where 0 <= it < column_count

// Sand spreads out in front of the rock too, so it takes many grains to raise a heap by one cell.
pub const grains_per_cell = 60

// Sand slides once a column has this many more grains than the next, a slope of about 30 degrees.
const steepest_step = 34

pub type Heaps { pub readonly columns: List<Int> = List.filled(column_count, 0) }
  where columns.size == column_count
  claim every grains in @columns { grains >= 0 }

pub fn Heaps.new() -> Heaps {
  claim result.columns.sum() == 0

  Heaps {}
}

pub fn Heaps.total(self) -> Int { @columns.sum() }

pub fn column_at(x: F32) -> Column? { Column.of(try (x - left).floor().to_int()) }

pub fn middle_of(column: Column) -> F32 { left + F32(column) + 0.5 }

pub fn Heaps.height_at(self, x: F32) -> F32 {
  F32(@columns[column_at(x) else return 0]) / grains_per_cell
}

pub fn Heaps.add(edit self, column: Column) {
  claim @columns.sum() == old @columns.sum() + 1

  @columns[column] += 1
}

// Returns false if there's no grain there to take.
pub fn Heaps.take_from(edit self, column: Column) -> Bool {
  claim @columns.sum() == old @columns.sum() - Int(result)

  if @columns[column] == 0 { return false }
  @columns[column] -= 1
  true
}

// Lets sand run down each slope that's too steep. Gentler ones only creep, which rounds them off.
pub fn Heaps.slide(edit self, may_creep: Bool) {
  claim @columns.sum() == old @columns.sum()

  for column in 1..column_count {
    step = @columns[column - 1] - @columns[column]
    sliding = max(step.abs() - steepest_step + 1, 0) / 2
    moved = max(sliding, if may_creep { step.abs() / 4 } else { 0 }) * step.sign()
    @columns[column - 1] -= moved
    @columns[column] += moved
  }
}
