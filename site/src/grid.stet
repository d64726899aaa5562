// The grid that the rock stands in. Cells are numbered in rows from the bottom left, and a cell is
// one unit of the world across, with y running up from the ground.
import shading { Vec2, vec2 }

pub const width = 256
pub const height = 128
pub const cell_count = width * height

pub type Cell = Int where 0 <= it < cell_count

// One value for each cell.
pub type Layer<T> = List<T> where it.size == cell_count

pub fn layer<T: Copy + Owned>(value: T) -> Layer<T> { List.filled(cell_count, value) }

pub fn column(cell: Cell) -> Int { cell % width }

pub fn row(cell: Cell) -> Int { cell / width }

// Row 0 is the ground itself, so rock starts in row 1.
pub fn is_on_ground(cell: Int) -> Bool { width <= cell < 2 * width }

// Rock keeps off the grid's border. So a cell of rock always has four neighbors, and the end of one
// row never touches the start of the next.
pub fn is_inside(cell: Int) -> Bool {
  width <= cell < cell_count - width and 0 < cell % width < width - 1
}

// The cells below, left of, right of and above this one.
pub inline fn neighbors(cell: Int) -> [Int; 4] { [cell - width, cell - 1, cell + 1, cell + width] }

pub fn center(cell: Cell) -> Vec2 { vec2(F32(column(cell)) + 0.5, F32(row(cell)) - 0.5) }

// The cell that covers a point, if rock could stand there.
pub fn cell_at(point: Vec2) -> Cell? {
  if not (1 <= point.x < width - 1 and 0 <= point.y < height - 2) { return none }
  (point.y.to_int_clamped(0, height - 3) + 1) * width + point.x.to_int_clamped(1, width - 2)
}

// The cells that rock could stand in, and whose centers are within `radius` of a point.
pub fn cells_near(point: Vec2, radius: F32) -> List<Cell> {
  var cells = List<Cell>()
  reach = radius.to_int_clamped(0, width) + 1

  // Steps from the point itself could be rounded up, and skip a row or a column.
  corner = vec2(point.x.floor(), point.y.floor())
  for up in -reach..=reach {
    for across in -reach..=reach {
      cell = cell_at(corner + vec2(F32(across), F32(up))) else continue
      if (center(cell) - point).length() <= radius { cells.push(cell) }
    }
  }

  cells
}
