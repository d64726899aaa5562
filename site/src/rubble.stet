// All the fallen rock. It's gathered into boulders, which break up and then crumble.
import shading { Vec2, direction, noise, random, vec2 }
import ./boulder { Boulder, Motion, Pose }
import ./grid { Cell, Layer }
import ./heaps { Heaps }
import ./stone { Grains }

// `owners` has the id of the boulder that each cell of the block went into, or else 0.
pub type Rubble {
  pub readonly boulders: List<Boulder> = [],
  pub readonly owners: Layer<Int> = grid.layer(0),
  last_id: Int = 0,
  rounds: Int = 0,
}

pub fn Rubble.new() -> Rubble { Rubble {} }

// A cell of fallen rock that has turned to sand, and where that happened.
pub data Crumb { cell: Cell, at: Vec2, velocity: Vec2 }

// Makes boulders of the rock that has newly fallen.
pub fn Rubble.gather(edit self, fallen: Grains) {
  var cells = List<Cell>()
  for cell, grains in fallen {
    if grains > 0 and @owners[cell] == 0 { cells.push(cell) }
  }

  @add_pieces(cells, Motion { pose: Pose { home: Vec2.zero(), at: Vec2.zero() } })
}

// Makes a boulder of each connected group of these cells.
fn Rubble.add_pieces(edit self, cells: [Cell], motion: Motion) {
  var left = Set.of(cells)
  for first in cells {
    if not left.swap_remove(first) { continue }
    var piece: List<Cell> = [first], done = 0
    while done < piece.size {
      for next in grid.neighbors(piece[done]) {
        if left.swap_remove(next) { piece.push(next) }
      }

      done += 1
    }

    @last_id += 1
    for cell in piece { @owners[cell] = @last_id }
    @boulders.push(Boulder(@last_id, piece, motion))
  }
}

pub fn Rubble.step(edit self, seconds: F32, rock: Grains, sand: Heaps) {
  for edit piece in @boulders { piece.step(seconds, rock, sand) }
}

// Splits the boulders that have taken enough blows, and wears down those that have landed. Returns
// the cells that turn to sand.
pub fn Rubble.break_up(edit self) -> List<Crumb> {
  @rounds += 1
  var crumbs = List<Crumb>()
  for piece in take replace(edit @boulders, []) {
    if piece.is_breaking() {
      crumbs += @split(piece)
    } else if piece.has_landed and (@rounds + piece.id) % 3 == 0 {
      crumbs.push(crumb_of(piece, piece.cells[piece.cells.size - 1]))
      if piece.worn() is some(smaller) { @boulders.push(smaller) }
    } else {
      @boulders.push(piece)
    }
  }

  crumbs
}

// A ragged crack runs across the piece's length, and the cells on it are ground to sand. It starts
// from one of them, so the piece always gets smaller.
fn Rubble.split(edit self, piece: Boulder) -> List<Crumb> {
  start = grid.center(piece.cells[piece.cells.size / 8])
  length = grid.center(piece.cells[piece.cells.size - 1]) - piece.motion.pose.home
  across = length.normalize_or_zero().rotate(direction(random(piece.id) - 0.5))
  var kept = List<Cell>(), crumbs = List<Crumb>()
  for cell in piece.cells {
    at = grid.center(cell)
    ragged = (noise(at * 0.15) - noise(start * 0.15)) * 4
    if ((at - start).dot(across) + ragged).abs() < 0.75 {
      crumbs.push(crumb_of(piece, cell))
    } else {
      kept.push(cell)
    }
  }

  @add_pieces(kept, piece.motion)
  crumbs
}

fn crumb_of(piece: Boulder, cell: Cell) -> Crumb {
  motion = piece.motion.of_point(grid.center(cell))
  burst = if piece.is_breaking() { spray(cell) } else { Vec2.zero() }
  Crumb { cell, at: motion.pose.at, velocity: motion.velocity * 0.6 + burst }
}

// The velocity at which sand spurts from a cell that's broken by force.
pub fn spray(cell: Cell) -> Vec2 { vec2(random(cell) * 36 - 18, random(-cell) * 22) }
