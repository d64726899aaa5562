// All the fallen rock. It's gathered into boulders, which break up and then crumble.
import shading { Vec2, direction, noise, random, vec2 }
import ./boulder { Boulder, Motion, Pose }
import ./grid { Cell, Layer, cell_count }
import ./heaps { Heaps }
import ./patch { Patch }
import ./stone { Grains }

part rubble_proofs

// `owners` has the id of the boulder that each cell of the block went into, or else 0.
pub type Rubble {
  pub readonly boulders: List<Boulder> = [],
  pub readonly owners: Layer<Int> = grid.layer(0),
  last_id: Int = 0,
  rounds: Int = 0,
}
  claim @last_id >= 0

pub fn Rubble.new() -> Rubble {
  claim result.boulders.is_empty() and every cell in 0..cell_count { result.owners[cell] == 0 }

  Rubble {}
}

// How many times these boulders list a cell.
pub spec fn times_held(boulders: [Boulder], cell: Cell) -> Int {
  boulders.sum(piece => piece.cells.count_of(cell))
}

pub spec fn grains_in(boulders: [Boulder], fallen: Grains) -> Int {
  boulders.sum(piece => piece.cells.sum(cell => fallen[cell]))
}

pub spec fn times_crumbled(crumbs: [Crumb], cell: Cell) -> Int {
  crumbs.count(crumb => crumb.cell == cell)
}

// A cell of fallen rock that has turned to sand, and where that happened.
pub data Crumb { cell: Cell, at: Vec2, velocity: Vec2 }

// Makes boulders of the rock that has newly fallen.
pub fn Rubble.gather(edit self, fallen: Grains) {
  claim every cell in 0..cell_count {
    is_new = fallen[cell] > 0 and old @owners[cell] == 0
    times_held(@boulders, cell) == times_held(old @boulders, cell) + Int(is_new)
      and (if is_new { @owners[cell] > 0 } else { @owners[cell] == old @owners[cell] })
  }

  var cells = List<Cell>()
  for cell, grains in fallen {
    if grains > 0 and @owners[cell] == 0 { cells.push(cell) }
  }

  @add_pieces(cells, Motion { pose: Pose { home: Vec2.zero(), at: Vec2.zero() } })
}

// Makes a boulder of each connected group of these cells.
fn Rubble.add_pieces(edit self, cells: [Cell], motion: Motion) {
  claim every cell in 0..cell_count {
    times_held(@boulders, cell) == times_held(old @boulders, cell) + Int(cells.has(cell))
      and (if cells.has(cell) { @owners[cell] > 0 } else { @owners[cell] == old @owners[cell] })
  }

  var left = Set.of(cells)
  for at, first in cells {
    invariant @last_id >= 0
    invariant every earlier in cells[..at] { not left.has(earlier) }
    invariant every cell in 0..cell_count {
      is_placed = cells.has(cell) and not left.has(cell)
      (cells.has(cell) or not left.has(cell))
        and times_held(@boulders, cell) == times_held(old @boulders, cell) + Int(is_placed)
        and (if is_placed { @owners[cell] > 0 } else { @owners[cell] == old @owners[cell] })
    }

    if not left.has(first) { continue }
    @add_boulder(take_piece(first, edit left), motion)
  }
}

fn Rubble.add_boulder(edit self, cells: [Cell], motion: Motion) {
  proved require boulder.has_no_repeats(cells)
  claim every cell in 0..cell_count {
    times_held(@boulders, cell) == times_held(old @boulders, cell) + cells.count_of(cell)
      and @owners[cell] == (if cells.has(cell) { @last_id } else { old @owners[cell] })
  }

  claim @last_id == old @last_id + 1

  @last_id += 1
  for cell in cells { @owners[cell] = @last_id }
  @boulders.push(Boulder(@last_id, cells, motion))
}

// Takes this cell out of those that are left, along with all of them that it's joined to.
fn take_piece(first: Cell, edit left: Set<Cell>) -> List<Cell> {
  proved require left.has(first)
  claim not left.has(first)
  claim every cell in 0..cell_count {
    result.count_of(cell) + Int(left.has(cell)) == Int(old left.has(cell))
  }

  left.swap_remove(first)
  var piece: List<Cell> = [first], done = 0
  while done < piece.size {
    for next in grid.neighbors(piece[done]) {
      if left.swap_remove(next) { piece.push(next) }
    }

    done += 1
  }

  piece
}

// Every boulder that was in midair has fallen freely for this long.
pub spec fn Rubble.has_dropped_from(
  self,
  before: Rubble,
  seconds: F32,
  rock: Grains,
  sand: Heaps,
) -> Bool {
  @boulders.size == before.boulders.size and every at, piece in before.boulders {
    not piece.is_in_midair(rock, sand) or @boulders[at].has_dropped_from(piece, seconds)
  }
}

pub fn Rubble.step(edit self, seconds: F32, rock: Grains, sand: Heaps) {
  claim every cell in 0..cell_count {
    times_held(@boulders, cell) == times_held(old @boulders, cell)
  }

  claim @owners == old @owners
  claim @has_dropped_from(old self, seconds, rock, sand)

  for edit piece in @boulders { piece.step(seconds, rock, sand) }
}

// Splits the boulders that have taken enough blows, and wears down those that have landed. Returns
// the cells that turn to sand.
pub fn Rubble.break_up(edit self) -> List<Crumb> {
  claim every cell in 0..cell_count {
    times_held(@boulders, cell) + times_crumbled(result, cell) == times_held(old @boulders, cell)
      and (@owners[cell] == old @owners[cell]
        or (@owners[cell] > 0 and times_held(old @boulders, cell) > 0))
  }

  @rounds += 1
  var crumbs = List<Crumb>()
  for done, piece in take replace(edit @boulders, []) {
    invariant every cell in 0..cell_count {
      had = times_held((old @boulders)[..done], cell)
      times_held(@boulders, cell) + times_crumbled(crumbs, cell) == had
        and (@owners[cell] == old @owners[cell] or (@owners[cell] > 0 and had > 0))
    }

    if piece.is_breaking() {
      crumbs += @split(piece)
    } else if piece.has_landed and (@rounds + piece.id) % 3 == 0 {
      crumbs.push(crumb_of(piece, piece.cells[piece.cells.size - 1]))
      if piece.worn() is some(smaller) { @boulders.push(smaller) }
    } else {
      @boulders.push(piece)
    }
  }

  crumbs
}

// A ragged crack runs across the piece's length, and the cells on it are ground to sand. It starts
// from one of them, so the piece always gets smaller.
fn Rubble.split(edit self, piece: Boulder) -> List<Crumb> {
  claim every cell in 0..cell_count {
    times_held(@boulders, cell) + times_crumbled(result, cell)
        == times_held(old @boulders, cell) + piece.cells.count_of(cell)
      and (@owners[cell] == old @owners[cell] or (@owners[cell] > 0 and piece.cells.has(cell)))
  }

  start = grid.center(piece.cells[piece.cells.size / 8])
  length = grid.center(piece.cells[piece.cells.size - 1]) - piece.motion.pose.home
  across = length.normalize_or_zero().rotate(direction(random(piece.id) - 0.5))
  var kept = List<Cell>(), crumbs = List<Crumb>()
  for cell in piece.cells {
    at = grid.center(cell)
    ragged = (noise(at * 0.15) - noise(start * 0.15)) * 4
    if ((at - start).dot(across) + ragged).abs() < 0.75 {
      crumbs.push(crumb_of(piece, cell))
    } else {
      kept.push(cell)
    }
  }

  @add_pieces(kept, piece.motion)
  crumbs
}

fn crumb_of(piece: Boulder, cell: Cell) -> Crumb {
  motion = piece.motion.of_point(grid.center(cell))
  burst = if piece.is_breaking() { spray(cell) } else { Vec2.zero() }
  Crumb { cell, at: motion.pose.at, velocity: motion.velocity * 0.6 + burst }
}

// The velocity at which sand spurts from a cell that's broken by force.
pub fn spray(cell: Cell) -> Vec2 { vec2(random(cell) * 36 - 18, random(-cell) * 22) }

pub type PackedRubble {
  pub readonly source: ProofOnly<Rubble>,
  boulders: List<Boulder>,
  owners: Patch<Int>,
  last_id: Int,
  rounds: Int,
}
  claim identical(@boulders, @source.boulders) and @owners.source == @source.owners
  claim @last_id == @source.last_id and @rounds == @source.rounds

pub fn Rubble.packed(self, earlier: read PackedRubble?) -> PackedRubble {
  claim identical(result.source, self)

  PackedRubble {
    source: proof_only(self),
    boulders: @boulders,
    owners: Patch(@owners, earlier?.owners, (a, b) => a == b),
    last_id: @last_id,
    rounds: @rounds,
  }
}

pub fn PackedRubble.unpacked(self) -> Rubble {
  claim identical(result, @source)

  Rubble { boulders: @boulders, owners: @owners.unpacked(), last_id: @last_id, rounds: @rounds }
}
