// How the rock's weight finds its way to the ground.
//
// Rock sags a little under its weight, and more where it's far from any support. Each cell passes
// all that it carries to the neighbors that sag less, and gives the most to the stiffest. So load
// steers around cracks and hollows, and crowds into whatever is left beside them.
import shading { Vec2, vec2 }
import ./grid { Cell, Layer, cell_count, neighbors, width }
import ./patch { Patch }
import ./rock { Rock }
import ./sag { Joints }
import ./stone { Pull, Squeeze, crushing_squeeze, most_squeeze, snapping_pull }

// `sag` is only an estimate, which each update improves. It decides how a cell shares out its load,
// and never how much there is, so all of the weight reaches the ground even while it's out of date.
// The loads have settled once it's too close for more work to change them.
pub type Load {
  sag: Layer<F64> = grid.layer(0.0),
  received: Layer<F64> = grid.layer(0.0),
  passed_down: Layer<F64> = grid.layer(0.0),
  passed_right: Layer<F64> = grid.layer(0.0),
  pub readonly squeezes: Layer<Squeeze> = grid.layer<Squeeze>(0),
  pub readonly pulls: Layer<Pull> = grid.layer<Pull>(0),
  pub readonly is_settled: Bool = false,
}

// Whether these loads were worked out for exactly this rock. Nothing but the estimate of the sag is
// left over from an earlier one.
pub spec fn Load.is_of(self, rock: Rock) -> Bool {
  identical(self, Load.from_sag(@sag, rock, joints_of(rock)))
}

// It's quicker to start from the load in a similar rock, if there is one.
pub fn Load.new(rock: Rock, similar: Load? = none) -> Load {
  claim result.is_of(rock)

  var load = similar else Load {}
  load.update(rock)
  load
}

// The estimate is usually good enough once this share of the weight is out of balance.
const tolerance = 0.03

// But all that's out of balance can fall on one thin cell. So rock doesn't break under its load
// until that's been cut down to the weight of a grain.
const settled_imbalance = 1.0

pub fn Load.update(edit self, rock: Rock) {
  claim @is_of(rock)

  joints = joints_of(rock)
  weights = weights_of(rock)
  sag.improve(edit @sag, weights, joints, weights.sum() * tolerance)
  self = Load.from_sag(@sag, rock, joints)

  // In a maze of cuts, this can take several updates.
  if not @is_settled and @is_too_much() {
    sag.improve(edit @sag, weights, joints, settled_imbalance)
    self = Load.from_sag(@sag, rock, joints)
  }
}

// Whether any cell would be crushed or snap, if the estimate is right.
pub fn Load.is_too_much(self) -> Bool {
  @squeezes.any(squeeze => squeeze >= crushing_squeeze) or @pulls.any(pull => pull >= snapping_pull)
}

fn Load.from_sag(take estimate: Layer<F64>, rock: Rock, joints: Joints) -> Load {
  claim identical(result.sag, estimate)

  is_settled = sag.imbalance(estimate, weights_of(rock), joints) <= settled_imbalance
  var load = Load { sag: estimate, is_settled }
  load.pass_weight_on(rock, joints)
  load
}

// The weight that a cell passes on, and which way it goes.
pub fn Load.flow(self, cell: Cell) -> Vec2 {
  vec2(F32(@passed_right[cell]), F32(-@passed_down[cell]))
}

// Weight that passes sideways mostly shears the grains, and doesn't press them together. That's why
// a flat roof flakes away until it's an arch.
const sideways_share = 0.45

// `aside` is all the weight that goes left or right. Whatever hangs from above doesn't squeeze.
fn squeeze_of(down: F64, aside: F64, grains: stone.Depth) -> Squeeze {
  across = aside * sideways_share
  ((down * down + across * across).sqrt() / F64(grains)).to_int_clamped(0, most_squeeze)
}

// Sharing out the weight can leave a whole number a hair short, which mustn't be rounded down.
fn pull_of(up: F64, grains: stone.Depth) -> Pull {
  (up / F64(grains) + 1e-6).to_int_clamped(0, most_squeeze)
}

fn weights_of(rock: Rock) -> List<F64> { List.filled_by(cell_count, cell => rock.weight(cell)) }

fn joints_of(rock: Rock) -> Joints {
  var stiffness = grid.layer(F64(stone.full_depth))
  for cell in width..cell_count {
    stiffness[cell] = F64(rock.standing[cell]) * rock.stones[cell].stiffness
  }

  var joints = Joints.new(width, grid.height)
  for cell in 0..cell_count - width {
    if stiffness[cell] == 0 { continue }
    joints.right[cell] = in_series(stiffness[cell], stiffness[cell + 1])
    joints.above[cell] = in_series(stiffness[cell], stiffness[cell + width])
  }

  joints
}

fn in_series(a: F64, b: F64) -> F64 { 2 * a * b / (a + b) }

// These are in the same order as the cell's neighbors.
inline fn joints_around(joints: Joints, cell: Cell) -> [F64; 4] {
  [joints.above[cell - width], joints.right[cell - 1], joints.right[cell], joints.above[cell]]
}

// Lists the standing cells from the least sag to the most, except that none comes before it has a
// neighbor in the list or is on the ground.
fn Load.order_of_support(self, rock: Rock) -> List<Cell> {
  var order = List<Cell>()
  var is_found = grid.layer(false)
  var waiting = Heap.of(List<Cell>(), (a, b) => a < b)
  for cell in width..2 * width {
    if rock.standing[cell] == 0 { continue }
    is_found[cell] = true
    waiting.push(cell, (a, b) => @sag[a] < @sag[b])
  }

  while waiting.pop((a, b) => @sag[a] < @sag[b]) is some(cell) {
    order.push(cell)
    for next in neighbors(cell) {
      if is_found[next] or rock.standing[next] == 0 { continue }
      is_found[next] = true
      waiting.push(next, (a, b) => @sag[a] < @sag[b])
    }
  }

  order
}

// Every supporter takes at least a little, so a cell always has somewhere to put its load.
const least_slope = 1e-6

// Works down from the cells that support nothing, so each has all of its load before its turn.
fn Load.pass_weight_on(edit self, rock: Rock, joints: Joints) {
  @received.fill(0)
  var has_passed = grid.layer(false)
  for cell in reverse @order_of_support(rock) {
    var shares = joints_around(joints, cell)
    for side, next in neighbors(cell) {
      shares[side] *= if has_passed[next] { 0 } else { max(@sag[cell] - @sag[next], least_slope) }
    }

    per_share =
      (@received[cell] + rock.weight(cell)) / (shares[0] + shares[1] + shares[2] + shares[3])
    for side, next in neighbors(cell) { @received[next] += shares[side] * per_share }
    @passed_down[cell] = (shares[0] - shares[3]) * per_share
    @passed_right[cell] = (shares[2] - shares[1]) * per_share
    @squeezes[cell] =
      squeeze_of(shares[0] * per_share, (shares[1] + shares[2]) * per_share, rock.standing[cell])
    @pulls[cell] = pull_of(shares[3] * per_share, rock.standing[cell])
    has_passed[cell] = true
  }
}

// All the rest follows from the sag and the rock. But once the rock has changed, the loads have to
// be kept `whole`, which takes far more room.
pub type PackedLoad {
  pub readonly source: ProofOnly<Load>,
  pub readonly whole: Load?,
  sag: Patch<F64>,
}
  claim identical(@sag.source, @source.sag)
  claim if @whole is some(load) { identical(load, @source) }

pub fn Load.packed(self, is_stale: Bool, earlier: read PackedLoad?) -> PackedLoad {
  claim identical(result.source, self) and (result.whole is not none) == is_stale

  PackedLoad {
    source: proof_only(self),
    whole: if is_stale { self } else { none },
    sag: Patch(@sag, earlier?.sag, (a, b) => a.bits() == b.bits()),
  }
}

pub fn PackedLoad.unpacked(self, rock: Rock) -> Load {
  proved require @whole is not none or @source.is_of(rock)
  claim identical(result, @source)

  @whole else Load.from_sag(@sag.unpacked(), rock, joints_of(rock))
}
