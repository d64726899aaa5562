// A piece of fallen rock, which moves as a rigid body.
import math
import shading { Vec2, direction, random, vec2 }
import ./grid { Cell }
import ./heaps { Heaps }
import ./sand { gravity }
import ./stone { Grains }

// How a piece has moved: the point of the block that was at `home` is now at `at`.
pub data Pose { home: Vec2, at: Vec2, angle: F32 = 0 }

pub fn Pose.to_world(self, point: Vec2) -> Vec2 { @at + (point - @home).rotate(direction(@angle)) }

pub fn Pose.to_block(self, point: Vec2) -> Vec2 { @home + (point - @at).rotate(direction(-@angle)) }

pub data Motion { pose: Pose, velocity: Vec2 = Vec2.zero(), spin: F32 = 0 }

// The motion of one point of the piece, as if that were a piece by itself.
pub fn Motion.of_point(self, point: Vec2) -> Motion {
  at = @pose.to_world(point)
  velocity = @velocity + (at - @pose.at).perpendicular() * @spin
  Motion { pose: Pose { home: point, at, angle: @pose.angle }, velocity, spin: @spin }
}

// `cells` are where it stood in the block, from its middle outward. `rim` has the points that can
// touch things, measured from its center. `damage` adds up the blows that it has taken.
pub type Boulder {
  pub readonly id: Int,
  pub readonly cells: List<Cell>,
  pub readonly motion: Motion,
  pub readonly radius: F32,
  pub readonly has_landed: Bool = false,
  rim: List<Vec2>,
  inertia: F32,
  damage: F32 = 0,
}
  claim has_no_repeats(@cells)
  claim every method { @cells == old @cells }

pub spec fn has_no_repeats(cells: [Cell]) -> Bool {
  every cell in 0..grid.cell_count { cells.count_of(cell) <= 1 }
}

// A piece that's larger or longer than this catches on standing rock, and breaks. Smaller ones
// tumble past in front of it, so everything reaches the sand in the end.
const largest_lasting = 130
const longest_lasting: F32 = 13

// `parent` is the motion of whatever these cells were part of.
pub fn Boulder.new(id: Int, cells: [Cell], parent: Motion) -> Boulder {
  require not cells.is_empty()
  proved require has_no_repeats(cells)
  claim is_permutation(result.cells, cells)

  home = vec2(cells.sum(cell => grid.center(cell).x), cells.sum(cell => grid.center(cell).y))
    / F32(cells.size)
  members = Set.of(cells)
  edge = cells.filter(cell => grid.neighbors(cell).any(next => not members.has(next)))
  rim = edge.map(cell => grid.center(cell) - home)
  Boulder {
    id,
    cells: cells.sorted_by(cell => (grid.center(cell) - home).length_squared()),
    motion: parent.of_point(home),
    radius: rim.map(point => point.length()).max() else 0,
    rim,
    inertia: cells.sum(cell => (grid.center(cell) - home).length_squared()) / F32(cells.size) + 1,
  }
}

// What's left when its outermost cell has crumbled away. It keeps its damage, or a great piece that
// lay on the sand would never take enough to break.
pub fn Boulder.worn(self) -> Boulder? {
  claim (result is none) == (@cells.size == 1)
  claim if result is some(smaller) { is_permutation(smaller.cells, @cells[..@cells.size - 1]) }

  if @cells.size == 1 { return none }
  smaller = Boulder(@id, @cells[..@cells.size - 1], @motion)
  Boulder { ..smaller, has_landed: @has_landed, damage: @damage }
}

fn Boulder.is_large(self) -> Bool { @cells.size > largest_lasting or @radius > longest_lasting }

pub fn Boulder.is_breaking(self) -> Bool { @is_large() and @damage > 12 }

// The height at which it comes to rest. Small pieces scatter down the near side of the heaps, each
// by its own amount, so that they don't all lie in one line.
pub fn Boulder.floor_at(self, x: F32, sand: Heaps) -> F32 {
  top = sand.height_at(x)
  if @is_large() { top - 1 } else { top - random(@id) * (8 + top * 0.8) }
}

// No point of its rim has sunk into the sand, or is in rock that could catch it.
pub spec fn Boulder.is_in_midair(self, rock: Grains, sand: Heaps) -> Bool {
  every point in @rim {
    at = @motion.pose.at + point.rotate(direction(@motion.pose.angle))
    not (@floor_at(at.x, sand) - at.y > 0)
      and not (@is_large() and grid.cell_at(at) is some(cell) and rock[cell] > 0)
  }
}

// Gravity has had its full effect on it for this long.
pub spec fn Boulder.has_dropped_from(self, before: Boulder, seconds: F32) -> Bool {
  rising = before.motion.velocity.y - gravity * seconds
  identical(@motion.velocity.y, rising)
    and identical(@motion.pose.at.y, before.motion.pose.at.y + rising * seconds)
}

pub fn Boulder.step(edit self, seconds: F32, rock: Grains, sand: Heaps) {
  claim if (old self).is_in_midair(rock, sand) { @has_dropped_from(old self, seconds) }

  @motion.velocity.y -= gravity * seconds
  if @contact(rock, sand) is some(contact) {
    before = @motion.velocity
    bounce(edit @motion, contact.pivot(), contact.outward.normalize() else vec2(0, 1), @inertia)

    // A blow does damage at once. Just lying there does too, but slowly enough to topple first.
    @damage += max((@motion.velocity - before).length() - 2, 0) + seconds * 10
    if contact.sunk > 0 { @plow(seconds, contact.sunk) }
  }

  @motion.pose.at += @motion.velocity * seconds
  @motion.pose.angle += @motion.spin * seconds
}

// Sand soon stops a rolling stone, and lifts one that has sunk in.
fn Boulder.plow(edit self, seconds: F32, sunk: F32) {
  @has_landed = true
  @motion.velocity.x *= 1 - seconds * 5
  @motion.spin *= 1 - seconds * 5
  @motion.pose.at.y += min(sunk * 0.1, 0.5)
}

// The outermost points that are touching something, measured from the boulder's center, and how
// deep it is in the sand. `outward` points away from whatever it's touching.
data Contact { left: Vec2, right: Vec2, sunk: F32, outward: Vec2 = Vec2.zero() }

// The support acts from right under the center if it can, and otherwise from its nearer end.
fn Contact.pivot(self) -> Vec2 {
  if @left.x > 0 {
    @left
  } else if @right.x < 0 {
    @right
  } else {
    vec2(0, (@left.y + @right.y) / 2)
  }
}

fn Boulder.contact(self, rock: Grains, sand: Heaps) -> Contact? {
  claim if @is_in_midair(rock, sand) { result is none }

  turn = direction(@motion.pose.angle)
  var found: Contact? = none
  for point in @rim {
    arm = point.rotate(turn)
    at = @motion.pose.at + arm
    sunk = @floor_at(at.x, sand) - at.y
    outward = (if sunk > 0 {
      vec2(0, 1)
    } else if @is_large() {
      out_of_rock(at, rock)
    } else {
      none
    }) else continue

    so_far = found else Contact { left: arm, right: arm, sunk }
    found = Contact {
      left: if arm.x < so_far.left.x { arm } else { so_far.left },
      right: if arm.x > so_far.right.x { arm } else { so_far.right },
      sunk: max(sunk, so_far.sunk),
      outward: so_far.outward + outward,
    }
  }

  found
}

// The way out of the standing rock, or none for a point that isn't in it.
fn out_of_rock(at: Vec2, rock: Grains) -> Vec2? {
  if rock[try grid.cell_at(at)] == 0 { return none }
  var outward = Vec2.zero()
  for k in 0..8 {
    step = direction(F32(k) * math.tau / 8)
    if grid.cell_at(at + step * 3) is some(cell) and rock[cell] == 0 { outward += step }
  }

  outward.normalize_or_zero()
}

const springiness: F32 = 0.2
const friction: F32 = 0.4

// Stops the point at the end of `arm` from moving into a surface, and drags on it as it slides.
fn bounce(edit motion: Motion, arm: Vec2, normal: Vec2, inertia: F32) {
  moving = motion.velocity + arm.perpendicular() * motion.spin
  if moving.dot(normal) >= 0 { return }
  tangent = normal.perpendicular()
  push = -moving.dot(normal) * (1 + springiness) / (1 + arm.cross(normal).powi(2) / inertia)
  drag = -moving.dot(tangent) / (1 + arm.cross(tangent).powi(2) / inertia)
  impulse = normal * push + tangent * drag.clamp(-push * friction, push * friction)
  motion.velocity += impulse
  motion.spin += arm.cross(impulse) / inertia
}
