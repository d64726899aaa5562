// The kinds of stone, and how tightly each one holds its grains.
import shading { Vec2, sin }
import ./grid { Layer }

// The cliff is a fin, seen from the side. Each cell is a stack of grains that runs back from the
// viewer, so rock thins into an alcove before it opens into a window.
pub const full_depth = 16
pub type Depth = Int where 0 <= it <= full_depth
pub type Grains = Layer<Depth>

// `hardness` resists the weather, `stiffness` draws load, and `weight` is that of one grain.
pub table Stone | hardness: u16 | stiffness: F64 | weight: F64 {
  sandstone     | 60            | 1.0            | 1.0
  caprock       | 2600          | 1.0            | 1.5
  seam          | 3             | 0.3            | 1.0
  crack         | 1             | 0.03           | 1.0
}

// The beds of the rock aren't quite level. This gives the height of the one that runs through a
// point.
pub fn bed_at(at: Vec2) -> F32 {
  at.y + sin(at.x * 0.021 + 1) * 2.5 + sin(at.x * 0.057 + at.y * 0.04)
}

// The load on each of a cell's grains, as a number of sandstone grains' weights.
pub const most_squeeze = 1000
pub type Squeeze = Int where 0 <= it <= most_squeeze

pub const crushing_squeeze = 360

// The weight that each of a cell's grains passes up to the cell above, in the same units. It gives
// no grip.
pub type Pull = Int where 0 <= it <= most_squeeze

pub const snapping_pull = 120

// The grip of a grain that carries nothing. It has doubled by a squeeze of about 30.
const loose_grip = 900

// How much weather it takes to loosen a grain.
pub fn grip(stone: Stone, squeeze: Squeeze) -> Int {
  claim result > 0

  Int(stone.hardness) * (loose_grip + squeeze * squeeze * squeeze / 32 + squeeze)
}

pub proof fn more_load_grips_tighter(stone: Stone, lighter: Squeeze, heavier: Squeeze) {
  claim if lighter < heavier { grip(stone, lighter) < grip(stone, heavier) }
}
