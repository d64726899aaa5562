// Every grain that has come loose: in the air, in a heap, or gone with the wind.
import shading { Vec2, vec2 }
import ./dice { Dice }
import ./grid
import ./heaps { Column, Heaps }
import ./points { Points }
import ./stone { Grains }
import ./wind { Wind }

pub const gravity: F32 = 55

// `depth` is how far in front of the back of the rock the grain is, in grains. `fineness` runs from
// 0 for grit that drops straight down to 1 for dust that floats.
pub data Grain { at: Vec2, velocity: Vec2, depth: F32, fineness: F32, age: F32 = 0 }

pub type Sand {
  pub readonly flying: List<Grain> = [],
  pub readonly heaps: Heaps = Heaps(),
  pub readonly departed: Size = 0,
  dice: Dice = Dice(),
  ticks: u8 = 0,
}

pub fn Sand.new() -> Sand {
  claim result.total() == 0

  Sand {}
}

pub spec fn Sand.total(self) -> Int { @flying.size + @heaps.columns.sum() + @departed }

// The grains that are still here.
pub fn Sand.loose(self) -> Int { @flying.size + @heaps.total() }

// Sets one grain flying from somewhere in the cell around a point.
pub fn Sand.release(edit self, at: Vec2, velocity: Vec2, depth: F32) {
  claim @total() == old @total() + 1

  scatter = vec2(@dice.roll() - 0.5, @dice.roll() - 0.5)
  fineness = @dice.roll()
  @flying.push(Grain { at: at + scatter, velocity: velocity + scatter * 5, depth, fineness })
}

// Sends off every grain that's in a heap.
pub fn Sand.sweep(edit self) {
  claim @is_swept_from(old self)

  @departed += @heaps.total()
  @heaps = Heaps()
}

// The ground is bare, all that lay on it has departed, and nothing else is different.
pub spec fn Sand.is_swept_from(self, before: Sand) -> Bool {
  (every grains in @heaps.columns { grains == 0 })
    and @departed == before.departed + before.heaps.columns.sum()
    and identical(self, Sand { ..before, heaps: @heaps, departed: @departed })
}

pub fn Sand.step(edit self, seconds: F32, wind: Wind, rock: Grains) {
  claim @total() == old @total()

  for edit grain in @flying { grain.fly(seconds, wind, rock) }
  @settle()
  @ticks = @ticks +% 1
  @heaps.slide(@ticks % 32 == 0)
  for column in 0..heaps.column_count { @scour(column, seconds, wind) }
}

// A grain that lands on a ledge rolls down it and outward, until it drops past the front.
fn Grain.fly(edit self, seconds: F32, wind: Wind, rock: Grains) {
  drag = 0.25 + @fineness * @fineness * @fineness * @fineness * 14
  @velocity += ((wind.at(@at) - @velocity) * drag - vec2(0, gravity)) * seconds
  @age += seconds
  if grid.cell_at(@at + @velocity * seconds) is some(cell) and F32(rock[cell]) > @depth + 1 {
    downhill = F32(rock[cell - 1] - rock[cell + 1])
    @velocity = vec2(@velocity.x * 0.85 + downhill * 0.8, @velocity.y * 0.6)
    @depth += seconds * 25
  }

  @at += @velocity * seconds
}

// Moves the grains that have landed to the heaps, and counts those that have blown out of sight.
fn Sand.settle(edit self) {
  claim @total() == old @total()

  var next = 0
  while next < @flying.size {
    at = @flying[next].at
    if heaps.column_at(at.x) is some(column) {
      if at.y > @heaps.height_at(at.x) or @flying[next].velocity.y > 0 {
        next += 1
        continue
      }

      @heaps.add(column)
    } else {
      @departed += 1
    }

    _ = @flying.swap_remove(next)
  }
}

// Wind that's slower than this leaves a heap alone.
const lifting_speed: F32 = 9

// The wind picks grains off a column, and the more often the higher it stands.
fn Sand.scour(edit self, column: Column, seconds: F32, wind: Wind) {
  claim @total() == old @total()

  x = heaps.middle_of(column)
  top = vec2(x, @heaps.height_at(x) + 0.6)
  blowing = wind.at(top)
  rate = (blowing.length() - lifting_speed) * (0.3 + top.y * 0.15)
  if @dice.roll() < rate * seconds and @heaps.take_from(column) {
    hop = vec2(blowing.x * 1.3, 6 + blowing.length() * @dice.roll() * 0.8)
    @release(top, hop, stone.full_depth)
  }
}

// `rest` is the sand without its flying grains.
pub type PackedSand {
  pub readonly source: ProofOnly<Sand>,
  rest: Sand,
  places: Points,
  velocities: Points,
  depths: List<F32>,
  finenesses: List<F32>,
  ages: List<F32>,
}
  claim identical(@rest, Sand { ..@source, flying: [] })
  claim identical(@places.source, @source.flying.map(grain => grain.at))
  claim identical(@velocities.source, @source.flying.map(grain => grain.velocity))
  claim identical(@depths, @source.flying.map(grain => grain.depth))
  claim identical(@finenesses, @source.flying.map(grain => grain.fineness))
  claim identical(@ages, @source.flying.map(grain => grain.age))

pub fn Sand.packed(self) -> PackedSand {
  claim identical(result.source, self)

  PackedSand {
    source: proof_only(self),
    rest: Sand { ..self, flying: [] },
    places: Points(@flying.map(grain => grain.at)),
    velocities: Points(@flying.map(grain => grain.velocity)),
    depths: @flying.map(grain => grain.depth),
    finenesses: @flying.map(grain => grain.fineness),
    ages: @flying.map(grain => grain.age),
  }
}

pub fn PackedSand.unpacked(self) -> Sand {
  claim identical(result, @source)

  (places, velocities) = (@places.unpacked(), @velocities.unpacked())
  flying = List.filled_by(places.size, k => Grain {
    at: places[k],
    velocity: velocities[k],
    depth: @depths[k],
    fineness: @finenesses[k],
    age: @ages[k],
  })

  Sand { ..@rest, flying }
}
