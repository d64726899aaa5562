import ./block { Block }
import ./sketch { cell, rectangle }
import ./wind { Wind }

// The size of a pixel, in cells, in a window that's about 1,000 wide.
const pixel_size: F32 = 0.25

fn shows_rock(surface: Surface, at: Vec2) -> Bool {
  surface.sample(at, 0) is some(sample) and sample.coverage(pixel_size) > 0.5
}

test "a stalk that has worn to its last grains still shows under the head that it holds up" {
  var drawn = Block {}
  drawn.lay(rectangle(100, 20, 6, 2), :caprock)
  drawn.lay(rectangle(101, 0, 4, 20), :sandstone, 1)
  var land = Landscape(drawn)
  for _ in 0..12 { land.weather(Wind(), grid.layer<F32>(1)) }
  expect land.rock.fallen.sum() == 0 and land.rock.standing[cell(102, 10)] == 1

  surface = Surface.of(land, grid.layer<F32>(0))
  expect shows_rock(surface, vec2(103, 21)) and not shows_rock(surface, vec2(98, 10))
  expect shows_rock(surface, vec2(103, 10))
}

type Near = Int where 0 <= it < 10
type Deep = Int where 0 <= it <= 3
type Rounds = Int where 0 <= it <= 8

// The points that show as rock, on a lattice of four to a cell around the test's patch.
fn picture_of(land: Landscape) -> Set<(Int, Int)> {
  surface = Surface.of(land, grid.layer<F32>(0))
  points = List.filled_by(56 * 48, k => (98 * 4 + k % 56, k / 56))
  Set.of(points.filter(((x, y)) => shows_rock(surface, vec2(F32(x), F32(y)) / 4)))
}

fn joined_to_ground(shown: Set<(Int, Int)>) -> Set<(Int, Int)> {
  var waiting = shown.keys().filter(((_, y)) => y == 0), joined = Set.of(waiting)
  while waiting.pop() is some((x, y)) {
    for k in 0..9 {
      next = (x + k % 3 - 1, y + k / 3 - 1)
      if shown.has(next) and joined.add(next) { waiting.push(next) }
    }
  }

  joined
}

test "however thin and worn it is, all the standing rock shows, and is joined to the ground" (
  depth: Deep,
  bars: List<(Near, Near, Bool, stone.Depth)>,
  rounds: Rounds,
) {
  set_time_limit(2m)
  var drawn = Block {}
  drawn.lay(rectangle(100, 0, 10, 10), :sandstone, depth)
  for (x, y, is_level, grains) in bars {
    bar = if is_level { rectangle(100, y, x + 1, 1) } else { rectangle(100 + x, 0, 1, y + 1) }
    for part in bar { drawn.grains[part] = grains }
  }

  var land = Landscape(drawn)
  for _ in 0..rounds { land.weather(Wind(), grid.layer<F32>(0.2)) }
  shown = picture_of(land)
  expect joined_to_ground(shown).size == shown.size
  for part in rectangle(100, 0, 10, 10).filter(part => land.rock.standing[part] > 0) {
    expect shown.keys()
      .any(((x, y)) => (vec2(F32(x), F32(y)) / 4 - grid.center(part)).length() < 0.8)
  }
}
