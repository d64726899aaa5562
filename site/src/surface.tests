import ./block { Block }
import ./sketch { cell, rectangle }
import ./wind { Wind }

// The size of a pixel, in cells, in a window that's about 1,000 wide.
const pixel_size: F32 = 0.25

fn shows_rock(surface: Surface, at: Vec2) -> Bool {
  surface.sample(at, 0) is some(sample) and sample.coverage(pixel_size) > 0.5
}

test "a stalk that has worn to its last grains still shows under the head that it holds up" {
  var drawn = Block {}
  drawn.lay(rectangle(100, 20, 6, 2), :caprock)
  drawn.lay(rectangle(101, 0, 4, 20), :sandstone, 1)
  var land = Landscape(drawn)
  for _ in 0..12 { land.weather(Wind(), grid.layer<F32>(1)) }
  expect land.rock.fallen.sum() == 0 and land.rock.standing[cell(102, 10)] == 1

  surface = Surface.of(land, grid.layer<F32>(0))
  expect shows_rock(surface, vec2(103, 21)) and not shows_rock(surface, vec2(98, 10))
  expect shows_rock(surface, vec2(103, 10))
}
