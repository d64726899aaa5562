// Threads of light that follow the weight down through the rock to the ground.
import gpu
import graphics { RenderPass }
import shading { Quad, Vec2, fract, random, rgb, saturate, smoothstep, vec2 }
import ./daylight { Daylight }
import ./grid
import ./landscape { Landscape }
import ./stone { crushing_squeeze }

const square_size = 11
const squares_across = grid.width / square_size + 1
const squares_up = grid.height / square_size + 1

const segment_length: F32 = 1.25
const most_segments = 200

// `strain` is 1 where the rock is about to be crushed. `along` is how far down its line the segment
// starts.
pub data Segment { from: Vec2, to: Vec2, strain: F32, along: F32, line: u16 }

// A line starts somewhere in each square of the rock. So each stands for about the same weight, and
// they crowd together where the load does.
pub fn trace(land: Landscape) -> List<Segment> {
  var segments = List<Segment>()
  for line in 0..squares_across * squares_up {
    square = vec2(F32(line % squares_across), F32(line / squares_across))
    start = (square + vec2(random(line), random(line + 999))) * square_size
    if grid.cell_at(start) is some(cell) and land.rock.standing[cell] > 0 {
      follow(land, start, u16(line), edit segments)
    }
  }

  segments
}

fn follow(land: Landscape, start: Vec2, line: u16, edit segments: List<Segment>) {
  var at = start
  for step in 0..most_segments {
    cell = grid.cell_at(at) else return

    // Taking the heading from halfway along keeps the line from swinging wide on a bend.
    halfway = at + heading(land, at) * (segment_length / 2)
    to = at + heading(land, halfway) * segment_length
    if to == at { return }
    strain = F32(land.load.squeezes[cell]) / crushing_squeeze
    segments.push(Segment { from: at, to, strain, along: F32(step) * segment_length, line })
    at = to
  }
}

// The way that weight moves at a point, blended from the four nearest cells.
fn heading(land: Landscape, at: Vec2) -> Vec2 {
  var flow = Vec2.zero()
  for corner in [vec2(-0.5, -0.5), vec2(0.5, -0.5), vec2(-0.5, 0.5), vec2(0.5, 0.5)] {
    cell = grid.cell_at(at + corner) else continue
    if land.rock.standing[cell] == 0 { continue }
    offset = (grid.center(cell) - at).abs()
    flow += land.load.flow(cell) * ((1 - offset.x) * (1 - offset.y))
  }

  flow.normalize_or_zero()
}

// The lines are faint where the rock is slack, gold where it's tight, and red where it's near
// failing.
pub fn draw(
  edit pass: RenderPass,
  segments: gpu.Buffer<Segment>,
  light: Daylight,
  pixel_size: F32,
) {
  half_width = max(0.3, pixel_size * 1.2)

  // On a small screen the lines can't be as thin as they should, so they're dimmer instead.
  dimming = (0.3 / half_width).sqrt() * (1 - light.night * 0.3)
  pass.draw_quads(
    segments,
    :add,
    segment => {
      half = (segment.to - segment.from) / 2
      Quad {
        center: segment.from + half,
        across: half,
        down: half.perpendicular() * (2 * half_width / segment_length),
      }
    },
    (pixel, segment) => {
      along = segment.along + pixel.uv.x * segment_length
      pulse = fract((along - light.time * 14) / 46 + random(segment.line)).powi(7)
      color = rgb(1.1, 0.66, 0.22).mix(rgb(2.2, 0.12, 0.05), smoothstep(0.5, 0.85, segment.strain))
      brightness = saturate(segment.strain * 4).sqrt() * (0.2 + pulse * 1.3) * dimming
      color.with_alpha(
        brightness * smoothstep(0.5, 0, (pixel.uv.y - 0.5).abs()) * smoothstep(0, 8, along)
      )
    },
  )
}
