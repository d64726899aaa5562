// Draws the standing rock and the boulders. Both are cut from the same surface, so a piece that
// falls keeps its stripes.
import gpu
import graphics { RenderPass }
import shading { Quad, gray, rgba, smoothstep, vec2 }
import ./boulder { Pose }
import ./daylight { Daylight }
import ./grid
import ./landscape { Landscape }
import ./relief { Relief }
import ./surface { Surface }

// `owner` picks out the piece's cells in the surface. `floor` is the height of the sand beneath it.
pub data Piece { owner: u32, pose: Pose, radius: F32, floor: F32 }

// All of the standing rock is one piece, which has never moved.
pub fn standing() -> gpu.Buffer<Piece> {
  middle = vec2(grid.width / 2, grid.height / 2)
  gpu.Buffer.of([
    Piece { owner: 0, pose: Pose { home: middle, at: middle }, radius: grid.width / 2, floor: 0 },
  ])
}

// They're listed from far to near.
pub fn boulders(land: Landscape) -> gpu.Buffer<Piece> {
  pieces = land.rubble.boulders.map(piece => Piece {
    owner: u32(piece.id),
    pose: piece.motion.pose,
    radius: piece.radius,
    floor: piece.floor_at(piece.motion.pose.at.x, land.sand.heaps),
  })

  gpu.Buffer.of(pieces.sorted_by(piece => -piece.floor))
}

fn Piece.quad(self) -> Quad { Quad.square(@pose.at, @radius + 2) }

pub fn draw_heights(edit pass: RenderPass, pieces: gpu.Buffer<Piece>, rock: Surface) {
  pass.draw_quads(
    pieces,
    :replace,
    piece => piece.quad(),
    (pixel, piece) => {
      at = piece.pose.to_block(pixel.position_2d())
      sample = try rock.sample(at, piece.owner)
      if sample.solid < 0.3 { return none }

      // A small piece is no thicker than it's wide.
      rgba(sample.height(at) * min(piece.radius / 18, 1), 0, 0, 1)
    },
  )
}

pub fn draw_colors(
  edit pass: RenderPass,
  pieces: gpu.Buffer<Piece>,
  rock: Surface,
  relief: Relief,
  light: Daylight,
) {
  pass.draw_quads(
    pieces,
    :alpha,
    piece => piece.quad(),
    (pixel, piece) => {
      at = piece.pose.to_block(pixel.position_2d())
      sample = try rock.sample(at, piece.owner)
      coverage = sample.coverage(relief.pixel_size())
      if coverage == 0 { return none }
      (sample.color(at) * relief.light_at(pixel.position_2d(), light)).with_alpha(coverage)
    },
  )
}

// A boulder darkens the sand beneath it as it comes near.
pub fn draw_shadows(edit pass: RenderPass, pieces: gpu.Buffer<Piece>, light: Daylight) {
  pass.draw_quads(
    pieces,
    :multiply,
    piece => {
      size = min(piece.radius, 12) + 1
      center = vec2(piece.pose.at.x - light.toward.x * size * 0.6, piece.floor)
      Quad.rectangle(center, vec2(size * 3, size * 0.6), 0)
    },
    (pixel, piece) => {
      nearness = smoothstep(12, 0, piece.pose.at.y - piece.radius - piece.floor)
      gray(1 - smoothstep(0.5, 0.2, (pixel.uv - vec2(0.5, 0.5)).length()) * nearness * 0.5).opaque()
    },
  )
}
