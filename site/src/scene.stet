// Draws the world, from far to near.
import browser
import gpu
import graphics { Frame, RenderPass }
import shading { Camera2d, Quad, Rgb, Vec2, black, smoothstep, transparent, vec2, white }
import ./daylight { Daylight, develop }
import ./desert
import ./landscape { Landscape }
import ./load_lines { Segment }
import ./relief { Relief }
import ./rock_look
import ./sand_look
import ./surface { Surface }
import ./weather_look
import ./world { World }

// The circle that shows where the tool would act.
pub data Cursor { at: Vec2, radius: F32 }

// What the GPU holds from one frame to the next, since it only changes when the rock does.
pub data Upload { revision: Int, is_paused: Bool, rock: Surface, lines: gpu.Buffer<Segment> }

pub fn Upload.of(world: World, is_paused: Bool) -> Upload {
  if not is_paused { return upload_of(world.land, world, is_paused) }

  // No step is coming to work out the loads after a cut. Doing so in the world itself would change
  // how it wears, so it's done in a copy.
  var land = copy world.land
  land.update_load()
  upload_of(land, world, is_paused)
}

fn upload_of(land: Landscape, world: World, is_paused: Bool) -> Upload {
  Upload {
    revision: world.revision,
    is_paused,
    rock: Surface.of(land, world.rain.wetness),
    lines: gpu.Buffer.of(load_lines.trace(land)),
  }
}

pub fn draw(
  canvas: HTMLCanvasElement,
  camera: Camera2d,
  world: World,
  storm: F32,
  upload: Upload,
  cursor: Cursor?,
  shows_load: Bool,
) {
  rock = upload.rock
  var frame = Frame.new(canvas)
  (standing, boulders) = (rock_look.standing(), rock_look.boulders(world.land))
  heights = frame.render_to_texture(
    frame.width,
    frame.height,
    transparent,
    format: :r16_float,
    (edit pass) => {
      pass.camera = camera
      rock_look.draw_heights(edit pass, standing, rock)
      rock_look.draw_heights(edit pass, boulders, rock)
    },
  )

  (relief, light, sand) = (Relief { heights, camera }, world.light(), world.land.sand)
  lit = frame.render_to_texture(frame.width, frame.height, transparent, (edit pass) => {
    pass.camera = camera
    pass.fill(pixel => backdrop_at(pixel.position_2d(), relief, light))
    rock_look.draw_colors(edit pass, standing, rock, relief, light)
    if shows_load {
      load_lines.draw(edit pass, upload.lines, light, relief.pixel_size())
    }

    sand_look.draw_heaps(edit pass, sand.heaps, light, relief.pixel_size())
    rock_look.draw_shadows(edit pass, boulders, light)
    rock_look.draw_colors(edit pass, boulders, rock, relief, light)
    sand_look.draw_grains(edit pass, sand.flying, light, relief.pixel_size())
    weather_look.draw_rain(edit pass, world.rain, light, relief.pixel_size())
    weather_look.draw_gusts(edit pass, world.wind.gusts, light)
    if storm > 0 { weather_look.draw_storm(edit pass, storm, light) }
  })

  frame.render_to_screen(black, (edit pass) => {
    pass.camera = camera
    pass.fill(pixel => {
      vignette = 1.08 - (pixel.uv - vec2(0.5, 0.45)).length_squared() * 0.6
      develop(pixel.sample(lit, pixel.uv).rgb() * vignette)
    })

    if cursor is some(shown) { draw_cursor(edit pass, shown, relief.pixel_size()) }
  })
}

fn backdrop_at(at: Vec2, relief: Relief, light: Daylight) -> Rgb {
  if at.y > desert.horizon_y { return desert.distance_at(at, light, relief.pixel_size()) }
  desert.floor_at(at, light, relief.sunlit_floor(at, light.toward))
}

fn draw_cursor(edit pass: RenderPass, cursor: Cursor, pixel_size: F32) {
  pass.draw_quads(
    gpu.Buffer.of([cursor]),
    :alpha,
    ring => Quad.square(ring.at, ring.radius + 2),
    (pixel, ring) => {
      off_ring = ((pixel.position_2d() - ring.at).length() - ring.radius).abs()
      white.with_alpha(smoothstep(pixel_size * 1.4, 0, off_ring) * 0.45)
    },
  )
}
