// Draws the world, from far to near.
import browser
import graphics { Frame, RenderPass }
import shading { Camera2d, Vec2, black, rgb, transparent, vec2 }
import ./daylight { develop }
import ./desert
import ./grid
import ./relief { Relief }
import ./sand_look
import ./surface { Surface }
import ./world { World }

// The part of the world that a window shows. It always has the whole grid, and room for the
// controls below. The camera's height is negative because the world's y runs up.
pub fn camera_for(aspect: F32) -> Camera2d {
  height = max(162, (grid.width + 8) / aspect)
  below_ground = 34 + (height - 162) * 0.4
  Camera2d {
    top_left: vec2((grid.width - height * aspect) / 2, height - below_ground),
    size: vec2(height * aspect, -height),
  }
}

pub fn draw(canvas: HTMLCanvasElement, world: World, rock: Surface) {
  var frame = Frame.new(canvas)
  camera = camera_for(F32(frame.width) / F32(frame.height))
  pixel_size = camera.size.x / F32(frame.width)
  light = world.light()

  heights = frame.render_to_texture(
    frame.width,
    frame.height,
    transparent,
    format: :r16_float,
    (edit pass) => {
      pass.camera = camera
      pass.fill(pixel => {
        at = pixel.position_2d()
        sample = rock.sample(at)
        if sample.solid > 0 { rgb(sample.height(at), 0, 0) } else { black }
      })
    },
  )

  relief = Relief { heights, camera }
  lit = frame.render_to_texture(frame.width, frame.height, transparent, (edit pass) => {
    pass.camera = camera
    pass.fill(pixel => {
      at = pixel.position_2d()
      if at.y > desert.horizon_y {
        desert.distance_at(at, light, pixel_size)
      } else {
        desert.floor_at(at, light, relief.sunlit_floor(at, light.toward))
      }
    })

    pass.fill_with_alpha(:alpha, pixel => {
      at = pixel.position_2d()
      sample = rock.sample(at)
      coverage = sample.coverage(pixel_size)
      if coverage == 0 { return transparent }
      (sample.color(at) * relief.light_at(at, light)).with_alpha(coverage)
    })

    sand_look.draw_heaps(edit pass, world.land.sand.heaps, light, pixel_size)
    sand_look.draw_grains(edit pass, world.land.sand.flying, light, pixel_size)
  })

  frame.render_to_screen(black, (edit pass) => pass.fill(pixel => {
    vignette = 1.08 - (pixel.uv - vec2(0.5, 0.45)).length_squared() * 0.6
    develop(pixel.sample(lit, pixel.uv).rgb() * vignette)
  }))
}
