// Draws the weather that the viewer makes.
import gpu
import graphics { RenderPass }
import shading { Quad, noise, random, rgb, sin, smoothstep, vec2, vec3 }
import ./daylight { Daylight }
import ./wind { Gust }

// Each gust is shown by one curling wisp, somewhere within it.
pub fn draw_gusts(edit pass: RenderPass, gusts: [Gust], light: Daylight) {
  color = rgb(0.9, 0.8, 0.68) * light.on(vec3(0, 0.45, 0.89)) + rgb(0.12, 0.14, 0.18)
  pass.draw_quads(
    gpu.Buffer.of(gusts),
    :alpha,
    gust => {
      forward = gust.velocity.normalize_or_zero()
      aside = forward.perpendicular() * ((random(gust.seed) - 0.5) * 26)
      Quad {
        center: gust.at + aside + forward * (18 - gust.strength * 34),
        across: forward * 15,
        down: forward.perpendicular() * 3,
      }
    },
    (pixel, gust) => {
      curl = noise(pixel.position_2d() * 0.07 + vec2(random(gust.seed) * 2, 0)) * 0.8 + 0.1
      line = smoothstep(0.07, 0, (pixel.uv.y - curl).abs())
        + smoothstep(0.3, 0, (pixel.uv.y - curl).abs()) * 0.15
      color.with_alpha(line * sin(pixel.uv.x * 3.14).powi(2) * sin(gust.strength * 3.14) * 0.5)
    },
  )
}
