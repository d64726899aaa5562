// Draws the gusts and the rain.
import gpu
import graphics { RenderPass }
import shading { Quad, Rgb, Rgba, Vec2, noise, random, rgb, saturate, sin, smoothstep, vec2 }
import ./daylight { Daylight }
import ./desert { rough_noise }
import ./rain { Cloud, Rain }
import ./wind { Gust }

// Each gust is shown by one curling wisp, somewhere within it.
pub fn draw_gusts(edit pass: RenderPass, gusts: [Gust], light: Daylight) {
  color = rgb(0.9, 0.8, 0.68) * light.in_air() + rgb(0.12, 0.14, 0.18)
  pass.draw_quads(
    gpu.Buffer.of(gusts),
    :alpha,
    gust => {
      forward = gust.velocity.normalize_or_zero()
      aside = forward.perpendicular() * ((random(gust.seed) - 0.5) * 26)
      Quad {
        center: gust.at + aside + forward * (18 - gust.strength * 34),
        across: forward * 15,
        down: forward.perpendicular() * 3,
      }
    },
    (pixel, gust) => {
      curl = noise(pixel.position_2d() * 0.07 + vec2(random(gust.seed) * 2, 0)) * 0.8 + 0.1
      line = smoothstep(0.07, 0, (pixel.uv.y - curl).abs())
        + smoothstep(0.3, 0, (pixel.uv.y - curl).abs()) * 0.15
      color.with_alpha(line * sin(pixel.uv.x * 3.14).powi(2) * sin(gust.strength * 3.14) * 0.5)
    },
  )
}

pub fn draw_rain(edit pass: RenderPass, weather: Rain, light: Daylight, pixel_size: F32) {
  // A gray veil hangs under each cloud, so that the drops show against a bright sky.
  pass.draw_quads(
    gpu.Buffer.of(weather.clouds),
    :alpha,
    cloud => Quad.rectangle(
      vec2(cloud.target.x, cloud.height() / 2),
      vec2(rain.cloud_radius * 3, cloud.height()),
      0,
    ),
    (pixel, cloud) => {
      at = pixel.position_2d()
      shafts = 0.5 + noise(vec2(at.x * 0.4, at.y * 0.02 + light.time * 2)) * 0.5
      density =
        sin(pixel.uv.x * 3.14).powi(2) * smoothstep(cloud.target.y - 45, cloud.height(), at.y)
      storm_color(light).with_alpha(density * shafts * cloud.strength * 0.75)
    },
  )

  glint = light.horizon * 0.8 + light.zenith * 0.9 + light.direct * 0.12 + rgb(0.05, 0.07, 0.1)
  pass.draw_quads(
    gpu.Buffer.of(weather.drops),
    :alpha,
    drop => Quad.stroke(drop.at, drop.at - drop.velocity * 0.04, max(0.16, pixel_size * 0.7)),
    (pixel, drop) => {
      streak = smoothstep(0.55, 0.1, (pixel.uv - vec2(0.5, 0.5)).length())
      glint.with_alpha(streak * min(drop.water * 2, 1) * (if drop.is_running { 0.4 } else { 0.8 }))
    },
  )

  pass.draw_quads(
    gpu.Buffer.of(weather.clouds),
    :alpha,
    cloud => Quad.square(vec2(cloud.target.x, cloud.height() + 3), rain.cloud_radius * 2.8),
    (pixel, cloud) => cloud_at(cloud, pixel.position_2d(), light),
  )
}

fn storm_color(light: Daylight) -> Rgb { light.zenith * 0.16 + light.horizon * 0.1 }

// A rain cloud has a flat, dark base and a top that billows in the sun.
fn cloud_at(cloud: Cloud, at: Vec2, light: Daylight) -> Rgba {
  offset = (at - vec2(cloud.target.x, cloud.height())) / rain.cloud_radius
  drifting = vec2(offset.x * 2.2 + cloud.target.x * 0.02 - light.time * 0.2, offset.y * 3.2)
  billow = rough_noise(drifting)
  body = 1 - vec2(offset.x * 0.48, max(offset.y * 1.2, offset.y * -3.2)).length()
  density = body + (billow - 0.5) * 0.7 - (1 - cloud.strength) * 0.6
  sunlit =
    saturate(offset.y * 1.1 + (billow - rough_noise(drifting + light.toward.xy() * 0.3)) * 1.6)
  color = storm_color(light) + light.direct * (sunlit * 0.2)
  color.with_alpha(smoothstep(0, 0.3, density) * smoothstep(0, 0.5, cloud.strength))
}

// A sandstorm comes in streaks, and hides everything once `storm` is 1.
pub fn draw_storm(edit pass: RenderPass, storm: F32, light: Daylight) {
  color = desert.sand_color * light.in_air() * 0.7 + light.horizon * 0.15
  pass.fill_with_alpha(:alpha, pixel => {
    streaks = rough_noise(pixel.position_2d() * vec2(0.012, 0.06) - vec2(light.time * 2.5, 0))
    (color * (0.8 + streaks * 0.4)).with_alpha(saturate(storm * 2 - streaks) * saturate(storm * 3))
  })
}
