// Draws the loose sand: the heaps, the grains in the air, and the dust that hangs around them.
import gpu
import graphics { RenderPass }
import shading {
  Quad, Rgba, Vec2, mix, noise, rgb, saturate, sin, smoothstep, transparent, vec2, vec3,
}
import ./daylight { Daylight }
import ./desert
import ./heaps { Heaps }
import ./sand { Grain }

// Sand that's fresh from the rock is redder than the desert's.
const fresh_color = rgb(0.6, 0.25, 0.095)

pub fn draw_heaps(edit pass: RenderPass, lying: Heaps, light: Daylight, pixel_size: F32) {
  heights = gpu.Buffer.of(lying.columns.map(grains => F32(grains) / heaps.grains_per_cell))
  pass.fill_with_alpha(:alpha, pixel => heap_at(heights, pixel.position_2d(), light, pixel_size))
}

fn heap_at(heights: gpu.Buffer<F32>, at: Vec2, light: Daylight, pixel_size: F32) -> Rgba {
  // Even bare ground comes up a little, to bed the foot of the rock in.
  top = smooth_height(heights, at.x) + 0.2 + noise(vec2(at.x * 0.2, 0)) * 0.7
  if at.y > top + pixel_size or at.y < -14 { return transparent }

  // The near side fans out toward the viewer, so its shape is that of more and more of the crest.
  below = top - at.y
  (reach, spine) = (1.5 + below * 0.5, at.x + sin(below * 0.25 + at.x * 0.05) * below * 0.22)
  slope =
    (smooth_height(heights, spine + reach) - smooth_height(heights, spine - reach)) / (2 * reach)
  ripple = sin(at.x * 1.1 + at.y * 1.6 + noise(at * 0.2) * 8) * smoothstep(0, 4, below)
  normal = vec3(ripple * 0.06 - slope * 1.6, 0.8 - saturate(below * 0.08) * 0.25, 0.55)
  heap = fresh_color * light.on(normal.normalize_or_zero()) * (0.8 + noise(at * 4.5) * 0.14)
  share = smoothstep(0.8, 2.5, top) * smoothstep(-0.5 - top * 0.55, top * 0.1, at.y)
  color = desert.floor_at(vec2(at.x, min(at.y, 1)), light, 1).mix(heap, share)
  color.with_alpha(smoothstep(-pixel_size, pixel_size, below))
}

fn smooth_height(heights: gpu.Buffer<F32>, x: F32) -> F32 {
  (height_at(heights, x - 0.7) + height_at(heights, x + 0.7)) / 2
}

// The heaps end where their columns do, so they're drawn tapering toward there.
fn height_at(heights: gpu.Buffer<F32>, x: F32) -> F32 {
  along = x - heaps.left - 0.5
  column = along.to_int_clamped(0, heaps.column_count - 2)
  taper = smoothstep(0, 40, min(along, heaps.column_count - along))
  mix(heights.items()[column], heights.items()[column + 1], saturate(along - F32(column))) * taper
}

pub fn draw_grains(edit pass: RenderPass, flying: [Grain], light: Daylight, pixel_size: F32) {
  grains = gpu.Buffer.of(flying)
  lit = light.in_air()

  // The finest grains each stand for a puff of dust, which spreads as it ages.
  pass.draw_quads(
    grains,
    :alpha,
    grain => Quad.square(
      grain.at,
      if grain.fineness > 0.94 { min(3 + grain.age * 4, 10) } else { 0 },
    ),
    (pixel, grain) => {
      density = smoothstep(0.5, 0, (pixel.uv - vec2(0.5, 0.5)).length())
        * (0.25 + noise(pixel.position_2d() * vec2(0.09, 0.2) - vec2(light.time, 0)) * 1.5)
        / (1 + grain.age * 0.25)
      (rgb(0.68, 0.44, 0.26) * lit).with_alpha(
        density * 0.03 * opacity(grain) * smoothstep(-3, 3, pixel.position_2d().y)
      )
    },
  )

  pass.draw_quads(
    grains,
    :alpha,
    grain => Quad.stroke(
      grain.at,
      grain.at - grain.velocity * 0.022 + vec2(0, 0.01),
      max(0.24 - grain.fineness * 0.1, pixel_size * 0.7),
    ),
    (pixel, grain) => {
      color = fresh_color.mix(rgb(0.85, 0.5, 0.25), shading.fract(grain.fineness * 91))
      (color * lit).with_alpha(
        smoothstep(0.6, 0.15, (pixel.uv - vec2(0.5, 0.5)).length()) * opacity(grain) * 0.8
      )
    },
  )
}

// A grain fades in as it comes loose, and out as it leaves the landscape.
fn opacity(grain: Grain) -> F32 {
  along = grain.at.x - heaps.left
  smoothstep(0, 0.25, grain.age) * smoothstep(0, 25, min(along, heaps.column_count - along))
}
