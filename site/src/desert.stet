// The backdrop: the sky, the far mesas and the desert floor.
import shading { Rgb, Vec2, exp, fract, noise, random, rgb, saturate, sin, smoothstep, vec2, vec3 }
import ./daylight { Daylight }

// The viewer looks down a little, so the floor behind the rock reaches this high in the picture.
pub const horizon_y: F32 = 17

pub const sand_color = rgb(0.6, 0.28, 0.11)

// Noise at three scales. Turning the finer ones hides the grid that noise is built on.
pub fn rough_noise(at: Vec2) -> F32 {
  noise(at) * 0.57
    + noise(at.rotate(vec2(1.9, 0.9))) * 0.29
    + noise(at.rotate(vec2(2.7, -4.1))) * 0.14
}

// Everything above the horizon. `pixel` is the size of one, for smoothing edges.
pub fn distance_at(at: Vec2, light: Daylight, pixel: F32) -> Rgb {
  var color = sky_at(at, light)
  if at.y > horizon_y + 42 { return color }
  for range in 0..3 {
    mesa = mesa_at(at, F32(range), light, pixel)
    color = color.mix(mesa.rgb(), mesa.a)
  }

  color
}

fn sky_at(at: Vec2, light: Daylight) -> Rgb {
  altitude = at.y - horizon_y
  sunward = saturate(0.5 + (at.x - 128) * light.toward.x * 0.004)
  clear = light.zenith.mix(light.horizon, exp(-altitude / (20 + sunward * 26)))

  // Clouds lie on a flat ceiling, so they shrink and bunch together toward the horizon.
  overhead = vec2((at.x - 128) * 1.6, 520) / (altitude + 34) - vec2(light.time * 0.014, 0)
  density = rough_noise(overhead) + (rough_noise(overhead * 4.3) - 0.5) * 0.22
  cover = smoothstep(0.55, 0.8, density) * smoothstep(4, 40, altitude)
  underside =
    smoothstep(0.12, -0.1, density - rough_noise(overhead + vec2(light.toward.x * 0.15, -0.12)))
  cloud = light.horizon * 0.55
    + light.zenith * 0.4
    + light.direct * ((0.55 - underside * 0.42) * (1 - light.night * 0.87))
  (clear + stars_at(at, light) * smoothstep(0, 50, altitude)).mix(cloud, cover * 0.85)
}

// Each square of the sky has one star, and most are too faint to see.
fn stars_at(at: Vec2, light: Daylight) -> Rgb {
  square = at / 3.5
  seed = (square.x.floor() + square.y.floor() * 997).to_int_clamped(-1_000_000, 1_000_000) * 3
  place = vec2(random(seed), random(seed + 1)) * 0.7 + vec2(0.15, 0.15)
  brightness = random(seed + 2).powi(14) * (1.6 + sin(light.time * 2 + place.x * 90) * 0.5)
  band = exp(-((at.y - at.x * 0.42 - 40) / 24).powi(2)) * rough_noise(at * 0.06).powi(2)
  point = smoothstep(0.09, 0.01, (square.map(fract) - place).length())
  rgb(0.75, 0.82, 1) * ((point * (brightness + band * 0.5) + band * 0.06) * light.night)
}

// One range of flat-topped mesas. Range 0 is the farthest, and the most lost in haze.
fn mesa_at(at: Vec2, range: F32, light: Daylight, pixel: F32) -> shading.Rgba {
  along = at.x * (0.03 - range * 0.006) + range * 31.3
  land = rough_noise(vec2(along, range * 7 + 2.5))
  talus = smoothstep(0.33, 0.6, land) * (5 + range * 3)
  cliff = smoothstep(0.57, 0.595, land) * (6 + range * 3.5) + smoothstep(0.68, 0.7, land) * 3
  altitude = at.y - horizon_y
  coverage = smoothstep(pixel, -pixel, altitude - talus - cliff - noise(vec2(along * 22, 0)) * 0.6)

  on_cliff = smoothstep(-0.6, 0.6, altitude - talus)
  gully =
    noise(vec2(along * 24 + altitude * (1 - on_cliff) * (land - 0.5) * 3, altitude * 0.12)) - 0.5
  normal = vec3(gully * 1.3, 0.8 - on_cliff * 0.8, 0.8).normalize_or_zero()
  bands = 0.85 + noise(vec2(along, altitude * 0.9)) * 0.3
  lit = rgb(0.36, 0.13, 0.08) * light.on(normal) * bands
  haze(light)
    .mix(lit, (0.14 + range * 0.14) * (0.6 + smoothstep(0, 14, altitude) * 0.4))
    .with_alpha(coverage)
}

fn haze(light: Daylight) -> Rgb { light.horizon * 0.62 + light.zenith * 0.36 }

// The flat sand, from the horizon to the bottom of the window. `sunlit` is 0 in the rock's shadow.
pub fn floor_at(at: Vec2, light: Daylight, sunlit: F32) -> Rgb {
  // This is 1 at the foot of the rock, and grows toward the horizon.
  distance = (horizon_y + 3) / (horizon_y + 3 - at.y)
  ground = vec2((at.x - 128) * distance.sqrt(), distance.ln() * 110)
  swell = rough_noise(ground * 0.03) - rough_noise(ground * 0.03 + vec2(0.12, 0.08))
  ripple =
    sin(ground.x * 0.7 + ground.y * 0.9 + noise(ground * 0.12) * 9) * smoothstep(1.1, 0.4, distance)
  normal = vec3(swell * 1.3 + ripple * 0.1, 0.8, 0.45 + swell * 0.5).normalize_or_zero()
  scrub = smoothstep(0.8, 0.86, noise(ground * vec2(0.4, 0.3)))
    * smoothstep(0.45, 0.7, noise(ground * 0.04))
  color = sand_color.mix(rgb(0.1, 0.09, 0.04), scrub * smoothstep(1.1, 1.6, distance) * 0.8)
  haze(light).mix(
    color * light.on(normal, sunlit) * (0.7 + ripple * 0.035 + swell * 0.3),
    exp(-max(distance - 1, 0) * 0.2),
  )
}
