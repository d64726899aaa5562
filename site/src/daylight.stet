// The time of day, and the light that it casts on everything.
import math { pi }
import shading { Rgb, Vec3, cos, rgb, modulo, sin, smoothstep, tanh, vec3 }

const day_seconds: F32 = 190
const night_seconds: F32 = 50

// The page opens a little after sunrise, when the shadows are long.
const opening_seconds: F32 = 26

// `toward` points at the sun or the moon, with z toward the viewer. `direct` is that light, and
// `zenith` and `horizon` are the colors of the sky. `night` runs from 0 to 1.
pub data Daylight { toward: Vec3, direct: Rgb, zenith: Rgb, horizon: Rgb, night: F32, time: F32 }

pub fn Daylight.at(time: F32) -> Daylight {
  clock = modulo(time + opening_seconds, day_seconds + night_seconds)
  is_day = clock < day_seconds

  // The sun crosses from left to right, and the moon comes back the other way.
  progress = if is_day { clock / day_seconds } else { 1 - (clock - day_seconds) / night_seconds }
  rise = sin(progress * pi)
  toward = vec3(-tanh(cos(progress * pi) * 7), 0.14 + rise * 0.48, 0.55).normalize_or_zero()
  day = if is_day { smoothstep(0, 0.6, rise) } else { 0 }
  night = if is_day { 0 } else { smoothstep(0, 0.7, rise) }
  sun = rgb(2.6, 0.85, 0.3).mix(rgb(1.95, 1.6, 1.2), day) * smoothstep(0, 0.12, rise)
    * (1 - rise.powi(4) * 0.2)
  Daylight {
    toward,
    direct: if is_day { sun } else { rgb(0.17, 0.26, 1.5) * night },
    zenith: rgb(0.05, 0.06, 0.2)
      .mix(rgb(0.03, 0.16, 0.52), day)
      .mix(rgb(0.003, 0.007, 0.03), night),
    horizon: rgb(0.95, 0.36, 0.22).mix(rgb(0.8, 0.78, 0.8), day).mix(rgb(0.025, 0.04, 0.1), night),
    night,
    time,
  }
}

// The light on a surface that faces this way. `sunlit` is how much of the direct light reaches it,
// and `open` is how much of its surroundings it can see.
pub fn Daylight.on(self, normal: Vec3, sunlit: F32 = 1, open: F32 = 1) -> Rgb {
  from_sky = (@zenith * 0.55 + @horizon * 0.2) * (0.65 + normal.y * 0.35)

  // Sunlight that bounces off the sand is what makes the underside of an arch glow.
  from_sand = @direct * rgb(0.2, 0.11, 0.05) * (0.55 - normal.y * 0.45)
  @direct * (max(normal.dot(@toward), 0) * sunlit) + (from_sky + from_sand) * open
}

// Dust, grains and wisps have no one face, so they're lit as if they faced the viewer and leaned
// back a little toward the sky.
const airborne_normal = vec3(0, 0.45, 0.89)

pub fn Daylight.in_air(self) -> Rgb { @on(airborne_normal) }

// Rolls bright colors off gently, as film does.
pub fn develop(light: Rgb) -> Rgb {
  light.map(amount => (1 - (max(amount, 0) * -1.45).exp()).pow(1.15))
}
