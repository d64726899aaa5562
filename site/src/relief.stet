// A picture of how far the rock stands toward the viewer, from which its shading is worked out.
import graphics { Texture }
import math { tau }
import shading { Camera2d, Rgb, Vec2, Vec3, direction, saturate, smoothstep, vec2, vec3 }
import ./daylight { Daylight }

pub data Relief { heights: Texture, camera: Camera2d }

pub fn Relief.pixel_size(self) -> F32 { @camera.size.x / F32(@heights.width) }

fn Relief.height(self, at: Vec2) -> F32 {
  uv = (at - @camera.top_left) / @camera.size
  if 0 <= uv.x <= 1 and 0 <= uv.y <= 1 { @heights.sample(uv).r } else { 0 }
}

// The light on the face of the rock.
pub fn Relief.light_at(self, at: Vec2, light: Daylight) -> Rgb {
  height = @height(at)
  light.on(@normal(at), @sunlit(at, height, light.toward), @openness(at, height))
}

fn Relief.normal(self, at: Vec2) -> Vec3 {
  reach: F32 = 0.3
  across = @height(at - vec2(reach, 0)) - @height(at + vec2(reach, 0))
  up = @height(at - vec2(0, reach)) - @height(at + vec2(0, reach))
  vec3(across, up, 2 * reach).normalize_or_zero()
}

// Walks toward the sun, and sees how nearly the rock gets in the way.
fn Relief.sunlit(self, at: Vec2, height: F32, toward: Vec3) -> F32 {
  var sunlit: F32 = 1
  for step in 1..=10 {
    distance = F32(step * step) * 0.2 + 0.5
    clearance = height + toward.z * distance - @height(at + toward.xy() * distance)
    sunlit = min(sunlit, smoothstep(-0.16, 0.16, clearance / distance))
  }

  sunlit
}

// A hollow sees less of the sky than a knob does.
fn Relief.openness(self, at: Vec2, height: F32) -> F32 {
  var shut_in: F32 = 0
  for k in 0..8 {
    distance = 2 + F32(k) * 1.2
    shut_in += saturate(
      (@height(at + direction(F32(k) * tau * 0.382) * distance) - height) / distance
    )
  }

  1 - shut_in * 0.12
}

// How much sun reaches a point of the floor. The shadow lies behind the rock, and is its outline,
// slanted and foreshortened.
pub fn Relief.sunlit_floor(self, at: Vec2, toward: Vec3) -> F32 {
  if at.y < 0 { return 1 }
  behind = at.y * 5 / toward.z
  blur = vec2(0.4 + behind * 0.025, 0)
  caster = vec2(at.x, 0) + toward.xy() * behind
  1
    - (
      saturate(@height(caster - blur)) + saturate(@height(caster))
        + saturate(@height(caster + blur))
    ) / 3
}
