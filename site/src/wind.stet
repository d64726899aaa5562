// The wind: a breeze from the left that comes in waves, and the gusts that the viewer adds to it.
import shading { Vec2, modulo, noise, smoothstep, vec2 }
import ./points { Points }

// The wind is worked out at the nodes of a coarse net, and blended between them.
const spacing: F32 = 8
const net_left: F32 = -64
const net_width = 49
const net_height = 22

// The breeze starts over after this long, since an F32 clock that ran for days would stop.
const repeat_seconds: F32 = 3600

const gust_radius: F32 = 22
const gust_seconds: F32 = 0.9

// `strength` fades from 1 to 0, and `seed` makes each one look different.
pub data Gust { at: Vec2, velocity: Vec2, seed: u32, strength: F32 = 1 }

pub type Wind {
  pub readonly gusts: List<Gust> = [],
  net: List<Vec2> = List.filled(net_width * net_height, Vec2.zero()),
  time: F32 = 0,
  last_seed: u32 = 0,
}

pub fn Wind.new() -> Wind { Wind {} }

pub fn Wind.blow(edit self, at: Vec2, velocity: Vec2) {
  @last_seed = @last_seed +% 1
  @gusts.push(Gust { at, velocity, seed: @last_seed })
}

// Stills the air until the next step, when the breeze goes on as it would have.
pub fn Wind.drop_gusts(edit self) {
  @gusts.clear()
  @net.fill(Vec2.zero())
}

// `breeze` is the breeze's usual speed, in cells a second.
pub fn Wind.step(edit self, seconds: F32, breeze: F32) {
  @time = modulo(@time + seconds, repeat_seconds)
  for edit gust in @gusts {
    gust.at += gust.velocity * (seconds * 0.3)
    gust.strength -= seconds / gust_seconds
  }

  @gusts.retain(gust => gust.strength > 0)
  for node in 0..@net.size {
    at = vec2(net_left + F32(node % net_width) * spacing, F32(node / net_width) * spacing)
    @net[node] = @breeze_at(at) * breeze + @gusts_at(at)
  }
}

fn Wind.breeze_at(self, at: Vec2) -> Vec2 {
  wave = smoothstep(0.3, 0.9, noise(vec2(at.x * 0.009 - @time * 0.3, at.y * 0.012 + @time * 0.05)))
  eddy = noise(vec2(at.x * 0.035 - @time * 0.8, at.y * 0.035 + 40)) - 0.45
  vec2(1, eddy * 1.2) * (0.5 + wave * 1.4)
}

// Gusts that overlap blow no harder than the strongest of them.
fn Wind.gusts_at(self, at: Vec2) -> Vec2 {
  var sum = Vec2.zero(), fastest: F32 = 0
  for gust in @gusts {
    offset = at - gust.at
    if offset.length_squared() > gust_radius * gust_radius { continue }
    felt = gust.velocity * (gust.strength * smoothstep(gust_radius, 0, offset.length()))
    sum += felt
    fastest = max(fastest, felt.length())
  }

  sum.normalize_or_zero() * fastest
}

// The wind's velocity. Beyond the net, it's the same as at the nearest edge.
pub fn Wind.at(self, point: Vec2) -> Vec2 {
  x = ((point.x - net_left) / spacing).clamp(0, net_width - 1)
  y = (point.y / spacing).clamp(0, net_height - 1)
  (column, row) = (x.to_int_clamped(0, net_width - 2), y.to_int_clamped(0, net_height - 2))
  node = row * net_width + column
  lower = @net[node].mix(@net[node + 1], x - F32(column))
  upper = @net[node + net_width].mix(@net[node + net_width + 1], x - F32(column))
  lower.mix(upper, y - F32(row))
}

// `rest` is the wind without its net.
pub type PackedWind { pub readonly source: ProofOnly<Wind>, rest: Wind, net: Points }
  claim identical(@rest, Wind { ..@source, net: [] }) and identical(@net.source, @source.net)

pub fn Wind.packed(self) -> PackedWind {
  claim identical(result.source, self)

  PackedWind { source: proof_only(self), rest: Wind { ..self, net: [] }, net: Points(@net) }
}

pub fn PackedWind.unpacked(self) -> Wind {
  claim identical(result, @source)

  Wind { ..@rest, net: @net.unpacked() }
}
