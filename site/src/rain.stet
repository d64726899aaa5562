// Rain. It falls from small clouds, runs down the face of the rock, and leaves it wet for a while.
import shading { Vec2, vec2 }
import ./dice { Dice }
import ./grid { Layer }
import ./heaps { Heaps }
import ./patch { Patch }
import ./stone { Grains }
import ./wind { Wind }

pub const cloud_radius: F32 = 17

// A cloud hangs above `target`, which is where its rain strikes. `strength` grows to 1 while it has
// `seconds_left`, and then fades. It `is_natural` if it's a shower's, and not the viewer's.
pub data Cloud { target: Vec2, strength: F32 = 0, seconds_left: F32 = 0, is_natural: Bool = false }

// A cloud keeps in sight if it can, but rises to rain on the tallest rock.
pub fn Cloud.height(self) -> F32 { (@target.y + 16).clamp(116, grid.height + 2) }

fn Cloud.is_near(self, point: Vec2) -> Bool { (@target.x - point.x).abs() < cloud_radius * 1.5 }

// A drop falls in front of the rock until it's as low as `strikes_at`. It then runs down the face
// until its `water` is used up, or it drips off an edge.
pub data Drop {
  at: Vec2,
  velocity: Vec2,
  strikes_at: F32,
  water: F32 = 1,
  is_running: Bool = false,
  is_natural: Bool = false,
}

// `wetness` runs from 0 to 1, and `viewer_wetness` is what it would be without the natural showers.
pub type Rain {
  pub readonly clouds: List<Cloud> = [],
  pub readonly drops: List<Drop> = [],
  pub readonly wetness: Layer<F32> = grid.layer<F32>(0),
  pub readonly viewer_wetness: Layer<F32> = grid.layer<F32>(0),
  dice: Dice = Dice(),
}

pub fn Rain.new() -> Rain { Rain {} }

// Keeps it raining on a place for a moment longer.
pub fn Rain.pour(edit self, target: Vec2, is_natural: Bool = false) {
  claim @clouds.any(cloud => identical(cloud.target, target) and cloud.is_natural == is_natural)

  // The viewer and the showers never move each other's clouds.
  claim every at, cloud in old @clouds {
    cloud.is_natural == is_natural or identical(@clouds[at], cloud)
  }

  found = @clouds.find_where(cloud => cloud.is_natural == is_natural and cloud.is_near(target))
  if found is some(near) {
    (@clouds[near].target, @clouds[near].seconds_left) = (target, 0.4)
  } else {
    @clouds.push(Cloud { target, seconds_left: 0.4, is_natural })
  }
}

pub fn Rain.step(edit self, seconds: F32, wind: Wind, rock: Grains, sand: Heaps) {
  for edit cloud in @clouds {
    cloud.seconds_left -= seconds
    cloud.strength =
      min(cloud.strength + seconds * (if cloud.seconds_left > 0 { 3 } else { -1 }), 1)
    for _ in 0..9 {
      if @dice.roll() < cloud.strength * seconds * 50 { @drops.push(cloud.new_drop(edit @dice)) }
    }
  }

  @clouds.retain(cloud => cloud.strength > 0)
  for edit drop in @drops {
    drop.step(seconds, wind, rock)
    if drop.is_running and grid.cell_at(drop.at) is some(cell) {
      soak(edit @wetness[cell], seconds)
      if not drop.is_natural { soak(edit @viewer_wetness[cell], seconds) }
    }
  }

  @drops.retain(drop => drop.water > 0 and drop.at.y > sand.height_at(drop.at.x))
}

fn soak(edit wet: F32, seconds: F32) { wet = min(wet + seconds * 4, 1) }

const falling_speed: F32 = 120

fn Cloud.new_drop(self, edit dice: Dice) -> Drop {
  x = @target.x + (dice.roll() - dice.roll()) * cloud_radius
  Drop {
    at: vec2(x, @height() - dice.roll() * 3),
    velocity: vec2(0, -falling_speed),
    strikes_at: @target.y + dice.roll() * 22 - 6,
    is_natural: @is_natural,
  }
}

// Running water turns toward the thinner rock, so it deepens its own channels.
fn Drop.step(edit self, seconds: F32, wind: Wind, rock: Grains) {
  @is_running = false
  if @at.y < @strikes_at and grid.cell_at(@at) is some(cell) and rock[cell] > 0 {
    @is_running = true
    @velocity = vec2(F32(rock[cell - 1] - rock[cell + 1]).clamp(-2, 2) * 3, -16)
    @water -= seconds * 0.7
  } else {
    @velocity = @velocity.mix(vec2(wind.at(@at).x * 0.4, -falling_speed), seconds * 2)
  }

  @at += @velocity * seconds
}

const drying_seconds: F32 = 7

pub fn Rain.dry(edit self, seconds: F32) {
  lost = seconds / drying_seconds
  for edit wet in @wetness { wet = max(wet - lost, 0) }
  for edit wet in @viewer_wetness { wet = max(wet - lost, 0) }
}

pub type PackedRain {
  pub readonly source: ProofOnly<Rain>,
  clouds: List<Cloud>,
  drops: List<Drop>,
  wetness: Patch<F32>,
  viewer_wetness: Patch<F32>,
  dice: Dice,
}
  claim identical(@clouds, @source.clouds) and identical(@drops, @source.drops)
  claim identical(@wetness.source, @source.wetness)
  claim identical(@viewer_wetness.source, @source.viewer_wetness) and @dice == @source.dice

pub fn Rain.packed(self, earlier: read PackedRain?) -> PackedRain {
  claim identical(result.source, self)

  PackedRain {
    source: proof_only(self),
    clouds: @clouds,
    drops: @drops,
    wetness: Patch(@wetness, earlier?.wetness, (a, b) => a.bits() == b.bits()),
    viewer_wetness: Patch(@viewer_wetness, earlier?.viewer_wetness, (a, b) => a.bits() == b.bits()),
    dice: @dice,
  }
}

pub fn PackedRain.unpacked(self) -> Rain {
  claim identical(result, @source)

  Rain {
    clouds: @clouds,
    drops: @drops,
    wetness: @wetness.unpacked(),
    viewer_wetness: @viewer_wetness.unpacked(),
    dice: @dice,
  }
}
