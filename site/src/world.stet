// The landscape and its weather, moving through time.
import shading { Vec2, modulo, vec2 }
import ./block { Block }
import ./daylight { Daylight }
import ./landscape { Landscape }
import ./rain { Rain }
import ./tools { Stroke }
import ./wind { Wind }

pub const step_seconds: F32 = 1.0 / 60

// Loose things move at every step, but the rock changes slowly enough to be weathered less often.
const steps_per_round = 5

const breeze: F32 = 13
const gust_speed: F32 = 95

// `revision` changes whenever the rock may have, so that the page knows when to copy it to the GPU.
pub type World {
  pub readonly land: Landscape,
  pub readonly wind: Wind = Wind(),
  pub readonly rain: Rain = Rain(),
  pub readonly revision: Int = 0,
  steps: Int = 0,
  aim: Vec2 = vec2(1, 0),
}

pub fn World.new(block: Block) -> World { World { land: Landscape(block) } }

fn World.time(self) -> F32 { F32(@steps) * step_seconds }

pub fn World.light(self) -> Daylight { Daylight.at(@time()) }

pub fn World.apply(edit self, stroke: Stroke) {
  match stroke.tool {
    :wind => @blow(stroke)
    :rain => @rain.pour(stroke.to)
    :chisel => {
      @land.smash(stroke.cells())
      @revision += 1
    }
  }
}

// The wind turns to follow the pointer, and keeps its aim while that's held still.
fn World.blow(edit self, stroke: Stroke) {
  @aim = (@aim * 3 + stroke.to - stroke.from).normalize() else @aim
  @wind.blow(stroke.to, @aim * gust_speed)
}

pub fn World.step(edit self) {
  @steps += 1
  @wind.step(step_seconds, breeze)
  @send_shower()
  @rain.step(step_seconds, @wind, @land.rock.standing, @land.sand.heaps)
  @land.step(step_seconds, @wind)
  if @steps % steps_per_round == 0 {
    @land.weather(@wind, @rain.wetness)
    @rain.dry(step_seconds * steps_per_round)
    @revision += 1
  }
}

// Now and then a shower crosses from left to right by itself.
fn World.send_shower(edit self) {
  x = (modulo(@time(), 130) - 85) * 24
  if -60 < x < 320 { @rain.pour(vec2(x, 95)) }
}
