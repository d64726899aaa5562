// The landscape and its weather, moving through time.
import shading { Vec2, vec2 }
import ./block { Block }
import ./daylight { Daylight }
import ./landscape { Landscape }
import ./tools { Stroke }
import ./wind { Wind }

pub const step_seconds: F32 = 1.0 / 60

// Loose things move at every step, but the rock changes slowly enough to be weathered less often.
const steps_per_round = 5

const breeze: F32 = 13
const gust_speed: F32 = 95

// `revision` changes whenever the rock may have, so that the page knows when to copy it to the GPU.
pub type World {
  pub readonly land: Landscape,
  pub readonly wind: Wind = Wind(),
  pub readonly revision: Int = 0,
  steps: Int = 0,
  aim: Vec2 = vec2(1, 0),
}

pub fn World.new(block: Block) -> World { World { land: Landscape(block) } }

pub fn World.light(self) -> Daylight { Daylight.at(F32(@steps) * step_seconds) }

pub fn World.apply(edit self, stroke: Stroke) {
  match stroke.tool {
    :wind => @blow(stroke)
    :chisel => {
      @land.smash(stroke.cells())
      @revision += 1
    }
  }
}

// The wind turns to follow the pointer, and keeps its aim while that's held still.
fn World.blow(edit self, stroke: Stroke) {
  @aim = (@aim * 3 + stroke.to - stroke.from).normalize() else @aim
  @wind.blow(stroke.to, @aim * gust_speed)
}

pub fn World.step(edit self) {
  @steps += 1
  @wind.step(step_seconds, breeze)
  @land.step(step_seconds, @wind)
  if @steps % steps_per_round == 0 {
    @land.weather(@wind)
    @revision += 1
  }
}
