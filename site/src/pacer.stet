// Turns the time between frames into steps of the world, which are all one length at any speed.
import ./world

const step_seconds = F64(world.step_seconds)

// A screen's frames are often just as long as a step, give or take a little. With no time in hand,
// one would then get no step and the next would get two. So the pacer starts this many steps ahead.
const head_start = 0.25

// A hidden tab gets no frames, and a slow device gets few. Catching up would only make the next
// frame slower still, so at 1× and below a frame gets no more steps than this, and the rest of its
// time is let go. That keeps pace down to 15 frames a second.
const most_steps = 4.0

// `last_frame` is in milliseconds. The `unspent` seconds of age are too few to make a step.
pub type Pacer { last_frame: F64, unspent: F64 = head_start * step_seconds }

pub fn Pacer.new(first_frame: F64) -> Pacer { Pacer { last_frame: first_frame } }

// How many steps to take in the frame that comes at `now`. The `pace` is 1 at the usual speed.
pub fn Pacer.steps_for(edit self, now: F64, pace: F64, is_paused: Bool) -> Int {
  seconds = (now - replace(edit @last_frame, now)) / 1000
  if is_paused { return 0 }

  most_seconds = (most_steps + head_start) * max(pace, 1) * step_seconds
  @unspent = min(@unspent + seconds * pace, most_seconds)
  var steps = 0
  while @unspent >= step_seconds {
    @unspent -= step_seconds
    steps += 1
  }

  steps
}
