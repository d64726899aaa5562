// The showers that come with the breeze.
part of world

// They're far enough apart that a block is mostly dry, and still sees a few in its life.
const seconds_between_showers: F32 = 130

// The first reaches the grid's left edge at this time, so the viewer sees the wind at work before
// it.
const first_shower_second: F32 = 85

// In cells a second. It takes a shower about eleven seconds to cross the grid.
const shower_speed: F32 = 24

// A shower begins and ends well outside the grid, so that its cloud drifts in and out fully grown.
const shower_start: F32 = -60
const shower_end: F32 = 320

// Its rain is aimed at about the top of a ready-made block, and runs down the face from there.
const shower_height: F32 = 95

// Now and then a shower crosses from left to right by itself.
fn World.send_shower(edit self) {
  x = (modulo(@time(), seconds_between_showers) - first_shower_second) * shower_speed
  if shower_start < x < shower_end { @rain.pour(vec2(x, shower_height), is_natural: true) }
}
