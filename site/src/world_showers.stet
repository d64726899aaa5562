// The showers that come with the breeze.
part of world

// Now and then a shower crosses from left to right by itself.
fn World.send_shower(edit self) {
  x = (modulo(@time(), 130) - 85) * 24
  if -60 < x < 320 { @rain.pour(vec2(x, 95), is_natural: true) }
}
