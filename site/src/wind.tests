// A wind that's the same everywhere, until it's stepped.
pub fn even(velocity: Vec2) -> Wind { Wind { net: List.filled(net_width * net_height, velocity) } }

test "a gust blows where it's made and the way that it's aimed, and then dies away" {
  var wind = Wind()
  wind.blow(vec2(100, 40), vec2(-80, 0))
  wind.step(0.02, 0)
  expect wind.at(vec2(100, 40)).x < -60 and wind.at(vec2(100, 40)).y == 0
  expect wind.at(vec2(100, 80)) == Vec2.zero() and wind.at(vec2(140, 40)) == Vec2.zero()

  wind.step(1, 0)
  expect wind.at(vec2(90, 40)) == Vec2.zero()
}

test "the breeze blows from the left everywhere, even far outside the net" (x: i16, y: i16) {
  var wind = Wind()
  wind.step(0.02, 10)
  expect 4.9 <= wind.at(vec2(F32(x), F32(y))).x <= 19.1
}

test "the breeze still comes in waves when the page has been open for a week" {
  var wind = Wind { time: 7 * 24 * 3600 }
  wind.step(1.0 / 60, 10)
  before = wind.at(vec2(128, 60))
  for _ in 0..60 { wind.step(1.0 / 60, 10) }
  expect wind.at(vec2(128, 60)) != before
}

type Minutes = Int where 0 <= it <= 365 * 24 * 60

test "however long the page has been open, the breeze keeps changing gently" (minutes: Minutes) {
  var wind = Wind()
  wind.step(F32(minutes * 60 + 30), 10)
  for _ in 0..10 {
    before = wind.at(vec2(128, 60))
    wind.step(1.0 / 60, 10)
    expect 0 < (wind.at(vec2(128, 60)) - before).length() < 1
  }
}
