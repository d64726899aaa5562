import shading { Vec2, vec2 }
import ./block { Block }
import ./designs { Design }
import ./landscape { Tally }
import ./sketch { cell, gateway }
import ./tools { Tool }
import ./world { are_same_moment }

fn play(edit time: Timeline, seconds: Int, is_drawing: Bool = false) {
  for _ in 0..seconds * 60 { time.step(is_drawing) }
}

fn drag(edit time: Timeline, tool: Tool, from: Vec2, to: Vec2) {
  time.respond([:strokes([Stroke { tool, from, to }])], none)
}

fn dab(edit time: Timeline, tool: Tool, at: Vec2) { drag(edit time, tool, at, at) }

fn go(edit time: Timeline, notch: Int) { time.respond([:go_to(notch)], none) }

fn ledger(time: Timeline) -> List<Int> {
  Tally { standing, loose, departed } = time.world.land.tally()
  [standing, loose, departed]
}

test "the Arch's first minute can be gone back through, and a cut in it replayed or taken back" {
  set_time_limit(5m)
  var time = Timeline(World.of(:arch))
  play(edit time, 61)
  for (second, figures) in [
    (30, [167_625, 48_192, 937]),
    (60, [127_998, 80_422, 8_334]),
    (0, [216_754, 0, 0]),
  ] {
    go(edit time, second)
    expect ledger(time) == figures and time.dial().furthest == 61
  }

  go(edit time, 30)
  drag(edit time, :chisel, vec2(0, 20), vec2(128, 20))
  expect ledger(time) == [163_087, 52_730, 937] and time.dial().furthest == 30
  play(edit time, 2)
  fallen = copy time.world
  expect ledger(time)[0] < 100_000
  play(edit time, 1)

  go(edit time, 30)
  expect ledger(time) == [167_625, 48_192, 937]
  play(edit time, 2)
  expect time.is_in_past() and are_same_moment(time.world, fallen)

  go(edit time, 30)
  drag(edit time, :chisel, vec2(128, 110), vec2(128, 95))
  expect ledger(time) == [167_234, 48_583, 937]
  play(edit time, 2)
  expect ledger(time)[0] > 160_000 and not time.is_in_past()
}

test "a cut at the furthest moment has a notch of its own, after the second that takes it back" {
  var time = Timeline(World(gateway()))
  second = each(0, 1)
  play(edit time, second)
  whole = copy time.world
  expect time.dial() == Dial { first: 0, furthest: second, last: second, notch: second }

  dab(edit time, :chisel, vec2(104, 10))
  cut = copy time.world
  expect time.dial() == Dial { first: 0, furthest: second, last: second + 1, notch: second + 1 }
  expect time.dial().second() == second

  go(edit time, second)
  expect are_same_moment(time.world, whole)
  if each(true, false) { go(edit time, second + 1) } else { time.step(false) }
  expect are_same_moment(time.world, cut) and not time.is_in_past()
}
