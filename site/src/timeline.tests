import shading { Vec2, vec2 }
import ./block { Block }
import ./designs { Design }
import ./landscape { Tally }
import ./sketch { cell, gateway }
import ./world { are_same_moment }

fn play(edit time: Timeline, seconds: Int, is_drawing: Bool = false) {
  for _ in 0..seconds * 60 { time.step(is_drawing) }
}

fn drag(edit time: Timeline, tool: Tool, from: Vec2, to: Vec2) {
  time.respond(Move.of(Stroke { tool, from, to }))
}

fn dab(edit time: Timeline, tool: Tool, at: Vec2) { drag(edit time, tool, at, at) }

fn go(edit time: Timeline, notch: Int) { time.respond(:seek([:to(notch)])) }

fn sweep(edit time: Timeline) { time.respond(:sweep) }

fn ledger(time: Timeline) -> List<Int> {
  Tally { standing, loose, departed } = time.now.world.land.tally()
  [standing, loose, departed]
}

test "the Arch's first minute can be gone back through, and a cut in it replayed or taken back" {
  set_time_limit(5m)
  var time = Timeline(World.of(:arch))
  play(edit time, 61)
  for (second, figures) in [
    (30, [167_625, 48_192, 937]),
    (60, [127_998, 80_422, 8_334]),
    (0, [216_754, 0, 0]),
  ] {
    go(edit time, second)
    expect ledger(time) == figures and time.dial().furthest == 61
  }

  go(edit time, 30)
  drag(edit time, :chisel, vec2(0, 20), vec2(128, 20))
  expect ledger(time) == [163_087, 52_730, 937] and time.dial().furthest == 30
  play(edit time, 2)
  fallen = copy time.now.world
  expect ledger(time)[0] < 100_000
  play(edit time, 1)

  go(edit time, 30)
  expect ledger(time) == [167_625, 48_192, 937]
  play(edit time, 2)
  expect time.is_in_past() and are_same_moment(time.now.world, fallen)

  go(edit time, 30)
  drag(edit time, :chisel, vec2(128, 110), vec2(128, 95))
  expect ledger(time) == [167_234, 48_583, 937]
  play(edit time, 2)
  expect ledger(time)[0] > 160_000 and not time.is_in_past()
}

test "a cut at the furthest moment has a notch of its own, after the second that takes it back" {
  var time = Timeline(World(gateway()))
  second = each(0, 1)
  play(edit time, second)
  whole = copy time.now.world
  expect time.dial() == Dial { first: 0, furthest: second, last: second, notch: second }

  dab(edit time, :chisel, vec2(104, 10))
  cut = copy time.now.world
  expect time.dial() == Dial { first: 0, furthest: second, last: second + 1, notch: second + 1 }
  expect time.dial().second() == second

  go(edit time, second)
  expect are_same_moment(time.now.world, whole)
  if each(true, false) { go(edit time, second + 1) } else { time.step(false) }
  expect are_same_moment(time.now.world, cut) and not time.is_in_past()
}

fn hold(edit time: Timeline, tool: Tool, seconds: Int) {
  for _ in 0..seconds * 60 {
    dab(edit time, tool, vec2(128, 80))
    time.step(false)
  }
}

test "wind, rain, a wait and the Breeze switch are all replayed, whichever tool is picked" {
  set_time_limit(5m)
  var time = Timeline(World.of(:arch)), seconds = List<World>()
  for second in 0..41 {
    seconds.push(time.now.world)
    if second == 25 { time.respond(:switch_breeze) }
    match second {
      5..=7 => hold(edit time, :wind, 1)
      10..=12 => hold(edit time, :rain, 1)
      else => play(edit time, 1, is_drawing: 15 <= second < 20)
    }
  }

  go(edit time, 12)
  expect time.now.world.rain.clouds.size == 1
    and time.now.world.rain.wetness.sum() > 10
    and time.now.is_breezy
  dab(edit time, :chisel, vec2(20, 120))
  dab(edit time, :seam, vec2(20, 120))
  for second in 12..=40 {
    expect are_same_moment(time.now.world, seconds[second]) and time.now.is_breezy == (second <= 25)
    expect time.is_in_past() and time.dial().second() == second
    play(edit time, 1, is_drawing: true)
  }

  expect not time.is_in_past()
  for second in reverse 0..=40 {
    go(edit time, second)
    expect are_same_moment(time.now.world, seconds[second]) and time.now.is_breezy == (second <= 25)
  }

  go(edit time, 12)
  time.respond(:switch_breeze)
  expect time.dial().furthest == 12 and not time.now.is_breezy
}

test "a drawing is fresh again at 0:00, and a stroke at a later moment begins another" {
  set_time_limit(2m)
  var time = Timeline(World(Block {}))
  drag(edit time, :stone, vec2(100, 5), vec2(100, 40))
  dab(edit time, :stone, vec2(180, 70))
  play(edit time, 2, is_drawing: true)
  expect time.dial() == Dial {}

  drawn = copy time.now.world
  play(edit time, 20)
  go(edit time, 0)
  expect are_same_moment(time.now.world, drawn) and time.now.world.shelf == drawn.shelf
  dab(edit time, :stone, vec2(40, 5))
  expect time.now.world.shelf.numbers() == [1] and time.dial() == Dial {}

  first = time.now.world.shelf.block_of(1) else panic("it isn't kept")
  expect first.grains[cell(40, 5)] == 16 and first.grains[cell(180, 70)] == 16
  play(edit time, 20)
  go(edit time, 10)
  standing = ledger(time)[0]
  dab(edit time, :seam, vec2(100, 20))
  expect time.now.world.shelf.numbers() == [2, 1] and time.now.world.shelf.block_of(1) == first
  expect ledger(time) == [standing, 0, 0] and time.dial() == Dial {} and not time.is_in_past()
}

test "going back doesn't undo what another tab has done to the drawings" {
  var time = Timeline(World(Block {}))
  dab(edit time, :stone, vec2(100, 5))
  play(edit time, 2)
  var theirs = copy time.now.world.shelf
  _ = theirs.keep(1, gateway())
  time.restock(theirs)

  go(edit time, 0)
  expect time.now.world.shelf == theirs
  dab(edit time, :stone, vec2(40, 5))
  expect time.now.world.shelf.numbers() == [2, 1] and time.now.world.shelf.block_of(1) == gateway()
}

test "the sandstorm's swap starts an empty timeline, and its block is the same after going back" {
  set_time_limit(5m)
  var time = Timeline(World.of(:hoodoos)), left_alone = World.of(:hoodoos)
  while left_alone.storm < 0.5 {
    left_alone.step(:breezy)
    time.step(false)
  }

  go(edit time, time.dial().furthest - 10)
  while left_alone.blocks_started == 0 { left_alone.step(:breezy) }
  while time.now.world.blocks_started == 0 { time.step(false) }
  expect time.dial() == Dial {} and are_same_moment(time.now.world, left_alone)

  play(edit time, 2)
  go(edit time, 0)
  all = Design.windows.block(1).grains.sum()
  expect ledger(time) == [all, 0, 0] and are_same_moment(time.now.world, left_alone)
}

test "the timeline reaches back ten minutes, and holds no more than that" {
  set_time_limit(10m)
  var time = Timeline(World(Design.plain.block(1)))
  play(edit time, 2 * 60)
  at_two = copy time.now.world
  for second in 121..=720 {
    play(edit time, 1)
    expect time.dial().first == max(second - 600, 0)
    expect time.past.script.size < 600 * 60 + steps_per_round
  }

  for _ in 0..37 { time.step(false) }
  as_left = copy time.now.world
  go(edit time, 0)
  expect time.dial() == Dial { first: 120, furthest: 720, last: 721, notch: 120 }
  expect are_same_moment(time.now.world, at_two)
  go(edit time, 721)
  expect are_same_moment(time.now.world, as_left) and not time.is_in_past()

  // No second is more than a few steps from a snapshot.
  ages = [time.past.start?.age else 0] + time.past.script.filter_map(line => line.mark?.age)
  expect ages.size == 601
  for at, age in ages { expect 0 <= (120 + at) * 60 - age < 5 }
}

test "a sweep at 1:00 can be taken back or replayed, and new heaps gather after it" {
  set_time_limit(5m)
  var time = Timeline(World.of(:arch))
  play(edit time, 60)
  heaped = copy time.now.world
  expect ledger(time) == [127_998, 80_422, 8_334]

  sweep(edit time)
  swept = copy time.now
  expect ledger(time) == [127_998, 3_750, 85_006] and time.dial().second() == 60
  sweep(edit time)
  expect time.now == swept and time.past.script.count(line => line.event is :sweep) == 1

  go(edit time, 60)
  expect are_same_moment(time.now.world, heaped)
  go(edit time, 61)
  expect are_same_moment(time.now.world, swept.world)

  play(edit time, 10)
  later = copy time.now.world
  expect ledger(time) == [118_508, 12_921, 85_325] and later.has_heaps()
  play(edit time, 1)
  go(edit time, 59)
  play(edit time, 11)
  expect time.is_in_past() and are_same_moment(time.now.world, later)
}

test "a sweep in a calm leaves nothing loose, and isn't drawing though Stone is picked" {
  set_time_limit(5m)
  var time = Timeline(World.of(:arch))
  play(edit time, 60)
  time.respond(:switch_breeze)
  play(edit time, 30)
  expect ledger(time) == [127_990, 80_426, 8_338]

  time.step(true)
  sweep(edit time)
  play(edit time, 1, is_drawing: true)
  expect ledger(time) == [127_990, 0, 88_764]
  expect not time.now.is_breezy and time.now.world.shelf.numbers() == []

  time.respond(:start(:start_again))
  expect ledger(time) == [216_754, 0, 0]
}

test "a sweep in the past throws away what came later, unless there's no sand in any heap" {
  set_time_limit(2m)
  var time = Timeline(World(gateway()))
  play(edit time, 5)
  go(edit time, 0)
  sweep(edit time)
  expect time.dial() == Dial { first: 0, furthest: 5, last: 5, notch: 0 }
    and time.now.world.is_fresh

  go(edit time, 3)
  sweep(edit time)
  expect time.dial() == Dial { first: 0, furthest: 3, last: 4, notch: 4 }
}

type Across = Int where 90 <= it <= 170
type Up = Int where 0 <= it <= 45
type Notch = Int where -1 <= it <= 4
type Steps = Int where 1 <= it <= 70

type Deed =
  | touch(Tool, Across, Up)
  | switch_breeze
  | sweep
  | go_to(Notch)
  | watch(Steps, is_drawing: Bool)
  | again

// A plain timeline. `script` is all that has happened to the block since its `start`, `shown` is
// how much of that has been played, and any moment is found by playing it from the start.
data Plain { start: (World, Bool), now: (World, Bool), script: List<Deed> = [], shown: Int = 0 }

fn steps_in(script: [Deed]) -> Int { script.count(deed => deed is :watch(_, _)) }

fn Plain.play_line(edit self) {
  match @script[@shown] {
    :touch(tool, x, y) => @now.0.use(stroke_at(tool, x, y))
    :switch_breeze => @now.1 = not @now.1
    :sweep => @now.0.sweep()
    :watch(_, true) => @now.0.step(:drawing)
    else => @now.0.step(if @now.1 { :breezy } else { :calm })
  }

  @shown += 1
}

fn stroke_at(tool: Tool, x: Int, y: Int) -> Stroke {
  Stroke { tool, from: vec2(F32(x), F32(y)), to: vec2(F32(x), F32(y)) }
}

fn Plain.write(edit self, deed: Deed) {
  @script.truncate(@shown)
  @script.push(deed)
  @play_line()
}

fn Plain.step(edit self, is_drawing: Bool) {
  if @shown < @script.size {
    age = steps_in(@script[..@shown])
    while @shown < @script.size
        and (steps_in(@script[..@shown]) == age or steps_in(@script[@shown..]) == 0) {
      @play_line()
    }
  } else if is_drawing and @now.0.is_fresh {
    @now.0.step(:drawing)
    self = Plain { start: @now, now: @now }
  } else {
    @write(:watch(1, is_drawing))
  }
}

fn Plain.follow(edit self, deed: Deed) {
  match deed {
    :touch(tool, x, y) => {
      var after = copy @now.0
      stroke = stroke_at(tool, x, y)
      if tool.draws { after.draw([stroke]) } else { after.use(stroke) }
      if after == @now.0 and tool != :rain { return }
      if tool.draws {
        self = Plain { start: (after, @now.1), now: (after, @now.1) }
      } else {
        @write(deed)
      }
    }
    :switch_breeze => @write(deed)
    :sweep => if @now.0.land.sand.heaps.columns.any(grains => grains > 0) { @write(deed) }
    :go_to(notch) => {
      (@now, @shown) = (@start, 0)
      while @shown < @script.size and steps_in(@script[..@shown]) < notch * 60 { @play_line() }
    }
    :watch(steps, is_drawing) => for _ in 0..steps { @step(is_drawing) }
    :again => {
      @now.0.respond(:start_again)
      self = Plain { start: @now, now: @now }
    }
  }
}

test "the timeline agrees with a plain one that always plays from the start" (
  deeds: List<Deed>,
  has_heap: Bool,
) {
  set_time_limit(10m)
  var time = Timeline(World(gateway()))
  var plain = Plain { start: (time.now.world, true), now: (time.now.world, true) }

  // The breeze takes seconds to make a heap to sweep, but a nick at the foot makes one at once.
  nick: List<Deed> = if has_heap { [:touch(:chisel, 99, 1)] } else { [] }
  for deed in nick + [Deed.watch(65, false)] + deeds.first_items(10) {
    plain.follow(deed)
    match deed {
      :touch(tool, x, y) => time.respond(Move.of(stroke_at(tool, x, y)))
      :switch_breeze => time.respond(:switch_breeze)
      :sweep => sweep(edit time)
      :go_to(notch) => go(edit time, notch)
      :watch(steps, is_drawing) => for _ in 0..steps { time.step(is_drawing) }
      :again => time.respond(:start(:start_again))
    }

    expect are_same_moment(time.now.world, plain.now.0)
      and time.now.world.shelf == plain.now.0.shelf
    expect time.now.is_breezy == plain.now.1
      and time.is_in_past() == (plain.shown < plain.script.size)
    expect time.now.age == steps_in(plain.script[..plain.shown])
    expect time.dial().furthest == steps_in(plain.script) / 60
    expect ledger(time).sum() == time.now.world.land.original
  }
}

test "a leveled block waits for the Breeze to bring its sandstorm" {
  set_time_limit(5m)
  var time = Timeline(World.of(:arch))
  time.respond(:switch_breeze)
  drag(edit time, :chisel, vec2(0, 2), vec2(255, 2))
  play(edit time, 90)
  expect ledger(time) == [0, 216_754, 0] and time.storm() == 0

  time.respond(:switch_breeze)
  play(edit time, 4)
  expect time.storm() > 0.5 and time.now.world.blocks_started == 0
  play(edit time, 2)
  expect time.now.world.land.original == 296_125
}

test "no sandstorm comes for the Plain block, though nothing of it stands" {
  set_time_limit(5m)
  var time = Timeline(World.of(:arch))
  time.respond(:start(:show(:plain)))
  drag(edit time, :chisel, vec2(0, 2), vec2(255, 2))
  play(edit time, 100)
  expect ledger(time)[0] == 0 and ledger(time).sum() == 258_474 and time.storm() == 0
}
