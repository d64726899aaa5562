// The world and its past. The same events always lead from a state to the same next one, so the
// past is kept as a script of them, with a mark for each second to start from.
import ./moves { Move, Seek }
import ./shelf { Shelf }
import ./state { Event, Mark, State }
import ./tools { Stroke, Tool }
import ./world { Request, World, steps_per_round, steps_per_second }

const reach_seconds = 10 * 60

// An event, and the states that really came before and after it. Only proofs can see those two,
// but a `mark` keeps the second.
type Line { event: Event, before: ProofOnly<State>, after: ProofOnly<State>, mark: Box<Mark>? }
  claim @before.leads_to(@event, @after)
  claim if @mark is some(kept) { identical(kept.source, @after) and @event is :step(_) }

// The `script` leads from `start` to the furthest moment, and `played` of its lines lead to the
// present one. While the viewer is in the past, `end` keeps the furthest moment as they left it.
data Past {
  start: Mark? = none,
  script: List<Line> = [],
  played: Int = 0,
  end: Mark? = none,
  has_gone_back: Bool = false,
}

pub type Timeline { pub readonly now: State, past: Past = Past {} }
  claim 0 <= @past.played <= @past.script.size
    and (@past.end is not none or @past.played == @past.script.size)
  claim @past.start is not none or (@past.script.is_empty() and @past.end is none)
  // However the viewer has come to this point of the script, it's just as it was the first time.
  claim if @past.start is some(first) {
    @now.is_same_as(state_at(first, @past.script, @past.played))
  }
  claim if @past.start is some(first) and @past.end is some(last) {
    last.source.is_same_as(state_at(first, @past.script, @past.script.size))
  }
  claim if @past.start is some(first) {
    every at, line in @past.script { line.before.is_same_as(state_at(first, @past.script, at)) }
  }
  // All of it is about the block that's there now.
  claim if @past.start is some(first) { @now.world.has_block_of(first.source.world) }
  claim every line in @past.script { @now.world.has_block_of(line.after.world) }
  // Going back and replaying never change a drawing, or the list of them.
  claim every method except [restock, respond, draw] { @now.world.shelf == old @now.world.shelf }

// What the first so many lines led to, when they really happened.
spec fn state_at(start: Mark, script: [Line], lines: Int) -> State {
  require 0 <= lines <= script.size

  if lines == 0 { start.source } else { script[lines - 1].after }
}

pub fn Timeline.new(take world: World) -> Timeline { Timeline { now: State { world } } }

// Empties a timeline, and makes this moment its 0:00. In a pause a sandstorm couldn't blow over,
// and would hide the block.
fn start_afresh(edit now: State, edit past: Past, is_paused: Bool = false) {
  (now.age, past) = (0, Past {})
  if is_paused { now.world.clear_storm() }
}

pub fn Timeline.is_in_past(self) -> Bool { @past.end is not none }

spec fn Timeline.is_empty(self) -> Bool {
  @past.script.is_empty() and @now.age == 0 and @past.end is none
}

// The timeline as the viewer sees it. It has a notch for each whole second from `first` to
// `furthest`. Its `last` is the furthest moment, which takes one more unless it's just that second.
pub data Dial { first: Int = 0, furthest: Int = 0, last: Int = 0, notch: Int = 0 }

// The block's age, in whole seconds.
pub fn Dial.second(self) -> Int { min(@notch, @furthest) }

pub fn Dial.follow(edit self, seek: Seek) {
  wanted = match seek {
    :to(notch) => notch
    :back => @second() - 1
    :forward => @notch + 1
    :first => @first
    :last => @last
  }

  @notch = wanted.clamp(@first, @last)
}

pub fn Timeline.dial(self) -> Dial {
  furthest_age = @past.end?.age else @now.age
  furthest = furthest_age / steps_per_second
  has_acted = @past.script.last() is some(line) and line.event is not :step(_)
  last = furthest + Int(furthest_age % steps_per_second > 0 or has_acted)
  Dial {
    first: (@past.start?.age else 0).ceil_div(steps_per_second),
    furthest,
    last,
    notch: if @is_in_past() { @now.age / steps_per_second } else { last },
  }
}

// How thick a sandstorm to show. The one that brings a block takes a second to clear, and would
// hide 0:00 from a viewer who goes back to it.
pub fn Timeline.storm(self) -> F32 {
  if @past.has_gone_back and @now.age < steps_per_second { 0 } else { @now.world.storm }
}

pub fn Timeline.restock(edit self, take shelf: Shelf) { @now.world.restock(shelf) }

// `is_paused` is whether it was paused when the viewer made this move.
pub fn Timeline.respond(edit self, move: Move, is_paused: Bool = false) {
  // Only drawing changes a drawing, and only the one that's there and fresh.
  claim @now.world.shelf == old @now.world.shelf
    or (move is :draw(strokes) and strokes.any(stroke => stroke.tool.draws))

  claim @now.world.shelf.only_differs_in(old @now.world.fresh_drawing(), old @now.world.shelf)

  claim if move is :start(request) { @now.world.answers(request, old @now.world) }
  claim if move is :start(:start_again | :show(_)) { @is_empty() }

  match move {
    :use(stroke) => @use(stroke)
    :draw(strokes) => @draw(strokes, is_paused)
    :start(request) => @start_block(request, is_paused)
    :switch_breeze => @record(:switch_breeze)
    :sweep => @sweep()
    :seek(seeks) => @seek(seeks)
  }
}

fn Timeline.draw(edit self, strokes: [Stroke], is_paused: Bool) {
  claim identical(self, old self) or @has_new_block(is_paused)
  claim identical(self, old self) or strokes.any(stroke => stroke.tool.draws)
  claim @now.world.shelf.only_differs_in(old @now.world.fresh_drawing(), old @now.world.shelf)

  started = @now.world.blocks_started
  @now.world.draw(strokes)
  if @now.world.blocks_started != started { start_afresh(edit @now, edit @past, is_paused) }
}

fn Timeline.start_block(edit self, request: Request, is_paused: Bool) {
  claim identical(self, old self) or @has_new_block(is_paused)
  claim @now.world.answers(request, old @now.world)
  claim request is :bring_back(_) or @is_empty()

  started = @now.world.blocks_started
  @now.world.respond(request)
  if @now.world.blocks_started != started { start_afresh(edit @now, edit @past, is_paused) }
}

// Whatever starts a block starts an empty timeline, and in a pause it has no sandstorm.
spec fn Timeline.has_new_block(self, is_paused: Bool) -> Bool {
  @is_empty() and @now.world.has_just_started() and (not is_paused or @now.world.storm == 0)
}

fn Timeline.seek(edit self, seeks: [Seek]) {
  var dial = @dial()
  for seek in seeks { dial.follow(seek) }
  @go_to(dial.notch)
}

fn Timeline.use(edit self, stroke: Stroke) {
  claim old @now.world.is_touched_by(stroke) or identical(self, old self)

  if @now.world.is_touched_by(stroke) { @record(:stroke(stroke)) }
}

fn Timeline.sweep(edit self) {
  claim @now.world.is_swept_from(old @now.world)
  claim @now.age == old @now.age and @now.is_breezy == old @now.is_breezy

  // With no sand in any heap, it isn't an act, and throws nothing away.
  claim if old @now.world.land.sand.heaps.columns.sum() == 0 {
    identical(self, old self)
  } else {
    not @is_in_past()
      and @past.script.size == old @past.played + 1
      and @past.script[old @past.played].event is :sweep
  }

  if @now.world.has_heaps() { @record(:sweep) }
}

// Replays the next step if there is one, and otherwise takes a new one. Wind or rain that's `held`
// is used at every moment, so it doesn't matter how many steps there are to a frame.
pub fn Timeline.step(edit self, is_drawing: Bool, held: Stroke? = none) {
  // Unless wind or rain is held, a replay throws nothing away, and moves on by one step.
  claim if old @past.end is some(end) and not (held is some(stroke) and stroke.tool.needs_time()) {
    identical(@past.script, old @past.script)
      and (old @now.age >= end.age or @now.age == old @now.age + 1)
      and @is_in_past() == (@now.age != end.age)
  }

  if held is some(stroke) and stroke.tool.needs_time() and not @has_just_used(stroke.tool) {
    @use(stroke)
  }

  if @past.end?.age is some(furthest_age) {
    @replay_to(min(@now.age + 1, furthest_age))
    if @now.age == furthest_age { @go_to_end() }
  } else {
    @record(:step(is_drawing))
    @trim()
  }
}

fn Timeline.has_just_used(self, tool: Tool) -> Bool {
  not @is_in_past() and @past.script.last()?.event is some(:stroke(stroke)) and stroke.tool == tool
}

// Makes something new happen here, in place of all that came later.
fn Timeline.record(edit self, event: Event) {
  claim @past.end is none
  claim @is_empty()
    == (event is :step(is_drawing)
      and ((is_drawing and old @now.world.is_fresh)
        or @now.world.blocks_started != old @now.world.blocks_started))

  claim @is_empty()
    or (@past.script.size == old @past.played + 1
      and identical(@past.script[..old @past.played], (old @past.script)[..old @past.played])
      and identical(@past.script[old @past.played].event, event)
      and identical(@past.script[old @past.played].before, old @now)
      and identical(@past.script[old @past.played].after, @now))

  // The sky moves on over a fresh block that's being drawn, but the block hasn't begun to age.
  is_waiting = event is :step(true) and @now.world.is_fresh
  if @past.start is none and not is_waiting { @past.start = @now.mark(none) }

  before: ProofOnly<State> = proof_only(@now)
  started = @now.world.blocks_started
  @now.undergo(event)
  if is_waiting or @now.world.blocks_started != started {
    start_afresh(edit @now, edit @past)
    return
  }

  @past.script.truncate(@past.played)
  mark = if event is :step(_) and is_worth_marking(@now) {
    some(Box.of(@now.mark(last_mark(@past.script, @past.start))))
  } else {
    none
  }

  @past.script.push(Line { event, before, after: proof_only(@now), mark })
  (@past.played, @past.end) = (@past.played + 1, none)
}

// One step in each round packs small, and the last of those is never far from the whole second.
fn is_worth_marking(now: State) -> Bool {
  now.world.packs_small() and (-now.age).floor_mod(steps_per_second) < steps_per_round
}

fn last_mark(script: [Line], start: read Mark?) -> read Mark? {
  for line in reverse script {
    if line.mark is some(kept) { return kept.value }
  }

  start
}

// Lets go of the first second, once it's out of reach.
fn Timeline.trim(edit self) {
  proved require @past.end is none
  claim identical(@now, old @now)

  earliest = (@now.age / steps_per_second - reach_seconds) * steps_per_second
  at = @past.script.find_where(line => line.mark is not none) else return
  if @past.script[at].mark is some(next) and next.age <= earliest {
    @past.start = next.value
    @past.script.remove_range(0, at + 1)
    @past.played = @past.script.size
  }
}

// A notch beyond either end counts as that end.
fn Timeline.go_to(edit self, notch: Int) {
  spec second = max(notch, (old self).dial().first)

  claim identical(@past.script, old @past.script) and identical(@past.start, old @past.start)

  // It's that very second, before anything that was done there, or else the furthest moment.
  claim if second < (old self).dial().last and @past.start is not none {
    @now.age == second * 60
      and (@past.played == 0 or @past.script[@past.played - 1].event is :step(_))
  } else {
    @past.played == @past.script.size
  }

  Dial { first, last, .. } = @dial()
  if max(notch, first) >= last { return @go_to_end() }
  start = @past.start else return
  if @past.end is none { @past.end = @now.mark(last_mark(@past.script, @past.start)) }
  @past.has_gone_back = true

  age = max(notch, first) * steps_per_second
  found = @past.script.find_last_where(line => line.mark is some(kept) and kept.age <= age)
  if found is some(at) and @past.script[at].mark is some(kept) {
    @now.restore(kept)
    @past.played = at + 1
  } else {
    @now.restore(start)
    @past.played = 0
  }

  @replay_to(age)
}

fn Timeline.replay_to(edit self, age: Int) {
  proved require @past.end is not none
  claim identical(@past, Past { ..old @past, played: @past.played })
  claim if old @now.age < age {
    @now.age == age and @past.played > 0 and @past.script[@past.played - 1].event is :step(_)
  } else {
    identical(self, old self)
  }

  while @now.age < age {
    invariant identical(self, old self)
      or (old @now.age < age
        and @past.played > 0
        and (@now.age < age
          or (@now.age == age and @past.script[@past.played - 1].event is :step(_))))

    line = @past.script[@past.played]
    @now.replay(line.event, line.before, line.after)
    @past.played += 1
  }
}

fn Timeline.go_to_end(edit self) {
  claim @past.end is none
    and identical(@past.script, old @past.script)
    and identical(@past.start, old @past.start)

  end = @past.end.take() else return
  @now.restore(end)
  @past.played = @past.script.size
}
