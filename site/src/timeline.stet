// The world and its past. The same world and the same acts always lead to the same next moment, so
// the past is kept as a record of what the viewer did, with a snapshot for each second to start
// from.
import ./shelf { Shelf }
import ./tools { Stroke, Tool }
import ./world { Request, Snapshot, World, steps_per_round, steps_per_second }

const reach_seconds = 10 * 60

// Something that the viewer does to a block, which changes what becomes of it.
type Act = stroke(Stroke) | switch_breeze

// The acts at one moment, and whether a drawing tool was picked for the step that followed.
data Turn { acts: List<Act>, is_drawing: Bool }

data Mark { age: Int, is_breezy: Bool, snapshot: Snapshot }

// Ages are counted in steps. `turns` lead from the first of the `marks` to the furthest moment, and
// `last_acts` were done there. A mark is from before the acts at its moment, except for `end`,
// which holds the furthest moment as it was left for as long as the viewer is in the past.
pub type Timeline {
  pub readonly world: World,
  pub readonly is_breezy: Bool = true,
  pub readonly age: Int = 0,
  marks: List<Mark> = [],
  turns: List<Turn> = [],
  last_acts: List<Act> = [],
  end: Mark? = none,
  has_gone_back: Bool = false,
}

pub fn Timeline.new(take world: World) -> Timeline { Timeline { world } }

fn Timeline.first_age(self) -> Int { @marks.first()?.age else 0 }

fn Timeline.furthest_age(self) -> Int { @first_age() + @turns.size }

// The timeline as the viewer sees it. It has a notch for each whole second from `first` to
// `furthest`. Its `last` is the furthest moment, which takes one more unless it's just that second.
pub data Dial { first: Int = 0, furthest: Int = 0, last: Int = 0, notch: Int = 0 }

// The block's age, in whole seconds.
pub fn Dial.second(self) -> Int { min(@notch, @furthest) }

pub fn Timeline.dial(self) -> Dial {
  furthest = @furthest_age() / steps_per_second
  last = furthest + Int(@furthest_age() % steps_per_second > 0 or not @last_acts.is_empty())
  Dial {
    first: @first_age().ceil_div(steps_per_second),
    furthest,
    last,
    notch: if @is_in_past() { @age / steps_per_second } else { last },
  }
}

pub fn Timeline.is_in_past(self) -> Bool { @end is not none }

// How thick a sandstorm to show. The one that brings a block takes a second to clear, and would
// hide 0:00 from a viewer who goes back to it.
pub fn Timeline.storm(self) -> F32 {
  if @has_gone_back and @age < steps_per_second { 0 } else { @world.storm }
}

pub fn Timeline.restock(edit self, take shelf: Shelf) { @world.restock(shelf) }

pub type Move = strokes(List<Stroke>) | switch_breeze | go_to(notch: Int)

pub fn Move.draws(self) -> Bool {
  self is :strokes(strokes) and strokes.any(stroke => stroke.tool.draws)
}

// Takes all that the viewer has done since the last frame. A block that they've asked for comes
// last, so that no stroke lands on it.
pub fn Timeline.respond(edit self, moves: [Move], request: Request?, is_paused: Bool = false) {
  started = @world.blocks_started
  for move in moves {
    match move {
      :strokes(strokes) => {
        for stroke in strokes { @use(stroke) }
        @change_block(strokes.filter(stroke => stroke.tool.draws), none)
      }
      :switch_breeze => @act(:switch_breeze)
      :go_to(notch) => @go_to(notch)
    }
  }

  @change_block([], request)
  if is_paused and @world.blocks_started != started { @world.clear_storm() }
}

fn Timeline.change_block(edit self, strokes: [Stroke], request: Request?) {
  started = @world.blocks_started
  @world.respond(strokes, request)
  if @world.blocks_started != started { @forget() }
}

fn Timeline.forget(edit self) {
  (@age, @marks, @turns, @last_acts, @end, @has_gone_back) = (0, [], [], [], none, false)
}

fn Timeline.use(edit self, stroke: Stroke) {
  if @world.is_touched_by(stroke) { @act(:stroke(stroke)) }
}

fn Timeline.act(edit self, act: Act) {
  @mark_start()
  if @is_in_past() {
    age = @age
    @turns.truncate(age - @first_age())
    @marks.retain(mark => mark.age <= age)
    (@last_acts, @end) = ([], none)
  }

  perform(act, edit @world, edit @is_breezy)
  @last_acts.push(act)
}

fn perform(act: Act, edit world: World, edit is_breezy: Bool) {
  match act {
    :stroke(stroke) => world.use(stroke)
    :switch_breeze => is_breezy = not is_breezy
  }
}

fn advance(edit world: World, is_breezy: Bool, is_drawing: Bool) {
  world.step(if is_drawing { :drawing } else if is_breezy { :breezy } else { :calm })
}

// Replays the next step if there is one, and otherwise takes a new one. Wind or rain that's `held`
// is used at every moment, so it doesn't matter how many steps there are to a frame.
pub fn Timeline.step(edit self, is_drawing: Bool, held: Stroke? = none) {
  if held is some(stroke) and stroke.tool.needs_time() and not @has_just_used(stroke.tool) {
    @use(stroke)
  }

  if @is_in_past() {
    if @age < @furthest_age() { @replay_turn() }
    if @age == @furthest_age() { @go_to_end() }
  } else if is_drawing and @world.is_fresh {
    // The sky moves on, but the block hasn't begun to age.
    @world.step(:drawing)
    @forget()
  } else {
    @take_turn(is_drawing)
  }
}

fn Timeline.has_just_used(self, tool: Tool) -> Bool {
  not @is_in_past() and @last_acts.any(act => act is :stroke(stroke) and stroke.tool == tool)
}

fn Timeline.take_turn(edit self, is_drawing: Bool) {
  @mark_start()
  started = @world.blocks_started
  advance(edit @world, @is_breezy, is_drawing)
  if @world.blocks_started != started { return @forget() }

  @turns.push(Turn { acts: replace(edit @last_acts, []), is_drawing })
  @age += 1

  // One step in each round packs small. The last of those is never far from the whole second.
  if @world.packs_small() and (-@age).floor_mod(steps_per_second) < steps_per_round {
    @marks.push(@mark())
  }

  earliest = (@age / steps_per_second - reach_seconds) * steps_per_second
  if @marks.size > 1 and @marks[1].age <= earliest {
    @turns.remove_range(0, @marks[1].age - @marks[0].age)
    _ = @marks.remove(0)
  }
}

fn Timeline.replay_turn(edit self) {
  turn = @turns[@age - @first_age()]
  for act in turn.acts { perform(act, edit @world, edit @is_breezy) }
  advance(edit @world, @is_breezy, turn.is_drawing)
  @age += 1
}

fn Timeline.mark(self) -> Mark {
  Mark { age: @age, is_breezy: @is_breezy, snapshot: @world.snapshot(@marks.last()?.snapshot) }
}

// This waits until there's something to go back from, since each stroke of a drawing starts a
// block.
fn Timeline.mark_start(edit self) {
  if @marks.is_empty() { @marks.push(@mark()) }
}

// A notch beyond either end counts as that end.
fn Timeline.go_to(edit self, notch: Int) {
  Dial { first, last, .. } = @dial()
  if max(notch, first) >= last { return @go_to_end() }
  if @end is none { @end = @mark() }
  @has_gone_back = true

  age = max(notch, first) * steps_per_second
  mark = @marks.last_where(mark => mark.age <= age) else panic("the first mark is too late")
  @world.restore(mark.snapshot)
  (@age, @is_breezy) = (mark.age, mark.is_breezy)
  while @age < age { @replay_turn() }
}

fn Timeline.go_to_end(edit self) {
  end = @end.take() else return
  @world.restore(end.snapshot)
  (@age, @is_breezy) = (end.age, end.is_breezy)
}
