// The world at one moment of a block's life, and the events that lead from each moment to the next.
import ./tools { Stroke }
import ./world { Mood, Snapshot, World }

// `age` is counted in steps.
pub data State { world: World, is_breezy: Bool = true, age: Int = 0 }

// A step `is_drawing` if a drawing tool was picked for it.
pub type Event = stroke(Stroke) | switch_breeze | sweep | step(is_drawing: Bool)

fn State.mood(self, is_drawing: Bool) -> Mood {
  if is_drawing { :drawing } else if @is_breezy { :breezy } else { :calm }
}

pub fn State.undergo(edit self, event: Event) {
  claim @world.shelf == old @world.shelf and @age == old @age + Int(event is :step(_))
  claim @world.blocks_started != old @world.blocks_started or @world.has_block_of(old @world)
  claim event is :step(_) or @world.has_block_of(old @world)
  claim (old self).leads_to(event, self) or @world.blocks_started != old @world.blocks_started

  match event {
    :stroke(stroke) => @world.use(stroke)
    :switch_breeze => @is_breezy = not @is_breezy
    :sweep => @world.sweep()
    :step(is_drawing) => {
      @world.step(@mood(is_drawing))
      @age += 1
    }
  }
}

pub spec fn State.is_same_as(self, other: State) -> Bool {
  @world.is_same_moment_as(other.world) and @is_breezy == other.is_breezy and @age == other.age
}

// Whether `next` is what this event makes of this state, with the same block still there.
pub spec fn State.leads_to(self, event: Event, next: State) -> Bool {
  next.world.has_block_of(@world)
    and next.age == @age + Int(event is :step(_))
    and next.is_breezy == (@is_breezy != (event is :switch_breeze))
    and match event {
      :stroke(stroke) => @world.is_made_into(next.world, stroke)
      :switch_breeze => identical(next.world, @world)
      :sweep => next.world.is_swept_from(@world)
      :step(is_drawing) => @world.steps_to(next.world, @mood(is_drawing))
    }
}

// Plays an event that has happened before, and it comes out just as it did then.
pub fn State.replay(edit self, event: Event, before: ProofOnly<State>, after: ProofOnly<State>) {
  proved require @is_same_as(before) and before.leads_to(event, after)
  claim @is_same_as(after) and @world.shelf == old @world.shelf

  spec was = self
  @undergo(event)
  proof {
    if event is :stroke(stroke) { world.uses_alike(before.world, was.world, stroke) }
    if event is :step(is_drawing) {
      world.steps_alike(before.world, was.world, was.mood(is_drawing))
    }
  }
}

// A state that's packed away, to go back to.
pub type Mark {
  pub readonly source: ProofOnly<State>,
  pub readonly age: Int,
  is_breezy: Bool,
  snapshot: Snapshot,
}
  claim identical(@snapshot.source, @source.world)
  claim @age == @source.age and @is_breezy == @source.is_breezy

// It shares what it can with the `earlier` one.
pub fn State.mark(self, earlier: read Mark?) -> Mark {
  claim identical(result.source, self)

  snapshot = @world.snapshot(earlier?.snapshot)
  Mark { source: proof_only(self), age: @age, is_breezy: @is_breezy, snapshot }
}

pub fn State.restore(edit self, mark: Mark) {
  proved require @world.has_block_of(mark.source.world)
  claim @is_same_as(mark.source) and @world.shelf == old @world.shelf

  @world.restore(mark.snapshot)
  (@age, @is_breezy) = (mark.age, mark.is_breezy)
}
