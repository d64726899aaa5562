// Why a replay comes out the same: what becomes of the world doesn't depend on the drawings that
// are kept, or on what the page has drawn.
part of world

pub fn World.after_step(self, mood: Mood) -> World {
  var after = copy self
  after.step(mood)
  after
}

pub fn World.after_using(self, stroke: Stroke) -> World {
  var after = copy self
  after.use(stroke)
  after
}

pub spec fn World.steps_to(self, next: World, mood: Mood) -> Bool {
  @after_step(mood) returns _ and identical(@after_step(mood), next)
}

pub spec fn World.is_made_into(self, next: World, stroke: Stroke) -> Bool {
  @after_using(stroke) returns _ and identical(@after_using(stroke), next)
}

pub proof fn steps_alike(one: World, other: World, mood: Mood) {
  require one.is_same_moment_as(other)
  claim if one.after_step(mood) returns a
      and a.blocks_started == one.blocks_started
      and other.after_step(mood) returns b {
    a.is_same_moment_as(b)
  }

  // It's too much for the prover to compare every kind of step at once.
  if mood != :breezy {
    still_steps_alike(one, other, mood)
  } else if (one.steps + 1) % steps_per_round != 0 {
    breezy_steps_alike(one, other)
  } else {
    breezy_rounds_alike(one, other)
  }
}

proof fn still_steps_alike(one: World, other: World, mood: Mood) {
  require one.is_same_moment_as(other), mood != :breezy
  claim if one.after_step(mood) returns a and other.after_step(mood) returns b {
    a.is_same_moment_as(b)
  }
}

proof fn breezy_steps_alike(one: World, other: World) {
  require one.is_same_moment_as(other), (one.steps + 1) % steps_per_round != 0
  claim if one.after_step(:breezy) returns a and other.after_step(:breezy) returns b {
    a.is_same_moment_as(b)
  }
}

proof fn breezy_rounds_alike(one: World, other: World) {
  require one.is_same_moment_as(other), (one.steps + 1) % steps_per_round == 0
  claim if one.after_step(:breezy) returns a
      and a.blocks_started == one.blocks_started
      and other.after_step(:breezy) returns b {
    a.is_same_moment_as(b)
  } by {
    cases one.land.is_leveled()
  }
}

pub proof fn uses_alike(one: World, other: World, stroke: Stroke) {
  require one.is_same_moment_as(other)
  claim if one.after_using(stroke) returns a and other.after_using(stroke) returns b {
    a.is_same_moment_as(b)
  }
}
