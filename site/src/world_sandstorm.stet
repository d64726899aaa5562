// The sandstorm that swaps a ready-made block for the next, once it has worn away.
part of world

// It gathers slowly, so that the viewer sees it coming. It clears in one second, so that they miss
// little of the new block.
const gathering_seconds: F32 = 5

fn World.move_storm(edit self, mood: Mood) {
  if mood == :breezy and @successor is some(design) and @land.is_leveled() {
    @storm += round_seconds / gathering_seconds
    if @storm >= 1 { @show(design) }
  } else {
    @storm = max(@storm - round_seconds, 0)
  }
}

pub fn World.clear_storm(edit self) { @storm = 0 }
