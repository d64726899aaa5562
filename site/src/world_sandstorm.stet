// The sandstorm that swaps a ready-made block for the next, once it has worn away.
part of world

fn World.move_storm(edit self, mood: Mood) {
  if mood == :breezy and @successor is some(design) and @land.is_leveled() {
    @storm += round_seconds / 5
    if @storm >= 1 { @show(design) }
  } else {
    @storm = max(@storm - round_seconds, 0)
  }
}

pub fn World.clear_storm(edit self) { @storm = 0 }
