// Packing a moment away, and going back to it.
part of world

// All that time and the weather change, as it was at one moment.
pub type Snapshot {
  pub readonly source: ProofOnly<World>,
  land: PackedLandscape,
  wind: PackedWind,
  rain: PackedRain,
  storm: F32,
  is_fresh: Bool,
  steps: Int,
  aim: Vec2,
}
  claim identical(@land.source, @source.land)
  claim identical(@wind.source, @source.wind) and identical(@rain.source, @source.rain)
  claim identical(@storm, @source.storm) and identical(@aim, @source.aim)
  claim @is_fresh == @source.is_fresh and @steps == @source.steps

// Whether the last step worked the loads out, so that a snapshot needn't hold them.
pub fn World.packs_small(self) -> Bool { @steps % steps_per_round == load_step }

// It shares what it can with the `earlier` one.
pub fn World.snapshot(self, earlier: read Snapshot?) -> Snapshot {
  claim identical(result.source, self)

  Snapshot {
    source: proof_only(self),
    land: @land.packed(earlier?.land),
    wind: @wind.packed(),
    rain: @rain.packed(earlier?.rain),
    storm: @storm,
    is_fresh: @is_fresh,
    steps: @steps,
    aim: @aim,
  }
}

// Goes to another moment of this block. The drawings stay as they are.
pub fn World.restore(edit self, snapshot: Snapshot) {
  proved require @has_block_of(snapshot.source)
  claim @is_same_moment_as(snapshot.source) and @drawing == old @drawing

  (@land, @is_fresh) = (snapshot.land.unpacked(), snapshot.is_fresh)
  (@wind, @rain) = (snapshot.wind.unpacked(), snapshot.rain.unpacked())
  (@storm, @steps, @aim) = (snapshot.storm, snapshot.steps, snapshot.aim)
  @revision += 1
}

pub spec fn World.has_block_of(self, other: World) -> Bool {
  @block == other.block
    and @successor == other.successor
    and @blocks_shown == other.blocks_shown
    and @blocks_started == other.blocks_started
}

// Whether these two differ only in the drawings that are kept, and in what the page has drawn.
pub spec fn World.is_same_moment_as(self, other: World) -> Bool {
  identical(self, World { ..other, shelf: @shelf, drawing: @drawing, revision: @revision })
}
