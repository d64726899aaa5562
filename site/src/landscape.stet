// A block of stone, and all that the weather has made of it.
import ./block { Block }
import ./collapse
import ./exposure
import ./grid { Cell, Layer, cell_count }
import ./load { Load, PackedLoad }
import ./rock { PackedRock, Rock }
import ./rubble { Crumb, PackedRubble, Rubble, grains_in, times_crumbled, times_held }
import ./sand { PackedSand, Sand }
import ./stone { Grains }
import ./wind { Wind }

// `original` is the number of grains that the block was drawn with.
pub type Landscape {
  pub readonly rock: Rock,
  pub readonly sand: Sand,
  pub readonly rubble: Rubble,
  pub readonly load: Load,
  pub readonly original: Int,
  is_load_stale: Bool = false,
}
  // Standing rock plus loose and departed sand always equals the original block.
  claim @rock.total() + @sand.total() == @original
  claim every method {
    @original == old @original and @rock.stones == old @rock.stones
  }
  // Each cell of fallen rock is in just one boulder, and no other cell is in any.
  claim every cell in 0..cell_count {
    times_held(@rubble.boulders, cell) == Int(@rock.fallen[cell] > 0)
  }
  // The picture and `Rubble.gather` both tell standing rock from boulders by its owner.
  claim every cell in 0..cell_count {
    (@rock.standing[cell] == 0 or @rubble.owners[cell] == 0)
      and (@rock.fallen[cell] == 0 or @rubble.owners[cell] > 0)
  }
  // Only a round of weather wears a grain or thins a cell. Anything else takes whole cells.
  claim every pub method except [weather] {
    @rock.wear == old @rock.wear and every cell in 0..cell_count {
      @rock.standing[cell] == 0 or @rock.standing[cell] == old @rock.standing[cell]
    }
  }
  // Whatever changes the rock has to mark its loads as out of date.
  claim @is_load_stale or @load.is_of(@rock)

pub fn Landscape.new(block: Block, similar: Load? = none) -> Landscape {
  claim result.original == block.grains.sum()
  claim result.rock.is_all_of(block) and result.sand.total() == 0

  whole = Rock(block)
  var pieces = Rubble()
  pieces.gather(whole.fallen)
  Landscape {
    rock: whole,
    sand: Sand(),
    rubble: pieces,
    load: Load(whole, similar),
    original: block.grains.sum(),
  }
}

// Where the grains are now. Fallen rock counts as loose.
pub data Tally { standing: Int, loose: Int, departed: Int }

pub fn Landscape.tally(self) -> Tally {
  claim result.standing + result.loose + result.departed == @original
  claim result.standing == @rock.standing.sum() and result.departed == @sand.departed
  claim result.loose
    == grains_in(@rubble.boulders, @rock.fallen) + @sand.flying.size + @sand.heaps.columns.sum()

  proof rubble.boulders_hold_all_grains(@rubble.boulders, @rock.fallen)
  Tally {
    standing: @rock.standing.sum(),
    loose: @rock.fallen.sum() + @sand.loose(),
    departed: @sand.departed,
  }
}

// This is the slowest part of a round, so a caller can have it done in a frame of its own.
pub fn Landscape.update_load(edit self) {
  claim @load.is_of(@rock) and identical(@rock, old @rock)

  if replace(edit @is_load_stale, false) { @load.update(@rock) }
}

// One round of weathering. Rock that can't bear its load gives way first, and the weather waits for
// the next round, so that it never goes by loads that are out of date. It also waits for loads that
// would break rock to settle, or it could keep them from ever doing so.
//
// While the viewer `is_drawing`, rock only breaks. It isn't enough to give it no wind or rain,
// since a worn grain also comes loose when its load eases.
//
// Returns the cells that have each lost a grain to the weather.
pub fn Landscape.weather(
  edit self,
  wind: Wind,
  wetness: Layer<F32>,
  is_drawing: Bool = false,
) -> ignorable List<Cell> {
  spec was = old @rock

  // The round goes by the loads in the rock as it stood when the round began.
  claim @load.is_of(was)

  // Of two grains that are alike but for their loads, the more loaded never goes while the other
  // stays.
  claim every gone in result {
    every other in 0..cell_count {
      if (old self).are_alike(gone, other, wind, wetness)
          and @load.squeezes[other] <= @load.squeezes[gone] {
        result.has(other)
      }
    }
  }

  // If both stay, they're still equally worn, so the same holds in the next round.
  claim every one in 0..cell_count {
    every other in 0..cell_count {
      if (old self).are_alike(one, other, wind, wetness)
          and not result.has(one)
          and not result.has(other) {
        @rock.wear[one] == @rock.wear[other]
      }
    }
  }

  // Those cells lose a grain and uncover a fresh one, and no other cell is thinned.
  claim every cell in 0..cell_count {
    if result.has(cell) {
      @rock.standing[cell] < was.standing[cell] and @rock.wear[cell] == 0
    } else {
      @rock.standing[cell] == 0 or @rock.standing[cell] == was.standing[cell]
    }
  }

  // Once the loads have settled, no cell that's pulled at 120 or more is left standing.
  claim every cell in 0..cell_count {
    if @load.is_settled and @load.pulls[cell] >= 120 { @rock.standing[cell] == 0 }
  }

  // None snaps by a lesser pull, or by one that hasn't settled. Unless rock is crushed or leans
  // too far, any other cell that goes has weathered away or been cut off.
  claim if collapse.crushed_or_leaning_cells(was, @load).is_empty() {
    every cell in 0..cell_count {
      if was.standing[cell] > 0 and @rock.standing[cell] == 0 {
        (@load.is_settled and @load.pulls[cell] >= 120)
          or result.has(cell)
          or @rock.is_cut_off(cell)
      }
    }
  }

  // Unless the weather is waiting, a grain goes just when all that it has taken reaches its grip.
  claim if is_drawing
      or @load.is_too_much()
      or not collapse.crushed_or_leaning_cells(was, @load).is_empty() {
    result.is_empty() and @rock.wear == was.wear
  } else {
    every cell in 0..cell_count {
      taken = was.wear[cell] + exposure.doses(was.standing, old @sand.heaps, wind, wetness)[cell]
      result.has(cell)
        == (was.standing[cell] > 0 and taken >= stone.grip(was.stones[cell], @load.squeezes[cell]))
    }
  }

  @update_load()
  var loosened = List<Cell>()
  broken = collapse.crushed_or_leaning_cells(@rock, @load)
  if not broken.is_empty() or @load.is_too_much() {
    @smash(collapse.ragged(broken) + collapse.torn_cells(@load))
  } else if not is_drawing {
    doses = exposure.doses(@rock.standing, @sand.heaps, wind, wetness)
    loosened = @rock.weather(@load.squeezes, doses)
    blow_from(loosened, @rock.standing, wind, edit @sand)
    @rubble.gather(@rock.fallen)
  }

  @is_load_stale = true
  crumble(@rubble.break_up(), edit @rock, edit @sand)
  loosened
}

// Two outermost grains of one kind, which are equally exposed and have taken the same weather.
pub spec fn Landscape.are_alike(
  self,
  one: Cell,
  other: Cell,
  wind: Wind,
  wetness: Layer<F32>,
) -> Bool {
  exposure.are_equally_exposed(@rock.standing, @sand.heaps, wind, wetness, one, other)
    and @rock.stones[one] == @rock.stones[other]
    and @rock.wear[one] == @rock.wear[other]
}

// Sets a grain flying from each of these cells.
fn blow_from(cells: [Cell], standing: Grains, wind: Wind, edit sand: Sand) {
  claim sand.total() == old sand.total() + cells.size

  for cell in cells {
    at = grid.center(cell)
    sand.release(at, wind.at(at) * 0.3, F32(standing[cell]))
  }
}

// Turns these cells to sand, and lets fall whatever they were holding up.
pub fn Landscape.smash(edit self, cells: [Cell]) {
  claim every cell in cells { @rock.standing[cell] == 0 }
  claim every cell in 0..cell_count {
    old @rock.standing[cell] == 0
      or @rock.standing[cell] > 0
      or cells.has(cell)
      or @rock.is_cut_off(cell)
  }

  struck = cells.filter(cell => @rock.standing[cell] > 0)
  @rock.break_off(struck)
  @is_load_stale = true
  crumbs = struck.map(cell => Crumb { cell, at: grid.center(cell), velocity: rubble.spray(cell) })
  crumble(crumbs, edit @rock, edit @sand)
  @rubble.gather(@rock.fallen)
}

fn crumble(crumbs: [Crumb], edit rock: Rock, edit sand: Sand) {
  claim rock.total() + sand.total() == old (rock.total() + sand.total())
  claim rock.standing == old rock.standing and rock.wear == old rock.wear
  claim rock.stones == old rock.stones
  claim every cell in 0..cell_count {
    rock.fallen[cell] == (if times_crumbled(crumbs, cell) > 0 { 0 } else { old rock.fallen[cell] })
  }

  for crumb in crumbs {
    for _ in 0..rock.crumble(crumb.cell) {
      sand.release(crumb.at, crumb.velocity, stone.full_depth)
    }
  }
}

pub fn Landscape.sweep(edit self) {
  claim @is_swept_from(old self)

  @sand.sweep()
}

// The heaps have gone, and the rock, its wear, its loads and the boulders are just as they were.
pub spec fn Landscape.is_swept_from(self, before: Landscape) -> Bool {
  @sand.is_swept_from(before.sand) and identical(self, Landscape { ..before, sand: @sand })
}

// Moves whatever is loose.
pub fn Landscape.step(edit self, seconds: F32, wind: Wind) {
  claim @rubble.has_dropped_from(old @rubble, seconds, @rock.standing, @sand.heaps)

  @sand.step(seconds, wind, @rock.standing)
  @rubble.step(seconds, @rock.standing, @sand.heaps)
}

// Whether there's nothing left but sand, and stumps that hardly show above it.
pub fn Landscape.is_leveled(self) -> Bool {
  for cell, grains in @rock.standing {
    if grains == 0 { continue }
    at = grid.center(cell)
    if at.y > @sand.heaps.height_at(at.x) + 8 { return false }
  }

  @rubble.boulders.is_empty()
}

// A landscape in little room. It shares whatever it can with the `earlier` one that it was given.
pub type PackedLandscape {
  pub readonly source: ProofOnly<Landscape>,
  rock: PackedRock,
  sand: PackedSand,
  rubble: PackedRubble,
  load: PackedLoad,
  grains: Int,
}
  claim identical(@rock.source, @source.rock) and identical(@sand.source, @source.sand)
  claim identical(@rubble.source, @source.rubble) and identical(@load.source, @source.load)
  claim @grains == @source.original and (@load.whole is not none) == @source.is_load_stale

pub fn Landscape.packed(self, earlier: read PackedLandscape?) -> PackedLandscape {
  claim identical(result.source, self)

  PackedLandscape {
    source: proof_only(self),
    rock: @rock.packed(earlier?.rock),
    sand: @sand.packed(),
    rubble: @rubble.packed(earlier?.rubble),
    load: @load.packed(@is_load_stale, earlier?.load),
    grains: @original,
  }
}

pub fn PackedLandscape.unpacked(self) -> Landscape {
  claim identical(result, @source)

  standing = @rock.unpacked()
  Landscape {
    load: @load.unpacked(standing),
    rock: standing,
    sand: @sand.unpacked(),
    rubble: @rubble.unpacked(),
    original: @grains,
    is_load_stale: @load.whole is not none,
  }
}
