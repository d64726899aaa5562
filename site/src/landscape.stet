// A block of stone, and all that the weather has made of it.
import ./block { Block }
import ./collapse
import ./exposure
import ./grid { Cell, Layer }
import ./load { Load }
import ./rock { Rock }
import ./rubble { Crumb, Rubble }
import ./sand { Sand }
import ./stone
import ./wind { Wind }

// `original` is the number of grains that the block was drawn with.
pub type Landscape {
  pub readonly rock: Rock,
  pub readonly sand: Sand,
  pub readonly rubble: Rubble,
  pub readonly load: Load,
  pub readonly original: Int,
  is_load_stale: Bool = false,
}
  // Standing rock plus loose and departed sand always equals the original block.
  claim @rock.total() + @sand.total() == @original
  claim every method { @original == old @original }
  // Whatever changes the rock has to mark its loads as out of date.
  claim @is_load_stale or @load.is_of(@rock)

pub fn Landscape.new(block: Block, similar: Load? = none) -> Landscape {
  claim result.original == block.grains.sum()

  whole = Rock(block)
  var pieces = Rubble()
  pieces.gather(whole.fallen)
  Landscape {
    rock: whole,
    sand: Sand(),
    rubble: pieces,
    load: Load(whole, similar),
    original: block.grains.sum(),
  }
}

// Where the grains are now. Fallen rock counts as loose.
pub data Tally { standing: Int, loose: Int, departed: Int }

pub fn Landscape.tally(self) -> Tally {
  claim result.standing + result.loose + result.departed == @original

  Tally {
    standing: @rock.standing.sum(),
    loose: @rock.fallen.sum() + @sand.loose(),
    departed: @sand.departed,
  }
}

// This is the slowest part of a round, so a caller can have it done in a frame of its own.
pub fn Landscape.update_load(edit self) {
  claim @load.is_of(@rock) and identical(@rock, old @rock)

  if replace(edit @is_load_stale, false) { @load.update(@rock) }
}

// One round of weathering. Rock that can't bear its load gives way first, and the weather waits for
// the next round, so that it never goes by loads that are out of date.
//
// While the weather `is_paused`, rock only breaks. It isn't enough to give it no wind or rain,
// since a worn grain also comes loose when its load eases.
pub fn Landscape.weather(edit self, wind: Wind, wetness: Layer<F32>, is_paused: Bool = false) {
  // The round goes by the loads in the rock as it stood when the round began.
  claim @load.is_of(old @rock)

  @update_load()
  failing = collapse.failing_cells(@rock, @load)
  if not failing.is_empty() {
    @smash(collapse.ragged(failing))
  } else if not is_paused {
    @loosen(wind, wetness)
  }

  @is_load_stale = true
  for crumb in @rubble.break_up() { crumble(edit @rock, edit @sand, crumb) }
}

fn Landscape.loosen(edit self, wind: Wind, wetness: Layer<F32>) {
  doses = exposure.doses(@rock.standing, @sand.heaps, wind, wetness)
  for cell in @rock.weather(@load.squeezes, doses) {
    at = grid.center(cell)
    @sand.release(at, wind.at(at) * 0.3, F32(@rock.standing[cell]))
  }

  @is_load_stale = true
  @rubble.gather(@rock.fallen)
}

// Turns these cells to sand, and lets fall whatever they were holding up.
pub fn Landscape.smash(edit self, cells: [Cell]) {
  struck = cells.filter(cell => @rock.standing[cell] > 0)
  @rock.break_off(struck)
  @is_load_stale = true
  for cell in struck {
    crumb = Crumb { cell, at: grid.center(cell), velocity: rubble.spray(cell) }
    crumble(edit @rock, edit @sand, crumb)
  }

  @rubble.gather(@rock.fallen)
}

fn crumble(edit rock: Rock, edit sand: Sand, crumb: Crumb) {
  claim rock.total() + sand.total() == old (rock.total() + sand.total())

  for _ in 0..rock.crumble(crumb.cell) { sand.release(crumb.at, crumb.velocity, stone.full_depth) }
}

// Moves whatever is loose.
pub fn Landscape.step(edit self, seconds: F32, wind: Wind) {
  @sand.step(seconds, wind, @rock.standing)
  @rubble.step(seconds, @rock.standing, @sand.heaps)
}

// Whether there's nothing left but sand, and stumps that hardly show above it.
pub fn Landscape.is_leveled(self) -> Bool {
  for cell, grains in @rock.standing {
    if grains == 0 { continue }
    at = grid.center(cell)
    if at.y > @sand.heaps.height_at(at.x) + 8 { return false }
  }

  @rubble.boulders.is_empty()
}
