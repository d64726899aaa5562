// The landscape and its weather, moving through time. This file has the order of a step, and its
// parts have the rest.
import shading { Vec2, modulo, vec2 }
import ./block { Block }
import ./daylight { Daylight }
import ./designs { Design, next_after }
import ./grid { cell_count }
import ./landscape { Landscape, PackedLandscape }
import ./rain { PackedRain, Rain }
import ./shelf { Shelf }
import ./tools { Stroke }
import ./wear
import ./wind { PackedWind, Wind }

part world_starting, world_drawing, world_tools, world_showers, world_sandstorm, world_snapshot
part world_proofs

pub const steps_per_second = 60
pub const step_seconds: F32 = 1.0 / steps_per_second

// Loose things move at every step, but the rock changes slowly enough to be weathered less often.
pub const steps_per_round = 5
const round_seconds = step_seconds * steps_per_round

// Weathering and working out the loads are both slow, so they don't share a step. The weather has
// step 0 of each round, and the loads have this one, about halfway to the next.
const load_step = 2

// Its usual speed, in cells a second.
const breeze: F32 = 13

pub type World {
  pub readonly land: Landscape,
  pub readonly wind: Wind = Wind(),
  pub readonly rain: Rain = Rain(),
  // This changes whenever the rock may have, so that the page knows when to copy it to the GPU.
  pub readonly revision: Int = 0,
  // How thick the sandstorm is. At 1 it hides everything.
  pub readonly storm: F32 = 0,
  // The viewer's drawings.
  pub readonly shelf: Shelf = Shelf(),
  // This counts every start of a block, including Again and a stroke that draws.
  pub readonly blocks_started: Int = 0,
  // A block is fresh until the weather starts on it, or a cut takes some of its rock.
  pub readonly is_fresh: Bool = true,
  // The landscape's block, as it was drawn.
  block: Block,
  // The design that a sandstorm will bring, once this block has worn away.
  successor: Design? = none,
  // The block's number, if it's on the shelf.
  drawing: Int? = none,
  // This counts the ready-made blocks after the first, and is the seed of the latest.
  blocks_shown: u16 = 0,
  // The clock of the sky and the showers, which runs on from one block to the next.
  steps: Int = 0,
  // Which way the viewer's wind blows.
  aim: Vec2 = vec2(1, 0),
}
  // The grains that the landscape accounts for are those of this block.
  claim @land.original == @block.grains.sum() and @land.rock.stones == @block.stones
  // A fresh block is whole, cell for cell.
  claim if @is_fresh { @land.rock.is_all_of(@block) and @land.sand.total() == 0 }
  // A drawing is on the shelf just as it was drawn, and is never swapped for the next block.
  claim if @drawing is some(number) { @shelf.holds(number, @block) and @successor is none }
  // Only the viewer changes what's on the shelf, here or in another tab.
  claim every pub method except [draw, restock] { @shelf == old @shelf }
  // The count goes up whenever another block starts.
  claim every pub method {
    @has_block_of(old self) or @blocks_started > old @blocks_started
  }

pub fn World.new(block: Block) -> World {
  claim result.has_just_started() and result.block == block

  World { land: Landscape(block), block }
}

pub fn World.of(design: Design) -> World {
  claim result.has_just_started() and result.block == design.block(0)

  World { ..World(design.block(0)), successor: next_after(design) }
}

fn World.time(self) -> F32 { F32(@steps) * step_seconds }

pub fn World.light(self) -> Daylight { Daylight.at(@time()) }

// Unless it's breezy, the only weather is the viewer's. While they draw, the weather waits, and a
// fresh block doesn't move at all, so they can leave a piece in midair until they've joined it up.
pub type Mood = breezy | calm | drawing

pub fn World.step(edit self, mood: Mood) {
  // While the viewer draws, the weather loosens no grain and adds to no grain's wear.
  claim if mood == :drawing { wear.loosen never called }
  claim if mood == :drawing { @land.rock.wear == old @land.rock.wear }

  // What's loose moves at every step, unless it's in a block that's still being drawn.
  claim (mood == :drawing and old @is_fresh) or Landscape.step(seconds: step_seconds) called

  // Only the breeze swaps a block, and never one that the viewer has drawn on.
  claim if mood != :breezy or old @successor is none { @keeps_block_of(old self) }

  @steps += 1
  if mood == :breezy { @send_shower() }
  @wind.step(step_seconds, if mood == :breezy { breeze } else { 0 })
  @rain.step(step_seconds, @wind, @land.rock.standing, @land.sand.heaps)
  if @steps % steps_per_round == 0 { @move_storm(mood) }
  if mood == :drawing and @is_fresh { return }

  @is_fresh = false
  @land.step(step_seconds, @wind)
  if @steps % steps_per_round == load_step { @land.update_load() }
  if @steps % steps_per_round == 0 {
    wetness = if mood == :breezy { @rain.wetness } else { @rain.viewer_wetness }
    @land.weather(@wind, wetness, is_drawing: mood == :drawing)
    @rain.dry(round_seconds)
    @revision += 1
  }
}
