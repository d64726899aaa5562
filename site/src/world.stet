// The landscape and its weather, moving through time.
import shading { Vec2, modulo, vec2 }
import ./block { Block }
import ./daylight { Daylight }
import ./designs { Design, next_after }
import ./grid { cell_count }
import ./landscape { Landscape, PackedLandscape }
import ./rain { PackedRain, Rain }
import ./shelf { Shelf }
import ./tools { Stroke }
import ./wear
import ./wind { PackedWind, Wind }

part world_proofs

pub const steps_per_second = 60
pub const step_seconds: F32 = 1.0 / steps_per_second

// Loose things move at every step, but the rock changes slowly enough to be weathered less often.
pub const steps_per_round = 5
const load_step = 2
const round_seconds = step_seconds * steps_per_round

const breeze: F32 = 13
const gust_speed: F32 = 95

// `block` is the landscape's block as it was drawn, and `is_fresh` is true until the weather starts
// on it. `revision` changes whenever the rock may have, so that the page knows when to copy it to
// the GPU. When a ready-made block has worn away, a sandstorm thickens until `storm` is 1, and its
// `successor` is there when that clears. If the block is on the viewer's shelf, `drawing` is its
// number.
pub type World {
  pub readonly land: Landscape,
  pub readonly wind: Wind = Wind(),
  pub readonly rain: Rain = Rain(),
  pub readonly revision: Int = 0,
  pub readonly storm: F32 = 0,
  pub readonly shelf: Shelf = Shelf(),
  pub readonly blocks_started: Int = 0,
  pub readonly is_fresh: Bool = true,
  block: Block,
  successor: Design? = none,
  drawing: Int? = none,
  blocks_shown: u16 = 0,
  steps: Int = 0,
  aim: Vec2 = vec2(1, 0),
}
  // The grains that the landscape accounts for are those of this block.
  claim @land.original == @block.grains.sum() and @land.rock.stones == @block.stones
  // A fresh block is whole, cell for cell.
  claim if @is_fresh { @land.rock.is_all_of(@block) and @land.sand.total() == 0 }
  // A drawing is on the shelf just as it was drawn, and is never swapped for the next block.
  claim if @drawing is some(number) { @shelf.holds(number, @block) and @successor is none }
  // Only the viewer changes what's on the shelf, here or in another tab.
  claim every pub method except [draw, restock] { @shelf == old @shelf }
  // The count goes up whenever another block starts.
  claim every pub method {
    @has_block_of(old self) or @blocks_started > old @blocks_started
  }

pub fn World.new(block: Block) -> World {
  claim result.has_just_started() and result.block == block

  World { land: Landscape(block), block }
}

pub fn World.of(design: Design) -> World {
  claim result.has_just_started() and result.block == design.block(0)

  World { ..World(design.block(0)), successor: next_after(design) }
}

fn World.time(self) -> F32 { F32(@steps) * step_seconds }

pub fn World.light(self) -> Daylight { Daylight.at(@time()) }

// Takes the shelf as the browser has it. If another tab has changed the drawing that's here, a
// stroke on this copy begins a new one, so that neither tab's strokes are lost.
pub fn World.restock(edit self, take shelf: Shelf) {
  claim @shelf == shelf and @block == old @block and identical(@land, old @land)

  if @drawing is some(number) and shelf.block_of(number) != @block { @drawing = none }
  @shelf = shelf
}

pub type Request = show(Design) | bring_back(number: Int) | start_again

pub fn World.respond(edit self, request: Request) {
  claim @answers(request, old self)

  match request {
    :show(design) => @show(design)
    :bring_back(number) => @bring_back(number)
    :start_again => @start_again()
  }
}

// The block that was asked for has just started, unless it's a drawing that has left the shelf.
pub spec fn World.answers(self, request: Request, before: World) -> Bool {
  if request is :bring_back(number) and not before.shelf.has(number) {
    return identical(self, before)
  }

  @has_just_started() and @blocks_started > before.blocks_started and match request {
    :show(design) => @block == design.block(@blocks_shown)
    :bring_back(number) => @was_just_drawn() and @drawing == number
    :start_again => @keeps_block_of(before)
  }
}

// Whether this is wind, rain or a cut that takes rock.
pub fn World.is_touched_by(self, stroke: Stroke) -> Bool {
  if stroke.tool != :chisel { return not stroke.tool.draws }
  stroke.cells().any(cell => @land.rock.standing[cell] > 0)
}

// Blows, rains or cuts.
pub fn World.use(edit self, stroke: Stroke) {
  claim old @is_touched_by(stroke) or identical(self, old self)
  claim @keeps_block_of(old self)

  // After a cut that takes no rock, even working the loads out again would change how it wears.
  if not @is_touched_by(stroke) { return }
  match stroke.tool {
    :wind => @blow(stroke)
    :rain => @rain.pour(stroke.to)
    :chisel => @chisel(stroke)
    :stone | :cap | :seam | :crack | :erase => {}
  }
}

pub fn World.has_heaps(self) -> Bool { @land.sand.heaps.total() > 0 }

pub fn World.sweep(edit self) {
  claim @is_swept_from(old self)

  @land.sweep()
  @revision += 1
}

// The heaps have gone, and it's the same block, as wet as it was and under the same sky.
pub spec fn World.is_swept_from(self, before: World) -> Bool {
  @land.is_swept_from(before.land)
    and identical(self, World { ..before, land: @land, revision: @revision })
}

// Swaps the landscape for a ready-made block, which is a little different each time.
fn World.show(edit self, design: Design) {
  claim @has_just_started() and @block == design.block(@blocks_shown)
  claim @blocks_started > old @blocks_started

  @blocks_shown = @blocks_shown +% 1
  @start(design.block(@blocks_shown))
  (@successor, @storm) = (next_after(design), 1)
}

// The drawing may have left the shelf since the list was shown, and then nothing happens.
fn World.bring_back(edit self, number: Int) {
  block = @shelf.block_of(number) else return
  (@successor, @storm) = (none, 1)
  @start(block, drawing: number)
}

// Puts the block back as it was drawn.
fn World.start_again(edit self) {
  claim @has_just_started() and @keeps_block_of(old self)

  @start(@block, drawing: @drawing)
}

// Every block starts here, dry and clear of earlier weather.
fn World.start(edit self, take block: Block, drawing: Int? = none) {
  proved require if drawing is some(number) { @shelf.holds(number, block) and @successor is none }
  claim @has_just_started() and @block == block and @drawing == drawing
  claim @blocks_started == old @blocks_started + 1

  (@land, @is_fresh) = (Landscape(block, similar: @land.load), true)
  (@block, @drawing) = (block, drawing)
  @rain = Rain()
  @wind.drop_gusts()
  @blocks_started += 1
  @revision += 1
}

pub spec fn World.has_just_started(self) -> Bool {
  @is_fresh
    and @wind.gusts.is_empty()
    and @rain.clouds.is_empty()
    and @rain.drops.is_empty()
    and every cell in 0..cell_count { @rain.wetness[cell] == 0 and @rain.viewer_wetness[cell] == 0 }
}

// Whatever the viewer draws is on the shelf, unless there's nothing left of it.
spec fn World.was_just_drawn(self) -> Bool {
  @has_just_started() and @successor is none and (@drawing is none) == @block.is_empty()
}

spec fn World.keeps_block_of(self, before: World) -> Bool {
  @block == before.block and @successor == before.successor and @drawing == before.drawing
}

// Drawing on weathered rock starts a new block from what's still standing.
fn World.block_to_draw_on(self) -> Block {
  if @is_fresh {
    @block
  } else {
    Block { grains: @land.rock.standing, stones: @land.rock.stones }
  }
}

// The drawing that a stroke would change. If there's none, it begins a new one.
pub fn World.fresh_drawing(self) -> Int? {
  if @is_fresh { @drawing } else { none }
}

pub fn World.draw(edit self, strokes: [Stroke]) {
  spec was = old @land.rock

  claim identical(self, old self) or strokes.any(stroke => stroke.tool.draws)

  // Only a stroke that changes the rock costs the viewer the block that they had.
  claim identical(self, old self)
    or (@was_just_drawn() and not @block.has_same_rock(old @block_to_draw_on()))

  claim identical(self, old self) or @blocks_started > old @blocks_started

  // It changes a fresh drawing, or else begins one with the next number.
  claim identical(self, old self)
    or @block.is_empty()
    or @drawing == (old @fresh_drawing() else old @shelf.last_number + 1)

  claim @shelf.only_differs_in(old @fresh_drawing(), old @shelf)

  // Away from the strokes, no standing grain is lost and no weathered one comes back.
  claim identical(self, old self) or every cell in 0..cell_count {
    strokes.any(stroke => stroke.cells().has(cell))
      or (@block.stones[cell] == was.stones[cell]
        and @block.grains[cell]
          == was.standing[cell] + (if old @is_fresh { was.fallen[cell] } else { 0 }))
  }

  var drawn = @block_to_draw_on()
  for stroke in strokes { stroke.draw_on(edit drawn) }
  if drawn.has_same_rock(@block_to_draw_on()) { return }
  changed = @fresh_drawing()
  (@successor, @drawing) = (none, none)
  number = @shelf.keep(changed, drawn)
  @start(drawn, drawing: number)
}

fn World.chisel(edit self, stroke: Stroke) {
  @land.smash(stroke.cells())
  @is_fresh = false
  @revision += 1
}

// The wind turns to follow the pointer, and keeps its aim while that's held still.
fn World.blow(edit self, stroke: Stroke) {
  @aim = (@aim * 3 + stroke.to - stroke.from).normalize() else @aim
  @wind.blow(stroke.to, @aim * gust_speed)
}

// Unless it's breezy, the only weather is the viewer's. While they draw, the weather waits, and a
// fresh block doesn't move at all, so they can leave a piece in midair until they've joined it up.
pub type Mood = breezy | calm | drawing

pub fn World.step(edit self, mood: Mood) {
  // While the viewer draws, the weather loosens no grain and adds to no grain's wear.
  claim if mood == :drawing { wear.loosen never called }
  claim if mood == :drawing { @land.rock.wear == old @land.rock.wear }

  // What's loose moves at every step, unless it's in a block that's still being drawn.
  claim (mood == :drawing and old @is_fresh) or Landscape.step(seconds: step_seconds) called

  // Only the breeze swaps a block, and never one that the viewer has drawn on.
  claim if mood != :breezy or old @successor is none { @keeps_block_of(old self) }

  @steps += 1
  if mood == :breezy { @send_shower() }
  @wind.step(step_seconds, if mood == :breezy { breeze } else { 0 })
  @rain.step(step_seconds, @wind, @land.rock.standing, @land.sand.heaps)
  if @steps % steps_per_round == 0 { @move_storm(mood) }
  if mood == :drawing and @is_fresh { return }

  @is_fresh = false
  @land.step(step_seconds, @wind)
  if @steps % steps_per_round == load_step { @land.update_load() }
  if @steps % steps_per_round == 0 {
    wetness = if mood == :breezy { @rain.wetness } else { @rain.viewer_wetness }
    @land.weather(@wind, wetness, is_drawing: mood == :drawing)
    @rain.dry(round_seconds)
    @revision += 1
  }
}

fn World.move_storm(edit self, mood: Mood) {
  if mood == :breezy and @successor is some(design) and @land.is_leveled() {
    @storm += round_seconds / 5
    if @storm >= 1 { @show(design) }
  } else {
    @storm = max(@storm - round_seconds, 0)
  }
}

pub fn World.clear_storm(edit self) { @storm = 0 }

// Now and then a shower crosses from left to right by itself.
fn World.send_shower(edit self) {
  x = (modulo(@time(), 130) - 85) * 24
  if -60 < x < 320 { @rain.pour(vec2(x, 95), is_natural: true) }
}

// All that time and the weather change, as it was at one moment.
pub type Snapshot {
  pub readonly source: ProofOnly<World>,
  land: PackedLandscape,
  wind: PackedWind,
  rain: PackedRain,
  storm: F32,
  is_fresh: Bool,
  steps: Int,
  aim: Vec2,
}
  claim identical(@land.source, @source.land)
  claim identical(@wind.source, @source.wind) and identical(@rain.source, @source.rain)
  claim identical(@storm, @source.storm) and identical(@aim, @source.aim)
  claim @is_fresh == @source.is_fresh and @steps == @source.steps

// Whether the last step worked the loads out, so that a snapshot needn't hold them.
pub fn World.packs_small(self) -> Bool { @steps % steps_per_round == load_step }

// It shares what it can with the `earlier` one.
pub fn World.snapshot(self, earlier: read Snapshot?) -> Snapshot {
  claim identical(result.source, self)

  Snapshot {
    source: proof_only(self),
    land: @land.packed(earlier?.land),
    wind: @wind.packed(),
    rain: @rain.packed(earlier?.rain),
    storm: @storm,
    is_fresh: @is_fresh,
    steps: @steps,
    aim: @aim,
  }
}

// Goes to another moment of this block. The drawings stay as they are.
pub fn World.restore(edit self, snapshot: Snapshot) {
  proved require @has_block_of(snapshot.source)
  claim @is_same_moment_as(snapshot.source) and @drawing == old @drawing

  (@land, @is_fresh) = (snapshot.land.unpacked(), snapshot.is_fresh)
  (@wind, @rain) = (snapshot.wind.unpacked(), snapshot.rain.unpacked())
  (@storm, @steps, @aim) = (snapshot.storm, snapshot.steps, snapshot.aim)
  @revision += 1
}

pub spec fn World.has_block_of(self, other: World) -> Bool {
  @block == other.block
    and @successor == other.successor
    and @blocks_shown == other.blocks_shown
    and @blocks_started == other.blocks_started
}

// Whether these two differ only in the drawings that are kept, and in what the page has drawn.
pub spec fn World.is_same_moment_as(self, other: World) -> Bool {
  identical(self, World { ..other, shelf: @shelf, drawing: @drawing, revision: @revision })
}
