// The ways in which a block starts: New block, Again, and picking a drawing.
part of world

pub type Request = show(Design) | bring_back(number: Int) | start_again

pub fn World.respond(edit self, request: Request) {
  claim @answers(request, old self)

  match request {
    :show(design) => @show(design)
    :bring_back(number) => @bring_back(number)
    :start_again => @start_again()
  }
}

// The block that was asked for has just started, unless it's a drawing that has left the shelf.
pub spec fn World.answers(self, request: Request, before: World) -> Bool {
  if request is :bring_back(number) and not before.shelf.has(number) {
    return identical(self, before)
  }

  @has_just_started() and @blocks_started > before.blocks_started and match request {
    :show(design) => @block == design.block(@blocks_shown)
    :bring_back(number) => @was_just_drawn() and @drawing == number
    :start_again => @keeps_block_of(before)
  }
}

// Swaps the landscape for a ready-made block, which is a little different each time.
fn World.show(edit self, design: Design) {
  claim @has_just_started() and @block == design.block(@blocks_shown)
  claim @blocks_started > old @blocks_started

  @blocks_shown = @blocks_shown +% 1
  @start(design.block(@blocks_shown))
  (@successor, @storm) = (next_after(design), 1)
}

// The drawing may have left the shelf since the list was shown, and then nothing happens.
fn World.bring_back(edit self, number: Int) {
  block = @shelf.block_of(number) else return
  (@successor, @storm) = (none, 1)
  @start(block, drawing: number)
}

// Puts the block back as it was drawn.
fn World.start_again(edit self) {
  claim @has_just_started() and @keeps_block_of(old self)

  @start(@block, drawing: @drawing)
}

// Every block starts here, dry and clear of earlier weather.
fn World.start(edit self, take block: Block, drawing: Int? = none) {
  proved require if drawing is some(number) { @shelf.holds(number, block) and @successor is none }
  claim @has_just_started() and @block == block and @drawing == drawing
  claim @blocks_started == old @blocks_started + 1

  (@land, @is_fresh) = (Landscape(block, similar: @land.load), true)
  (@block, @drawing) = (block, drawing)
  @rain = Rain()
  @wind.drop_gusts()
  @blocks_started += 1
  @revision += 1
}

pub spec fn World.has_just_started(self) -> Bool {
  @is_fresh
    and @wind.gusts.is_empty()
    and @rain.clouds.is_empty()
    and @rain.drops.is_empty()
    and every cell in 0..cell_count { @rain.wetness[cell] == 0 and @rain.viewer_wetness[cell] == 0 }
}

spec fn World.keeps_block_of(self, before: World) -> Bool {
  @block == before.block and @successor == before.successor and @drawing == before.drawing
}
