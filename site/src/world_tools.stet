// What the viewer does to a block without drawing: wind, rain, the chisel and Sweep.
part of world

// Whether this is wind, rain or a cut that takes rock.
pub fn World.is_touched_by(self, stroke: Stroke) -> Bool {
  if stroke.tool != :chisel { return not stroke.tool.draws }
  stroke.cells().any(cell => @land.rock.standing[cell] > 0)
}

// Blows, rains or cuts.
pub fn World.use(edit self, stroke: Stroke) {
  claim old @is_touched_by(stroke) or identical(self, old self)
  claim @keeps_block_of(old self)

  // After a cut that takes no rock, even working the loads out again would change how it wears.
  if not @is_touched_by(stroke) { return }
  match stroke.tool {
    :wind => @blow(stroke)
    :rain => @rain.pour(stroke.to)
    :chisel => @chisel(stroke)
    :stone | :cap | :seam | :crack | :erase => {}
  }
}

fn World.chisel(edit self, stroke: Stroke) {
  @land.smash(stroke.cells())
  @is_fresh = false
  @revision += 1
}

// In cells a second, which is about seven times the breeze.
const gust_speed: F32 = 95

// The wind turns to follow the pointer, and keeps its aim while that's held still.
fn World.blow(edit self, stroke: Stroke) {
  @aim = (@aim * 3 + stroke.to - stroke.from).normalize() else @aim
  @wind.blow(stroke.to, @aim * gust_speed)
}

pub fn World.has_heaps(self) -> Bool { @land.sand.heaps.total() > 0 }

pub fn World.sweep(edit self) {
  claim @is_swept_from(old self)

  @land.sweep()
  @revision += 1
}

// The heaps have gone, and it's the same block, as wet as it was and under the same sky.
pub spec fn World.is_swept_from(self, before: World) -> Bool {
  @land.is_swept_from(before.land)
    and identical(self, World { ..before, land: @land, revision: @revision })
}
