// The rock as the GPU sees it: a smooth surface that runs through the cells.
import gpu
import shading { Rgb, Vec2, mix, noise, rgb, smoothstep, vec2 }
import ./desert { rough_noise }
import ./grid { cell_count }
import ./landscape { Landscape }
import ./stone { Stone, bed_at }

// A copy of what the shaders need to know about each cell. Standing rock has the owner 0,
// and fallen rock has its boulder's id.
pub data Surface {
  depths: gpu.Buffer<F32>,
  stones: gpu.Buffer<u32>,
  owners: gpu.Buffer<u32>,
  wetness: gpu.Buffer<F32>,
}

pub fn Surface.of(land: Landscape, wetness: [F32]) -> Surface {
  Surface {
    depths: gpu.Buffer.of(List.filled_by(cell_count, cell => worn_depth(land, cell))),
    stones: gpu.Buffer.of(land.rock.stones.map(kind => u32(Int(kind)))),
    owners: gpu.Buffer.of(land.rubble.owners.map(id => u32(id))),
    wetness: gpu.Buffer.of(wetness),
  }
}

// A grain that's nearly worn loose is drawn as nearly gone, so the rock recedes smoothly.
fn worn_depth(land: Landscape, cell: grid.Cell) -> F32 {
  rock = land.rock
  if rock.standing[cell] == 0 { return F32(rock.fallen[cell]) }
  grip = stone.grip(rock.stones[cell], land.load.squeezes[cell])
  F32(rock.standing[cell]) - min(F32(rock.wear[cell]) / F32(grip), 1) * 0.9
}

// The rock at one point. `depth` is in grains, and the rest are shares from 0 to 1.
pub data Sample {
  depth: F32 = 0,
  solid: F32 = 0,
  caprock: F32 = 0,
  seam: F32 = 0,
  crack: F32 = 0,
  wet: F32 = 0,
}

pub Sample is vector

// Blends those of the nine nearest cells that have this owner. The point is nudged first, so that
// no outline follows the grid.
pub fn Surface.sample(self, point: Vec2, owner: u32) -> Sample? {
  if not (0 < point.x < grid.width and -1 < point.y < grid.height - 1) { return none }
  nudge = vec2(noise(point * 0.45), noise(point * 0.45 + vec2(31, 17))) - vec2(0.5, 0.5)
  at = point + nudge * 0.9 + vec2(0, 1)
  (column, row) = (at.x.to_int_clamped(1, grid.width - 2), at.y.to_int_clamped(1, grid.height - 2))
  var sum = Sample {}
  for up in -1..=1 {
    for across in -1..=1 {
      weight = bell(at.x - F32(column + across) - 0.5) * bell(at.y - F32(row + up) - 0.5)
      cell = max(row + up, 1) * grid.width + column + across
      if @owners.items()[cell] == owner { sum += @cell_sample(cell) * weight }
    }
  }

  sum
}

// Even a last grain may be holding something up. A line of cells shows if they're this solid.
const least_solid: F32 = 0.7

fn Surface.cell_sample(self, cell: Int) -> Sample {
  (depth, kind) = (@depths.items()[cell], Int(@stones.items()[cell]))
  solid = mix(least_solid, 1, smoothstep(0, 2.6, depth)) * shading.step(0.01, depth)
  Sample {
    depth,
    solid,
    wet: @wetness.items()[cell],
    caprock: if kind == Int(Stone.caprock) { solid } else { 0 },
    seam: if kind == Int(Stone.seam) { solid } else { 0 },
    crack: if kind == Int(Stone.crack) { solid } else { 0 },
  }
}

// The quadratic B-spline, whose copies one apart add up to 1.
fn bell(offset: F32) -> F32 {
  distance = offset.abs()
  if distance < 0.5 { 0.75 - distance * distance } else { 0.5 * max(1.5 - distance, 0).powi(2) }
}

// How much of a pixel the rock covers.
pub fn Sample.coverage(self, pixel: F32) -> F32 {
  smoothstep(0.42 - pixel * 0.5, 0.42 + pixel * 0.5, @solid)
}

// How far the face stands toward the viewer, in cells. Ledges and knobs are added for the eye
// alone.
pub fn Sample.height(self, at: Vec2) -> F32 {
  bed = bed_at(at)
  ledges = noise(vec2(at.x * 0.025, bed * 0.3)) * 1.5 + noise(vec2(at.x * 0.06, bed * 1.1)) * 0.3
  knobs = rough_noise(at * vec2(0.07, 0.045)) * 5 + rough_noise(at * 0.5) * (0.25 + @caprock * 0.5)
  body = @depth * 0.5 + @depth.sqrt() * 1.6 + @caprock * 0.7 - @seam * 0.5 - @crack * 1.2
  max(body + ledges + knobs, 0) * smoothstep(0.2, 0.9, @solid)
}

// The color of the stone. `at` is where it stood in the block.
pub fn Sample.color(self, at: Vec2) -> Rgb {
  bed = bed_at(at)
  thick_beds = smoothstep(0.25, 0.8, noise(vec2(at.x * 0.004, bed * 0.12 + 3)))

  // Each bed was once a dune, so the fine lines in it slant their own way.
  slant = noise(vec2((bed * 0.12).floor(), 5)) - 0.5
  fine_lines = noise(vec2(at.x * 0.03, (bed + at.x * slant * 0.5) * 1.5))
  sandstone =
    rgb(0.42, 0.1, 0.035).mix(rgb(0.56, 0.2, 0.075), thick_beds * 0.75 + fine_lines * 0.25)

  // Dark streaks of varnish run down the old face, and are lost as it wears back.
  streaks = smoothstep(0.5, 0.85, rough_noise(at * vec2(0.3, 0.022))) * smoothstep(11, 16, @depth)
  share = 1 / max(@solid, 0.01)
  sandstone
      .mix(rgb(0.24, 0.075, 0.04) * (0.7 + fine_lines * 0.6), @caprock * share)
      .mix(rgb(0.13, 0.045, 0.035), streaks * 0.5)
      .mix(rgb(0.62, 0.43, 0.27) * (0.8 + fine_lines * 0.3), @seam * share)
      .mix(rgb(0.03, 0.012, 0.01), @crack * share)
    * (0.9 + noise(at * 3.7) * 0.2) * (1 - @wet * 0.62)
}
