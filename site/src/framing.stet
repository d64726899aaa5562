// Chooses the part of the world that the window shows, so that the controls don't hide the rock.
import page { Rect }
import shading { Camera2d, vec2 }
import ./designs { Design }
import ./grid

// Where things are in the window, in its pixels. The `panels` are along its top, and the controls
// along its bottom start at `dock_top`. The `skyline` is the rock's height in each column.
pub data Layout { width: F32, height: F32, panels: List<Rect>, dock_top: F32, skyline: List<Int> }

var first_arch = skyline_of(Design.arch)

// The controls are measured, since their sizes depend on the device and its fonts.
pub fn camera() -> Camera2d {
  window = page.rect("canvas") else panic("there's no canvas")
  Layout {
    width: F32(max(window.width, 1)),
    height: F32(max(window.height, 1)),
    panels: ["header .title", "header .glass"].filter_map(selector => page.rect(selector)),
    dock_top: F32(page.rect(".dock")?.y else window.height),
    skyline: @first_arch,
  }.camera()
}

// How many cells of the Arch or the ground a control may cover before the picture is moved.
const leeway: F32 = 1

// Once it's moved, this many pixels are left between them, so that a finger can reach the ground.
const gap: F32 = 6

// The usual picture has at least this many cells of desert floor below the grid, for the heaps to
// spread over and the controls to lie on.
const least_floor: F32 = 34
const least_height: F32 = grid.height + least_floor

// In a narrow window, this many cells keep the grid off each side.
const side_margin: F32 = 4

// A tall window has height to spare. The floor gets this share, and the sky a little more.
const floor_share: F32 = 0.4

// It always has the whole grid. Its height is negative because the world's y runs up.
pub fn Layout.camera(self) -> Camera2d {
  aspect = @width / @height
  height = max(least_height, (grid.width + 2 * side_margin) / aspect)
  below_ground = least_floor + (height - least_height) * floor_share
  usual = Camera2d {
    top_left: vec2((grid.width - height * aspect) / 2, height - below_ground),
    size: vec2(height * aspect, -height),
  }

  full_scale = @height / height
  (usual_ground, slack) = (usual.top_left.y * full_scale, leeway * full_scale)
  if @highest_ground(full_scale) - slack <= usual_ground <= @dock_top + slack { return usual }

  // The rock goes midway between the controls, as large as will fit.
  for percent in reverse 10..=100 {
    scale = full_scale * F32(percent) / 100
    (highest, lowest) = (@highest_ground(scale) + gap, @dock_top - gap)
    if highest > lowest { continue }
    ground = (highest + lowest) / 2
    return Camera2d {
      top_left: vec2((grid.width - @width / scale) / 2, ground / scale),
      size: vec2(@width, -@height) / scale,
    }
  }

  // No picture would be worth seeing between them.
  usual
}

// How far down the window the ground has to be, with so many pixels to a cell, for the grid to be
// in the window and the rock to be under the panels.
fn Layout.highest_ground(self, scale: F32) -> F32 {
  var ground = grid.height * scale
  for column, top in @skyline {
    left = F64(@width / 2 + F32(column - grid.width / 2) * scale)
    for panel in @panels {
      if left + F64(scale) > panel.x and left < panel.x + panel.width {
        ground = max(ground, F32(panel.y + panel.height) + F32(top) * scale)
      }
    }
  }

  ground
}

fn skyline_of(design: Design) -> List<Int> {
  var tops = List.filled(grid.width, 0)
  for cell, grains in design.block(0).grains {
    if grains > 0 { tops[grid.column(cell)] = grid.row(cell) }
  }

  tops
}
