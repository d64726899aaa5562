// Ready-made blocks. None is carved into its final shape: each only has the soft seams, cracks and
// hard caps that lead the weather toward one.
import shading { Vec2, abs, modulo, noise, random, sin, smoothstep, vec2 }
import ./block { Block }
import ./grid
import ./stone { Stone, bed_at, full_depth }

pub table Design | label: Str {
  arch           | "Arch"
  arcade         | "Arcade"
  hoodoos        | "Hoodoos"
  windows        | "Twin windows"
  plain          | "Plain block"
  bare           | "Bare ground"
}

// The design that follows once this one has worn away. The last two are left for the viewer to work
// on.
pub table next_after(design: Design) -> Design? {
  :arch           => :arcade
  :arcade         => :hoodoos
  :hoodoos        => :windows
  :windows        => :arch
  :plain or :bare => none
}

// Each seed gives a different block of the same design.
pub fn Design.block(self, seed: u16) -> Block {
  var drawn = Block {}
  for cell in 0..grid.cell_count {
    if not grid.is_inside(cell) { continue }
    spot = Spot.new(grid.center(cell), seed)
    kind = @stone_at(spot) else continue
    drawn.stones[cell] = kind
    drawn.grains[cell] = (@thickness_at(spot) * full_depth).round().to_int_clamped(0, full_depth)
  }

  drawn.round_off()
  drawn
}

// A place in the block, with x measured from its middle. It's pushed about a little, so that simple
// shapes come out rough.
data Spot { x: F32, y: F32, bed: F32, seed: F32 }

fn Spot.new(at: Vec2, seed: u16) -> Spot {
  shift = random(seed) * 500
  x = at.x - grid.width / 2 + roughness(at + vec2(shift, 0))
  Spot { x, y: at.y + roughness(at + vec2(shift, 300)) * 0.6, bed: bed_at(at), seed: shift }
}

fn roughness(at: Vec2) -> F32 { noise(at * 0.03) * 11 + noise(at * 0.11) * 4 - 7.5 }

// A number from -1 to 1 that's the same all over one block.
fn Spot.whim(self, number: F32) -> F32 { sin(@seed * 7 + number * @seed) }

// Less than 1 inside an ellipse.
fn Spot.oval(self, x: F32, y: F32, half_width: F32, half_height: F32) -> F32 {
  vec2((@x - x) / half_width, (@y - y) / half_height).length()
}

fn Design.stone_at(self, spot: Spot) -> Stone? {
  match self {
    :arch => arch(spot)
    :arcade => arcade(spot)
    :hoodoos => hoodoos(spot)
    :windows => windows(spot)
    :plain => mesa(spot, half_width: 90, top: 88)
    :bare => none
  }
}

// The arch is the first thing that anyone sees, so its alcove has already begun to break through.
fn Design.thickness_at(self, spot: Spot) -> F32 {
  if self == :arch { smoothstep(0.3, 1.5, spot.oval(-4, 22, 30, 20)) } else { 1 }
}

// A block with a flat top of caprock, and sides that spread toward the ground. The thicker a
// design's cap, the longer it lasts.
fn mesa(spot: Spot, half_width: F32, top: F32, cap: F32 = 12) -> Stone? {
  if abs(spot.x) > half_width + (top - spot.y) * 0.12 or spot.y > top { return none }
  if spot.y > top - cap { :caprock } else { :sandstone }
}

fn arch(spot: Spot) -> Stone? {
  across = abs(spot.x + spot.whim(1) * spot.y * 0.12) / 98
  top = 102 - across.pow(2.6) * 72
  if spot.y > top or across > 1.06 - spot.y * 0.002 { return none }
  if spot.y > top - 15 + across.powi(6) * 30 { return :caprock }
  if spot.oval(0, 20, 42, 22) < 1 { :seam } else { :sandstone }
}

// Two broken seams. The unbroken parts become pillars, which branch to reach each other.
fn arcade(spot: Spot) -> Stone? {
  kind = try mesa(spot, half_width: 96, top: 94)
  is_low_seam = abs(spot.bed - 30) < 5 and sin(spot.x * 0.115 + spot.whim(1)) > -0.45
  is_high_seam = abs(spot.bed - 63) < 3.5 and sin(spot.x * 0.2 + spot.whim(2) * 3) > -0.1
  if (is_low_seam or is_high_seam) and abs(spot.x) < 88 { :seam } else { kind }
}

// Deep cracks part the block into towers, and thin seams pinch each tower in.
fn hoodoos(spot: Spot) -> Stone? {
  along = (spot.x + 105) / 42
  top = 70 + noise(vec2(along.floor(), spot.seed)) * 36 - abs(along.floor() - 2) * 4
  kind = try mesa(spot, half_width: 102, top, cap: 17)
  if not 0 < along < 5 { return none }
  if abs(modulo(along, 1) - 0.5) > 0.47 and spot.y > 12 { return :crack }
  if abs(spot.bed - 26) < 1.5 or abs(spot.bed - 48) < 1.1 { :seam } else { kind }
}

fn windows(spot: Spot) -> Stone? {
  top = 84 + sin(spot.x * 0.025 + spot.whim(1) + 3) * 9 - (abs(spot.x) / 110).powi(4) * 45
  if spot.y > top or abs(spot.x) > 116 - spot.y * 0.15 { return none }
  if spot.y > top - 15 + (abs(spot.x) / 100).powi(6) * 17 { return :caprock }
  is_soft = spot.oval(-46, 34, 27, 12) < 1 or spot.oval(44, 22, 30, 10) < 1
  if is_soft { :seam } else { :sandstone }
}
