// A block of stone, and all that the weather has made of it.
import ./block { Block }
import ./collapse
import ./exposure
import ./grid { Cell }
import ./load { Load }
import ./rock { Rock }
import ./sand { Sand }
import ./wind { Wind }

// `original` is the number of grains that the block was drawn with.
pub type Landscape {
  pub readonly rock: Rock,
  pub readonly sand: Sand,
  pub readonly load: Load,
  pub readonly original: Int,
}
  // Standing rock plus loose and departed sand always equals the original block.
  claim @rock.total() + @sand.total() == @original
  claim every method { @original == old @original }

pub fn Landscape.new(block: Block) -> Landscape {
  claim result.original == block.grains.sum()

  stone = Rock(block)
  Landscape { rock: stone, sand: Sand(), load: Load(stone), original: block.grains.sum() }
}

// Where the grains are now. Fallen rock counts as loose.
pub data Tally { standing: Int, loose: Int, departed: Int }

pub fn Landscape.tally(self) -> Tally {
  claim result.standing + result.loose + result.departed == @original

  Tally {
    standing: @rock.standing.sum(),
    loose: @rock.fallen.sum() + @sand.loose(),
    departed: @sand.departed,
  }
}

// One round of weathering. Rock that can't bear its load gives way first, and the weather waits for
// the next round, so that it never goes by loads that are out of date.
pub fn Landscape.weather(edit self, wind: Wind) {
  @load.update(@rock)
  failing = collapse.failing_cells(@rock, @load.squeezes)
  if not failing.is_empty() {
    @rock.break_off(failing)
    return
  }

  doses = exposure.doses(@rock.standing, @sand.heaps, wind)
  for cell in @rock.weather(@load.squeezes, doses) {
    at = grid.center(cell)
    @sand.release(at, wind.at(at) * 0.3, F32(@rock.standing[cell]))
  }
}

// Moves whatever is loose.
pub fn Landscape.step(edit self, seconds: F32, wind: Wind) {
  @sand.step(seconds, wind, @rock.standing)
}

pub fn Landscape.chisel(edit self, cells: [Cell]) { @rock.break_off(cells) }
