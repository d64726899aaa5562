// A layer that's kept as its differences from an earlier one, which many patches share.
import ./grid { Cell, Layer, cell_count }

// `source` is the layer itself, which only proofs can see. `cells` differ from the base, and
// `values` has what's in them. `spent` is how many cells the patches on this base have listed so
// far.
pub type Patch<T: Copy + Owned> {
  pub readonly source: ProofOnly<List<T>>,
  base: Frozen<Layer<T>>,
  cells: List<u16> = [],
  values: List<T> = [],
  spent: Int = 0,
}
  claim @source.size == cell_count and @values.size == @cells.size
  claim every at, cell in @cells { cell < cell_count and identical(@values[at], @source[cell]) }
  claim every cell in 0..cell_count {
    @cells.has(u16(cell)) or identical(@base.value[cell], @source[cell])
  }

// The layer drifts away from its base, so a new one soon pays for itself.
const most_spent = 4 * cell_count

// `earlier` only saves room. It can be a patch of any layer.
pub fn Patch.new<T: Copy + Owned>(
  layer: Layer<T>,
  earlier: read Patch<T>?,
  is_same: fn(T, T) -> Bool,
) -> Patch<T> {
  proved require every a: T {
    every b: T { not is_same(a, b) or identical(a, b) }
  }

  claim identical(result.source, layer)

  if earlier is some(last) and last.spent < most_spent {
    var cells = List<u16>(), values = List<T>()
    for cell, value in layer {
      if is_same(last.base[cell], value) { continue }
      cells.push(u16(cell))
      values.push(value)
    }

    // A copy leaves a list's spare room behind.
    return Patch {
      source: proof_only(layer),
      base: last.base,
      cells: copy cells,
      values: copy values,
      spent: last.spent + cells.size,
    }
  }

  Patch { source: proof_only(layer), base: Frozen.of(layer) }
}

pub fn Patch.unpacked<T: Copy + Owned>(self) -> Layer<T> {
  claim identical(result, @source)

  var layer = copy @base.value
  for at, cell in @cells { layer[cell] = @values[at] }
  layer
}
