// A list of points, kept as two lists of numbers. In a browser that takes a fifth of the room.
import shading { Vec2, vec2 }

pub type Points { pub readonly source: ProofOnly<List<Vec2>>, xs: List<F32>, ys: List<F32> }
  claim identical(@xs, @source.map(point => point.x))
  claim identical(@ys, @source.map(point => point.y))

pub fn Points.new(points: [Vec2]) -> Points {
  claim identical(result.source, points)

  Points {
    source: proof_only(points),
    xs: points.map(point => point.x),
    ys: points.map(point => point.y),
  }
}

pub fn Points.unpacked(self) -> List<Vec2> {
  claim identical(result, @source)

  List.filled_by(@xs.size, at => vec2(@xs[at], @ys[at]))
}
