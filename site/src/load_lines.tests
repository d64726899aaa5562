import ./sketch { gateway }

test "each line in a gateway runs to the foot of the nearer leg" {
  land = Landscape(gateway())
  lines = trace(land).group_by(segment => segment.line)
  expect lines.size >= 6
  for _, segments in lines {
    end = segments[segments.size - 1].to
    expect end.y < 0.1
    expect if segments[0].from.x < 130 { 100 < end.x < 108 } else { 152 < end.x < 160 }
  }
}
