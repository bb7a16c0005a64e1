import ./plane { Segment }

fn is_split_by(edge: Segment, line: Segment) -> Bool {
  (edge.from - line.from).dot(line.normal()) * (edge.to - line.from).dot(line.normal()) < -1e-9
}

test "each dolphin is a clockwise loop on the bed that never crosses itself" {
  dolphin = Dolphin(Posture.all[each(0..3)])
  outline = dolphin.flow.outline
  expect outline.area() > 100_000.0
  expect outline.corners.all(corner => floor.is_on_bed(corner, margin: -44.0))
  edges = outline.edges()
  expect not edges.any(a => edges.any(b => is_split_by(a, b) and is_split_by(b, a)))
  expect dolphin.flow.at(dolphin.eye).level < -44.0
}
