fn cut(x1: F64, y1: F64, x2: F64, y2: F64) -> Segment {
  Segment { from: point(x1, y1), to: point(x2, y2) }
}

test "a nip gives the two sides of its line, the larger first" {
  (large, small) = square(:gold).nipped(cut(5.0, -1.0, 5.0, 1.0))
  expect large.shape.polygon().area() == 300.0 and large.shape.center() == point(-2.5, 0.0)
  expect small.shape.polygon().area() == 100.0 and small.shape.center() == point(7.5, 0.0)
}

test "a nip from corner to corner gives two triangles" {
  (one, other) = square(:gold).nipped(cut(-10.0, -10.0, 10.0, 10.0))
  expect one.shape.corners.size == 3 and other.shape.corners.size == 3
}

test "a cut that misses, grazes or has no length is no nip" {
  expect square(:gold).nipped(cut(15.0, 0.0, 15.0, 1.0)) fails NipRefusal.missed
  expect square(:gold).nipped(cut(10.0, 0.0, 10.0, 1.0)) fails NipRefusal.missed
  expect square(:gold).nipped(cut(1.0, 1.0, 1.0, 1.0)) fails NipRefusal.missed
  expect square(:gold).nipped(cut(8.0, 0.0, 8.0, 1.0)) fails NipRefusal.too_thin
}

test "however a piece is nipped, its parts make it up again" (cuts: List<(u8, i8)>) {
  var piece = square(:lapis)
  for (degrees, offset) in cuts {
    along = heading(F64(degrees))
    from = piece.shape.center() + along.perpendicular() * F64(offset % 8)
    (large, small) = piece.nipped(Segment { from, to: from + along }) catch _ { continue }
    (whole, one, other) = (piece.shape.polygon(), large.shape.polygon(), small.shape.polygon())

    // Only the two new corners are rounded, each by under a hundredth of a millimeter.
    expect (one.area() + other.area()).is_near(whole.area(), 0.25)
    expect whole.corners.all(corner => one.corners.has(corner) or other.corners.has(corner))
    expect not one.contains(other.center()) and not other.contains(one.center())
    piece = large
  }
}

test "a held piece turns about its center" {
  (_, strip) = square(:gold).nipped(cut(5.0, -1.0, 5.0, 1.0))
  pose = Pose { at: point(100.0, 50.0), degrees: 90.0 }
  expect strip.outline_at(pose).contains(point(109.0, 52.0))
  expect not strip.outline_at(pose).contains(point(102.0, 59.0))
  expect plane.distance(strip.point_under(pose, point(109.0, 52.0)), point(9.5, -9.0)) < 1e-9
}

test "the quick cuts give the shapes that they name" {
  for (quick, name) in [
    (QuickCut.halve, "Gold, 4 corners, 200 mm²"),
    (QuickCut.diagonal, "Gold, 3 corners, 200 mm²"),
    (QuickCut.wedge, "Gold, 4 corners, 200 mm²"),
  ] {
    (one, other) = square(:gold).nipped(square(:gold).line_of(quick))
    expect one.description() == name and other.description() == name
    expect (one.shape.polygon().thickness() == 10.0) == (quick == :halve)
  }
}
