import ./samples { corners_at, piece_around, tile_at }

fn cut(x1: F64, y1: F64, x2: F64, y2: F64) -> Segment {
  Segment { from: point(x1, y1), to: point(x2, y2) }
}

test "a nip gives the two sides of its line, the larger first" {
  (large, small) = square(:gold).nipped(cut(5.0, -1.0, 5.0, 1.0))
  expect large.shape.polygon().area() == 300.0 and large.shape.center() == point(-2.5, 0.0)
  expect small.shape.polygon().area() == 100.0 and small.shape.center() == point(7.5, 0.0)
}

test "a nip from corner to corner gives two triangles" {
  (one, other) = square(:gold).nipped(cut(-10.0, -10.0, 10.0, 10.0))
  expect one.shape.corners.size == 3 and other.shape.corners.size == 3
}

test "a square that was lifted at any angle still gives two triangles" {
  for degrees in 0..90 {
    lifted = tile_at(100.123, 100.456, degrees: F64(degrees))
    (one, other) = lifted.nipped(lifted.line_of(:diagonal))
    expect one.shape.corners.size == 3 and other.shape.corners.size == 3
  }
}

test "a cut that all but meets a corner leaves that corner on both parts" {
  corners =
    corners_at([(630, -1000), (1000, -1000), (1000, -729), (875, -367), (-141, -242), (-424, -678)])
  whole = piece_around(corners)
  from = whole.shape.center() + heading(137.0).perpendicular()
  (one, other) = whole.nipped(Segment { from, to: from + heading(137.0) })
  expect one.shape.corners.has(corners[0]) and other.shape.corners.has(corners[0])
}

test "a cut that misses, grazes or has no length is no nip" {
  expect square(:gold).nipped(cut(15.0, 0.0, 15.0, 1.0)) fails NipRefusal.missed
  expect square(:gold).nipped(cut(10.0, 0.0, 10.0, 1.0)) fails NipRefusal.missed
  expect square(:gold).nipped(cut(1.0, 1.0, 1.0, 1.0)) fails NipRefusal.missed
  expect square(:gold).nipped(cut(8.0, 0.0, 8.0, 1.0)) fails NipRefusal.too_thin
}

test "a strip of 2.5 mm can be nipped off, and none that's thinner" {
  (edge, way) = (each(-1.0, 1.0), each(-1.0, 1.0))
  (_, strip) = square(:gold).nipped(cut(7.5 * edge, 0.0, 7.5 * edge, way))
  expect strip.description() == "Gold, 4 corners, 50 mm²"
  expect square(:gold).nipped(cut(7.51 * edge, 0.0, 7.51 * edge, way)) fails NipRefusal.too_thin
}

// Legs of 3.55 mm make a chip 2.51 mm thick, and legs of 3.52 mm make it 2.49.
test "a chip off a corner is measured from the cut to its tip" {
  expect square(:gold).nipped(cut(6.45, 10.0, 10.0, 6.45)) succeeds
  expect square(:gold).nipped(cut(6.48, 10.0, 10.0, 6.48)) fails NipRefusal.too_thin
}

// The strip along this triangle's base would have 36 of its 50 mm².
test "the larger part mustn't be a sliver either" {
  corners = corners_at([(0, 0), (2000, 0), (1000, 500)])
  whole = piece_around(corners)
  expect whole.nipped(cut(0.0, 2.5, 1.0, 2.5)) succeeds
  expect whole.nipped(cut(0.0, 2.4, 1.0, 2.4)) fails NipRefusal.too_thin
}

fn expect_parts_to_make_up_the_whole(cuts: [(u8, i8)]) {
  var piece = square(:lapis)
  for (degrees, offset) in cuts {
    along = heading(F64(degrees))
    from = piece.shape.center() + along.perpendicular() * F64(offset % 8)
    (large, small) = piece.nipped(Segment { from, to: from + along }) catch _ { continue }
    (whole, one, other) = (piece.shape.polygon(), large.shape.polygon(), small.shape.polygon())

    // Only the two new corners are rounded, each by under a hundredth of a millimeter.
    expect (one.area() + other.area()).is_near(whole.area(), 0.25)
    expect whole.corners.all(corner => one.corners.has(corner) or other.corners.has(corner))
    expect not one.contains(other.center()) and not other.contains(one.center())

    // Each part keeps to its own side of the cut, but for a corner that the cut was pulled to.
    side = along.perpendicular() * if along.cross(one.center() - from) > 0.0 { 1.0 } else { -1.0 }
    expect one.corners.all(corner => (corner - from).dot(side) > -0.1)
    expect other.corners.all(corner => (corner - from).dot(side) < 0.1)
    expect one.corners.count(corner => other.corners.has(corner)) == 2
    piece = large
  }
}

test "however a piece is nipped, its parts make it up again" (cuts: List<(u8, i8)>) {
  expect_parts_to_make_up_the_whole(cuts)
}

test "a cut through a tiny edge doesn't give that edge to both parts" {
  expect_parts_to_make_up_the_whole([
    (44, 1), (217, 0), (28, -58), (93, -108), (248, -2), (88, 0), (171, 18),
  ])
}

test "a held piece turns about its center" {
  (_, strip) = square(:gold).nipped(cut(5.0, -1.0, 5.0, 1.0))
  pose = Pose { at: point(100.0, 50.0), degrees: 90.0 }
  expect strip.outline_at(pose).contains(point(109.0, 52.0))
  expect not strip.outline_at(pose).contains(point(102.0, 59.0))
  expect plane.distance(strip.point_under(pose, point(109.0, 52.0)), point(9.5, -9.0)) < 1e-9
}

test "the quick cuts give the shapes that they name" {
  for (quick, name) in [
    (QuickCut.halve, "Gold, 4 corners, 200 mm²"),
    (QuickCut.diagonal, "Gold, 3 corners, 200 mm²"),
    (QuickCut.wedge, "Gold, 4 corners, 200 mm²"),
  ] {
    (one, other) = square(:gold).nipped(square(:gold).line_of(quick))
    expect one.description() == name and other.description() == name
    expect (one.shape.polygon().thickness() == 10.0) == (quick == :halve)
  }
}
