const brick = rectangle(point(30.0, 10.0), heading(0.0), 20.0, 8.0)
const wedge = Polygon { corners: [point(0.0, 0.0), point(12.0, 0.0), point(0.0, 9.0)] }

test "a polygon's measures" {
  expect brick.area() == 160.0 and brick.center() == point(30.0, 10.0)
  expect brick.thickness() == 8.0
  expect wedge.area() == 54.0 and wedge.center() == point(4.0, 3.0)
  expect wedge.thickness().is_near(7.2, 1e-9)
}

test "an edge's normal points outward" {
  for edge in wedge.edges() {
    expect not wedge.contains(edge.at(0.5) + edge.normal())
    expect wedge.contains(edge.at(0.5) - edge.normal())
  }
}

test "clipping keeps the near side" {
  left = brick.clipped(heading(0.0), 25.0)
  expect left.area() == 40.0 and left.center() == point(22.5, 10.0)
  expect brick.clipped(heading(0.0), 40.0) == brick
  expect brick.clipped(heading(0.0), 19.0).corners.is_empty()
}
