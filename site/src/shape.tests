import ./plane { heading, rectangle }
import ./samples { corners_at, tile_at }

test "squares that touch aren't apart, and a hair's width is enough" {
  expect not are_apart(tile_at(0.0, 0.0).shape, tile_at(20.0, 0.0).shape)
  expect are_apart(tile_at(0.0, 0.0).shape, tile_at(20.01, 0.0).shape)
  expect not are_apart(tile_at(0.0, 0.0).shape, tile_at(0.0, 0.0, degrees: 45.0).shape)
}

test "a diamond can sit off a square's corner, inside its bounds" {
  expect are_apart(tile_at(0.0, 0.0).shape, tile_at(17.2, 17.2, degrees: 45.0).shape)
  expect are_apart(tile_at(17.2, 17.2, degrees: 45.0).shape, tile_at(0.0, 0.0).shape)
  expect not are_apart(tile_at(0.0, 0.0).shape, tile_at(17.0, 17.0, degrees: 45.0).shape)
}

test "a speck, or a polygon that's nowhere, has no shape" {
  expect Shape.nearest(rectangle(point(5.0, 5.0), heading(0.0), 0.001, 0.001)) is none
  expect Shape.nearest(rectangle(point(F64.nan(), 5.0), heading(0.0), 20.0, 20.0)) is none
}

test "corners that are backward, crossed, dented, flat or repeated are put right" {
  upright = corners_at([(0, 0), (8, 0), (8, 8), (0, 8)])
  for faulty in [
    upright.reversed(),
    corners_at([(0, 0), (8, 8), (8, 0), (0, 8)]),
    corners_at([(0, 0), (4, 1), (8, 0), (8, 8), (0, 8)]),
    corners_at([(0, 0), (4, 0), (8, 0), (8, 8), (0, 8)]),
    upright + upright,
  ] {
    expect Shape.around(faulty)?.corners == upright
  }
}

// On so small a grid, corners often repeat or line up.
test "the shape around some corners holds them all, and adds none" (spots: List<(u8, u8)>) {
  corners = spots.map(((x, y)) => Corner { x: x % 5, y: y % 5 })
  has_area = corners.any(a => corners.any(b => turns_right(corners[0], a, b)))
  expect (Shape.around(corners) is not none) == has_area

  made = Shape.around(corners) else return
  expect made.corners.all(corner => corners.has(corner))
  for edge in made.polygon().edges() {
    expect corners.all(
      it => (point(to_mm(it.x), to_mm(it.y)) - edge.from).dot(edge.normal()) < 1e-9
    )
  }
}
