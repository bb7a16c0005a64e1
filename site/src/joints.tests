import ./piece { Piece }
import ./plane { point }
import ./samples { floor_of, piece_of, tile_at }

// The widths of the first piece's joints, clockwise.
fn widths(pieces: [Piece]) -> List<F64> {
  joints_of(floor_of(pieces), 0).map(joint => joint.span.length().round_to(2))
}

test "a quarter tile has a joint of its own on each side" {
  spots = [(100.0, 100.0), (100.0, 88.0), (113.0, 100.0), (100.0, 117.0), (71.0, 100.0)]
  expect widths(spots.map(((x, y)) => tile_at(x, y, length: 10.0, width: 10.0)))
    == [2.0, 3.0, 7.0, 19.0]
}

test "an edge has a joint if it's 6 mm long, or nine tenths as long as its tile is thick" {
  (butt, tip, has_joint) =
    each((10.0, 6.0, true), (10.0, 5.98, false), (4.0, 3.62, true), (4.0, 3.58, false))
  corners = [
    point(90.0, 100.0),
    point(110.0, 100.0),
    point(110.0, 100.0 + tip),
    point(90.0, 100.0 + butt),
  ]
  wedge = piece_of(Polygon { corners })
  expect widths([wedge, tile_at(128.0, 100.0)]) == if has_joint { [8.0] } else { [] }
}

test "a joint that tapers is as wide as its middle" {
  corners = [point(111.0, 90.0), point(130.0, 90.0), point(130.0, 110.0), point(119.0, 110.0)]
  wedge = piece_of(Polygon { corners })
  expect widths([tile_at(100.0, 100.0), wedge]) == [5.0]
}

test "a neighbor has to face the middle of an edge, and a point a quarter of the way along" {
  way = each(-1.0, 1.0)
  for (from, to, is_joint) in [(-0.1, 5.1, true), (0.1, 10.0, false), (-0.1, 4.9, false)] {
    neighbor = tile_at(118.0, 100.0 + way * (from + to) / 2.0, length: 10.0, width: to - from)
    expect widths([tile_at(100.0, 100.0), neighbor]) == if is_joint { [3.0] } else { [] }
  }
}

test "a joint ends at the nearest tile, whichever was laid first" {
  (near, far) = (tile_at(115.0, 100.0, length: 4.0), tile_at(129.0, 100.0))
  expect widths([tile_at(100.0, 100.0), near, far]) == [3.0]
  expect widths([tile_at(100.0, 100.0), far, near]) == [3.0]
}

test "a neighbor is seen on any side, until a whole square would fit" {
  (x, y) = each((1.0, 0.0), (-1.0, 0.0), (0.0, 1.0), (0.0, -1.0))
  own = tile_at(100.0, 100.0)
  expect widths([own, tile_at(100.0 + 39.99 * x, 100.0 + 39.99 * y)]) == [19.99]
  expect widths([own, tile_at(100.0 + 40.0 * x, 100.0 + 40.0 * y)]).is_empty()
}

test "each side of the frame makes a joint" {
  expect widths([tile_at(12.0, 13.0)]) == [3.0, 2.0]
  expect widths([tile_at(1039.0, 685.0)]) == [7.0, 9.0]
}
