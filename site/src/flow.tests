import ./dolphin { Dolphin, Posture }
import ./plane { heading, point, rectangle }
import ./samples { disk, reach_across, shape_of, shore, tile_at }

test "the flow circles a disk, inside it and out" (degrees: u16) {
  radius = each(60.0, 100.0, 250.0)
  outward = heading(F64(degrees % 360))
  reading = disk().at(point(500.0, 350.0) + outward * radius)
  expect distance(reading.direction, outward.perpendicular()) < 0.03
  expect reading.level.is_near(radius - 100.0, 0.05)
}

test "the same square is straight in one place and crooked in another" {
  expect not disk().is_crooked(tile_at(500.0, 200.0).shape)
  expect disk().is_crooked(tile_at(600.0, 250.0).shape)
  expect not disk().is_crooked(tile_at(600.0, 250.0, degrees: 45.0).shape)
}

test "a square may be up to twelve degrees off, on any of its sides" {
  quarter = each(0..4)
  for (off, is_crooked) in [(11.5, false), (-11.5, false), (12.5, true), (-12.5, true)] {
    tile = tile_at(500.0, 300.0, degrees: 90.0 * F64(quarter) + off)
    expect shore().is_crooked(tile.shape) == is_crooked
  }
}

test "a triangle can follow its long side, but a chipped corner doesn't count" {
  diamond = rectangle(point(500.0, 300.0), heading(45.0), 20.0, 20.0)
  expect not shore().is_crooked(shape_of(diamond.clipped(heading(90.0), 300.0)))
  expect shore().is_crooked(shape_of(diamond.clipped(heading(90.0), 311.0)))
}

// This parallelogram's longest edges are 20 mm at full size, and 37 degrees off. The others are
// level.
test "a main edge is at least six tenths of the longest, whatever the tile's size" {
  scale = each(1.0, 0.5)
  for (level, is_main) in [(12.02, true), (12.0, true), (11.98, false)] {
    corners = [point(0.0, 0.0), point(level, 0.0), point(level + 12.0, 16.0), point(12.0, 16.0)]
    tile = shape_of(Polygon { corners: corners.map(it => point(500.0, 300.0) + it * scale) })
    expect shore().is_crooked(tile) == not is_main
  }
}

// This keystone's center of gravity is at (7, 0), though the middle of its corners is at (9, 0).
// The flow circles a speck, so it's level only straight above that.
test "the flow that counts is the one at a tile's center of gravity" {
  corners = [point(0.0, -10.0), point(18.0, -2.0), point(18.0, 2.0), point(0.0, 10.0)]
  for (x, is_crooked) in [(7.0, false), (9.0, true)] {
    speck = Flow { outline: rectangle(point(x, 2.0), heading(0.0), 0.01, 0.01) }
    expect speck.is_crooked(shape_of(Polygon { corners })) == is_crooked
  }
}

const dolphins = Posture.all.map(posture => Dolphin(posture).flow)

test "round each dolphin, the flow is square to the way to the nearest of its outline" (
  x: u8,
  y: u8,
) {
  spot = point(4.14 * F64(x), 2.76 * F64(y))
  for flow in dolphins {
    reading = flow.at(spot)
    foot = spot + reading.direction.perpendicular() * reading.level
    edges = flow.outline.edges()
    expect edges.any(it => distance(it.from, foot) + distance(foot, it.to) < it.length() + 1e-6)

    marks = edges.flat_map(edge => List.filled_by(10, i => edge.at(F64(i) / 10.0)))
    expect marks.all(mark => distance(mark, spot) > reading.level.abs() - 1e-6)
  }
}

test "a tile is astride if it reaches over 3 mm to both sides of the outline" {
  way = each(-1.0, 1.0)
  for (off, is_astride) in [(0.0, true), (6.9, true), (7.1, false), (11.0, false), (50.0, false)] {
    tile = tile_at(500.0, 400.0 + way * off).shape
    expect shore().is_astride(tile) == is_astride and not shore().is_crooked(tile)
  }

  expect not shore().is_astride(tile_at(500.0, 400.0 + way * 0.1, width: 6.0).shape)
  expect shore().is_astride(tile_at(500.0, 400.0, width: 6.2).shape)
}

test "the flipper's tip puts a square astride, though none of its corners is inside" {
  (flow, tile) = (dolphins[0], tile_at(636.0, 448.0, degrees: 45.0).shape)
  expect tile.polygon().corners.all(corner => flow.at(corner).level > -1.0)
  expect flow.is_astride(tile) and not flow.is_crooked(tile)
}

test "a tile near a dolphin's outline is astride just when a slow walk round its rim says so" (
  place: u16,
  off: (i8, i8),
  size: (u8, u8),
  turn: u8,
) {
  flow = dolphins[place % 3]
  at = flow.outline.corners[Int(place) % flow.outline.corners.size]
    + point(F64(off.0), F64(off.1)) / 10.0
  tile = shape_of(rectangle(at, heading(F64(turn)), F64(20 - size.0 % 18), F64(20 - size.1 % 18)))
  reach = reach_across(flow, tile)
  if not reach.is_near(3.0, 0.15) { expect flow.is_astride(tile) == (reach > 3.0) }
}

test "a tile is measured square to its own edge, with its length along the flow" {
  (degrees, length, width) = each((0.0, 18.0, 7.0), (11.0, 18.0, 7.0), (82.0, 7.0, 18.0))
  tile = shape_of(rectangle(point(500.0, 300.0), heading(degrees), 18.0, 7.0))
  expect shore().extent_of(tile) == Extent { length, width }
}

test "a triangle that follows its long side is measured by that side" {
  diamond = rectangle(point(500.0, 300.0), heading(45.0), 20.0, 20.0)
  half = shape_of(diamond.clipped(heading(90.0), 300.0))
  expect shore().extent_of(half) == Extent { length: 28.3, width: 14.1 }
}
