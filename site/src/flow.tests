import ./plane { distance, heading, point, rectangle }
import ./samples { disk, shape_of, shore, square_at }

test "the flow circles a disk, inside it and out" (degrees: u16) {
  radius = each(60.0, 100.0, 250.0)
  outward = heading(F64(degrees % 360))
  reading = disk().at(point(500.0, 350.0) + outward * radius)
  expect distance(reading.direction, outward.perpendicular()) < 0.03
  expect reading.level.is_near(radius - 100.0, 0.05)
}

test "the same square is straight in one place and crooked in another" {
  expect not disk().is_crooked(square_at(500.0, 200.0).shape)
  expect disk().is_crooked(square_at(600.0, 250.0).shape)
  expect not disk().is_crooked(square_at(600.0, 250.0, degrees: 45.0).shape)
}

test "a square may be up to twelve degrees off, on any of its sides" {
  quarter = each(0..4)
  for (off, is_crooked) in [(11.5, false), (-11.5, false), (12.5, true), (-12.5, true)] {
    tile = square_at(500.0, 300.0, degrees: 90.0 * F64(quarter) + off)
    expect shore().is_crooked(tile.shape) == is_crooked
  }
}

test "a triangle can follow its long side, but a chipped corner doesn't count" {
  diamond = rectangle(point(500.0, 300.0), heading(45.0), 20.0, 20.0)
  expect not shore().is_crooked(shape_of(diamond.clipped(heading(90.0), 300.0)))
  expect shore().is_crooked(shape_of(diamond.clipped(heading(90.0), 311.0)))
}
