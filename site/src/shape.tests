import ./plane { heading, rectangle }

fn square(x: F64, y: F64, degrees: F64) -> Shape {
  Shape.nearest(rectangle(point(x, y), heading(degrees), 20.0, 20.0)) else panic("out of range")
}

test "squares that touch aren't apart, and a hair's width is enough" {
  expect not are_apart(square(0.0, 0.0, 0.0), square(20.0, 0.0, 0.0))
  expect are_apart(square(0.0, 0.0, 0.0), square(20.01, 0.0, 0.0))
  expect not are_apart(square(0.0, 0.0, 0.0), square(0.0, 0.0, 45.0))
}

test "a diamond can sit off a square's corner, inside its bounds" {
  expect are_apart(square(0.0, 0.0, 0.0), square(17.2, 17.2, 45.0))
  expect are_apart(square(17.2, 17.2, 45.0), square(0.0, 0.0, 0.0))
  expect not are_apart(square(0.0, 0.0, 0.0), square(17.0, 17.0, 45.0))
}

test "a speck, or a polygon that's nowhere, has no shape" {
  expect Shape.nearest(rectangle(point(5.0, 5.0), heading(0.0), 0.001, 0.001)) is none
  expect Shape.nearest(rectangle(point(F64.nan(), 5.0), heading(0.0), 20.0, 20.0)) is none
}
