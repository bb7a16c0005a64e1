import ./piece { square }
import ./samples { floor_of, square_at }

fn lands_at(laid: Floor, x: F64, y: F64) -> Point? {
  pose = try settled(laid, square(:teal), Pose { at: point(x, y), degrees: 0.0 })
  pose.at.map(mm => mm.round_to(2))
}

test "a piece that has room stays where it's put" {
  expect lands_at(floor_of([square_at(100.0, 100.0)]), 124.0, 103.0) == point(124.0, 103.0)
}

test "a piece slides off a neighbor or the frame, but not far" {
  laid = floor_of([square_at(100.0, 100.0)])
  expect lands_at(laid, 115.0, 103.0) == point(122.0, 103.0)
  expect lands_at(laid, 112.3, 103.0) == point(120.2, 103.0)
  expect lands_at(laid, 112.1, 103.0) is none
  expect lands_at(laid, 111.0, 103.0) is none
  expect lands_at(laid, 6.0, 697.0) == point(11.0, 693.0)
  expect lands_at(laid, 0.0, 300.0) is none
}

test "a piece squeezes into a slot that's too tight for proper joints" {
  laid = floor_of([square_at(100.0, 100.0), square_at(141.0, 100.0)])
  expect lands_at(laid, 123.0, 100.0) == point(120.8, 100.0)
}

test "a piece that only just fits its slot has room there" {
  laid = floor_of([square_at(100.0, 100.0), square_at(140.16, 100.0)])
  expect lands_at(laid, 120.08, 100.0) == point(120.08, 100.0)
}
