import ./dolphin { Dolphin }
import ./piece { square }
import ./samples { floor_of, shore, tile_at }

fn lands_at(laid: Floor, x: F64, y: F64) -> Point? {
  pose = try settled(laid, shore(), square(:teal), Pose { at: point(x, y), degrees: 0.0 })
  pose.at.map(mm => mm.round_to(2))
}

test "a piece that has room stays where it's put" {
  expect lands_at(floor_of([tile_at(100.0, 100.0)]), 124.0, 103.0) == point(124.0, 103.0)
}

test "a piece slides off a neighbor or the frame, but not far" {
  laid = floor_of([tile_at(100.0, 100.0)])
  expect lands_at(laid, 115.0, 103.0) == point(122.0, 103.0)
  expect lands_at(laid, 112.3, 103.0) == point(120.2, 103.0)
  expect lands_at(laid, 112.1, 103.0) is none
  expect lands_at(laid, 111.0, 103.0) is none
  expect lands_at(laid, 6.0, 697.0) == point(11.0, 693.0)
  expect lands_at(laid, 0.0, 300.0) is none
}

test "a piece squeezes into a slot that's too tight for proper joints" {
  laid = floor_of([tile_at(100.0, 100.0), tile_at(141.0, 100.0)])
  expect lands_at(laid, 123.0, 100.0) == point(120.8, 100.0)
}

test "a piece that only just fits its slot has room there" {
  laid = floor_of([tile_at(100.0, 100.0), tile_at(140.16, 100.0)])
  expect lands_at(laid, 120.08, 100.0) == point(120.08, 100.0)
}

test "a piece slides 4 mm off the outline, to its own side, if that's enough" {
  way = each(-1.0, 1.0)
  for (held, lands) in [(7.1, 7.1), (6.9, 10.9), (3.1, 7.1), (2.9, 2.9)] {
    expect lands_at(Floor(), 500.0, 400.0 + way * held) == point(500.0, 400.0 + way * lands)
  }
}

test "a piece stays astride if there's no room to slide to" {
  expect lands_at(floor_of([tile_at(500.0, 372.0)]), 500.0, 395.0) == point(500.0, 395.0)
}

test "a piece that a neighbor pushes astride slides from where it's pushed to" {
  laid = floor_of([tile_at(480.0, 395.0)])
  expect lands_at(laid, 497.0, 395.0) == point(502.0, 391.0)
}

test "a square slides square to the dolphin's back, unless it's too far over" {
  (y, lands) = each((139.0, point(723.3, 142.9)), (135.0, point(724.0, 135.0)))
  held = Pose { at: point(724.0, y), degrees: 12.0 }
  pose = settled(Floor(), Dolphin(:leaping).flow, square(:basalt), held) else panic("no room")
  expect distance(pose.at, lands) < 0.1 and pose.degrees == 12.0
}
