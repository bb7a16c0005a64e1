import ./dolphin { Dolphin }
import ./plane { point }
import ./samples { reach_across, shape_of, shore }

fn is_laid(thickness: F64, degrees: F64) -> Bool {
  outline = rectangle(point(500.0, 300.0), heading(degrees), 20.0, thickness)
  sound_piece(outline, :gold, shore()) is not none
}

test "the page's own tiles are held to the player's limits" {
  expect is_laid(2.5, 0.0) and not is_laid(2.49, 0.0)
  expect is_laid(20.0, 11.9) and not is_laid(20.0, 12.1)
}

test "a tile that's astride is cut back to the side that's asked for, and any other is left whole" {
  astride = rectangle(point(500.0, 398.0), heading(0.0), 20.0, 20.0)
  expect sound_piece(astride, :gold, shore()) is none
  for (side, top, bottom) in [(1.0, 38_800, 40_200), (-1.0, 39_800, 40_800)] {
    bounds = shape_of(cut_back(astride, shore(), side)).bounds
    expect (bounds.top, bounds.bottom) == (top, bottom)
  }

  near = astride.moved(point(0.0, -5.1))
  expect cut_back(near, shore(), 1.0) == near
}

test "a square is cut clear of the flipper's tip, and keeps most of itself" {
  flow = Dolphin(:leaping).flow
  kept = cut_back(rectangle(point(636.0, 448.0), heading(45.0), 20.0, 20.0), flow, 1.0)
  expect reach_across(flow, shape_of(kept)) <= 3.0 and kept.area() > 200.0
}
