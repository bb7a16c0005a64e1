import test_tabs { wait }
import ./piece { square }
import ./plane { distance, heading, point }
import ./player { color_at, open_floor, point_at }
import ./samples { disk, shore }

test "the needle passes through the piece's center, along the flow there" {
  pose = Pose { at: point(600.0, 250.0), degrees: 10.0 }
  needle = Needle.over(square(:gold), pose, disk()) else panic("no needle")
  expect distance(needle.at, pose.at) < 0.01 and distance(needle.direction, heading(45.0)) < 0.01
}

test "the degrees are rounded up" {
  for (degrees, shown) in [(0.0, 0), (0.2, 1), (11.2, 12), (-12.2, 13), (44.5, 45), (50.5, 40)] {
    pose = Pose { at: point(500.0, 300.0), degrees }
    expect Needle.over(square(:gold), pose, shore())?.degrees_off == shown
  }
}

test "the needle is green along a straight piece, and red along a crooked one" with test_tabs {
  (degrees, is_straight) = each(("0", true), ("20", false))
  tab = open_floor()
  tab.type("Turn", degrees)
  point_at(tab, 580.0, 310.0)
  wait(50ms)

  // The needle is dashed and thin, so this adds up a patch that it crosses beside the piece.
  patch = List.filled_by(20, i => color_at(tab, "#overlay", 600.0 + F64(i % 5), 307.5 + F64(i / 5)))
  greenness = patch.sum(color => color.g - color.r)
  expect if is_straight { greenness > 0 } else { greenness < 0 }
}
