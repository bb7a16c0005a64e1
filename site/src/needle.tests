import ./piece { square }
import ./plane { distance, heading, point }
import ./samples { disk, shore }

test "the needle passes through the piece's center, along the flow there" {
  pose = Pose { at: point(600.0, 250.0), degrees: 10.0 }
  needle = Needle.over(square(:gold), pose, disk()) else panic("no needle")
  expect distance(needle.at, pose.at) < 0.01 and distance(needle.direction, heading(45.0)) < 0.01
}

test "the degrees are rounded up" {
  for (degrees, shown) in [(0.0, 0), (0.2, 1), (11.2, 12), (-12.2, 13), (44.5, 45), (50.5, 40)] {
    pose = Pose { at: point(500.0, 300.0), degrees }
    expect Needle.over(square(:gold), pose, shore())?.degrees_off == shown
  }
}
