import ./dolphin { Dolphin }
import ./plane { point }
import ./samples { disk }

test "a course round a disk is one whole circle" {
  level = each(-55.0, 0.0, 33.0)
  route = stations(disk(), level)
  expect route.all(it => distance(it.at, point(500.0, 350.0)).is_near(100.0 + level, 0.1))
  expect stretches(route).size == 1 and route[route.size - 1].leads_to(route[0])
}

test "the frame breaks a wide circle into a left and a right stretch" {
  expect stretches(stations(disk(), 300.0)).size == 2
}

test "there's no course deeper than the figure" {
  expect stretches(stations(disk(), -120.0)).is_empty()
}

test "a course turns a corner where a fin meets the body" {
  // The flukes make three hollows, and the fin, the flipper and the forehead at least one each.
  expect stretches(stations(Dolphin(:leaping).flow, 55.0)).size >= 6
}

expect lane_at(21.0) == 0 and lane_at(-1.0) == -1 and lane_level(-2) == -33.0
