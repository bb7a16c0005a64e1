import test_tabs { css }
import ./dolphin { Dolphin }
import ./plane { degrees_of, point }
import ./player { flood, open_with, scores }
import ./samples { floor_of, square_at }
import ./work { Work }

with test_tabs

test "45 scattered tiles make an Apprentice, and the list says what the other ranks need" {
  set_time_limit(120s)
  flow = Dolphin(:leaping).flow
  scattered = List.filled_by(45, i => {
    at = point(60.0 + 60.0 * F64(i % 15), 60.0 + 60.0 * F64(i / 15))
    square_at(at.x, at.y, degrees: degrees_of(flow.at(at).direction))
  })

  tab = open_with(Work(floor: floor_of(scattered)))
  flood(tab)
  expect scores(tab)[..2] == ["Flow 100% 0 crooked", "Joints – 0 wide gaps"]
  expect tab.texts(css(".verdict h2")) == ["Apprentice"]
  expect tab.texts(css(".verdict small")) == [
    "3 tiles by hand",
    "15 tiles by hand, 10 tight joints, 75% flow and joints",
    "45 tiles by hand, 30 tight joints, 95% flow and joints",
  ]
  expect tab.is_visible("You made 0 tight joints.")
}
