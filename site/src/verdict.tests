import test_tabs { css }
import ./dolphin { Dolphin }
import ./plane { degrees_of, point }
import ./player { flood, open_with, scores }
import ./samples { edging, floor_of, reach_across, tile_at, tiles_at }
import ./work { Work }

with test_tabs

test "45 scattered tiles make an Apprentice, and the list says what the other ranks need" {
  set_time_limit(120s)
  flow = Dolphin(:leaping).flow
  scattered = List.filled_by(45, i => {
    at = point(60.0 + 60.0 * F64(i % 15), 60.0 + 60.0 * F64(i / 15))
    tile_at(at.x, at.y, degrees: degrees_of(flow.at(at).direction))
  })

  tab = open_with(Work(floor: floor_of(scattered)))
  flood(tab)
  expect scattered.count(it => reach_across(flow, it.shape) > 3.0) == 4
  expect scores(tab)[..2] == ["Flow 91% 0 crooked 4 astride", "Joints – 0 wide gaps"]
  expect tab.texts(css(".verdict h2")) == ["Apprentice"]
  expect tab.texts(css(".verdict small")) == [
    "3 tiles by hand",
    "15 tiles by hand, 10 tight joints, 75% flow and joints",
    "45 tiles by hand, 30 tight joints, 10 fine tiles, 95% flow and joints",
  ]
  expect tab.is_visible("You made 0 tight joints.") and tab.is_visible("You laid 0 fine tiles.")
}

test "the list counts the player's fine tiles, and none of the page's" {
  set_time_limit(120s)
  halves = tiles_at(edging, width: 10.0)
  tab = open_with(Work(floor: floor_of([tile_at(580.0, 290.0)] + halves)))
  tab.click("Continue the row")
  flood(tab)
  expect tab.is_visible("You laid 3 fine tiles.")
  tab.click("Drain and keep working")
  expect tab.has_text(css(".coach"), "The floor is covered.")
}
