import test_tabs { css, wait }
import ./player { click_at, color_at, has_tile_at, open_floor, pixel_of, point_at, tile_count }

with test_tabs

test "a click lays a square of the chosen stone" {
  tab = open_floor()
  tab.click("Coral")
  click_at(tab, 100.0, 100.0)
  tile = color_at(tab, "#tiles", 107.0, 107.0)
  expect tile.r > 2 * tile.b and tile_count(tab) == 1
  expect not has_tile_at(tab, 113.0, 100.0)
}

test "dragging, or the wheel, turns the tile where it is" {
  tab = open_floor()
  point_at(tab, 100.0, 100.0)
  tab.pointer_down()
  point_at(tab, 160.0, 160.0)
  tab.pointer_up()
  wait(50ms)
  expect has_tile_at(tab, 111.0, 100.0) and not has_tile_at(tab, 91.5, 91.5)

  for _ in 0..9 { tab.scroll_by(css(".stage"), 0.0, 100.0) }
  click_at(tab, 200.0, 100.0)
  expect has_tile_at(tab, 192.0, 92.0) and not has_tile_at(tab, 188.0, 100.0)
}

test "a tile can't go on another, or on the border" {
  tab = open_floor()
  click_at(tab, 100.0, 100.0)
  click_at(tab, 100.0, 100.0)
  expect tab.has_text(css(".coach"), "It doesn't fit there.")
  click_at(tab, -10.0, 100.0)
  expect tab.has_text(css(".coach"), "That's over the border.") and tile_count(tab) == 1
}

test "a touch that's interrupted lays nothing, and the next one works" {
  tab = open_floor()
  (x, y) = pixel_of(tab, 100.0, 100.0)
  tab.finger_down(css(".stage"), x, y)
  tab.cancel_touch()
  expect tile_count(tab) == 0
  tab.finger_down(css(".stage"), x, y)
  tab.finger_up()
  expect tile_count(tab) == 1
}
