import test_tabs { css, role, wait }
import ./player {
  click_at, has_tile_at, held, open_floor, pixel_of, point_at, start_row, tile_count, tray,
}

with test_tabs

test "a lifted tile comes into the hand, and can be laid somewhere else" {
  tab = open_floor()
  click_at(tab, 100.0, 100.0)
  tab.click("Lift")
  click_at(tab, 200.0, 100.0)
  expect tab.has_text(css(".coach"), "There's no tile there") and tile_count(tab) == 1
  click_at(tab, 100.0, 100.0)
  expect not has_tile_at(tab, 100.0, 100.0) and tray(tab) == ["Basalt, 4 corners, 400 mm²"]
  click_at(tab, 200.0, 100.0)
  expect has_tile_at(tab, 200.0, 100.0) and tray(tab).is_empty()

  point_at(tab, 200.0, 100.0)
  tab.right_click(css(".stage"))
  expect tile_count(tab) == 0
}

test "undoing a nip takes its part out of the hand" {
  tab = open_floor()
  tab.click("Halve")
  tab.click("Undo")
  expect tray(tab).is_empty() and tab.is_disabled("Undo")
  expect held(tab) == "Basalt, 4 corners, 400 mm²"
  tab.click("Redo")
  expect tray(tab).size == 2
}

test "Undo and Redo pass through every floor and tray that there has been" {
  set_time_limit(120s)
  tab = open_floor()
  var stages: List<(Int?, List<Text>)> = [(0, [])]
  tab.focus(css(".stage"))
  for presses in ["h", "d", "up enter", "w", "up l"] {
    for key in presses.split(' ') { tab.press(key) }
    stages.push((tile_count(tab), tray(tab)))
  }

  expect stages.map(((_, loose)) => loose.size) == [0, 2, 3, 2, 4, 5]
  for stage in reverse stages[..5] {
    tab.click("Undo")
    expect (tile_count(tab), tray(tab)) == stage
  }

  for stage in stages[1..] {
    tab.click("Redo")
    expect (tile_count(tab), tray(tab)) == stage
  }
}

test "a row is undone in one step, even while it's being laid, and a refusal is no step" {
  tab = open_floor()
  start_row(tab)
  tab.click("Continue the row")
  wait(500ms)
  expect has_tile_at(tab, 789.0, 163.0)
  click_at(tab, 746.0, 150.0)
  tab.click("Undo")
  wait(500ms)
  expect tile_count(tab) == 3 and not has_tile_at(tab, 789.0, 163.0)
}

test "the view zooms in on the last tile, and the next lands under the pointer" {
  tab = open_floor()
  click_at(tab, 428.0, 302.0)
  tab.click("Zoom in")
  click_at(tab, 728.0, 452.0)
  tab.click("Zoom out")
  wait(50ms)
  expect has_tile_at(tab, 528.0, 352.0)
}

test "a pinch zooms, and lays nothing" {
  tab = open_floor()
  click_at(tab, 528.0, 352.0)
  (x, y) = pixel_of(tab, 528.0, 352.0)
  tab.finger_down(css(".stage"), x - 50.0, y)
  tab.finger_down(css(".stage"), x + 50.0, y, finger: 2)
  tab.finger_move(css(".stage"), x - 150.0, y)
  tab.finger_move(css(".stage"), x + 150.0, y, finger: 2)
  tab.finger_up()
  tab.finger_up(finger: 2)
  wait(50ms)
  expect tile_count(tab) == 1 and has_tile_at(tab, 528.0, 377.0)
}

test "Undo goes back 100 steps and no farther, and Redo brings them all back" {
  set_time_limit(240s)
  tab = open_floor()
  for _ in 0..101 {
    tab.click(role(:button, "Basalt"))
    tab.press("h")
  }

  expect tab.is_visible("202 loose pieces")
  for _ in 0..99 { tab.press("ctrl+z") }
  tab.click("Undo")
  expect tab.is_disabled("Undo") and tray(tab) == List.filled(2, "Basalt, 4 corners, 200 mm²")
  for _ in 0..100 { tab.press("ctrl+shift+z") }
  expect tab.is_disabled("Redo") and tray(tab) == List.filled(202, "Basalt, 4 corners, 200 mm²")
}
