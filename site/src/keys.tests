import test_tabs { css }
import ./player { held, open_floor, open_with, point_at, scores, tile_count, tray }
import ./samples { tile_at }
import ./work { Work }

with test_tabs

test "a row can be started and continued with the keyboard alone" {
  tab = open_floor()
  tab.focus(css(".stage"))
  for key in "e e e e e left enter shift+right down down enter shift+right down down down enter".split(
    ' '
  ) {
    tab.press(key)
  }

  expect scores(tab) == ["Flow 100% 0 crooked", "Joints 100% 0 wide gaps", "By hand 3 of 3 laid"]
  tab.press("c")
  expect (tile_count(tab) else 0) > 90
  for key in ["ctrl+z", "up", "l", "h"] { tab.press(key) }
  expect tile_count(tab) == 2 and tray(tab).size == 2
}

test "Escape calls off a press or a cut" {
  tab = open_floor()
  point_at(tab, 100.0, 100.0)
  tab.pointer_down()
  tab.press("escape")
  tab.pointer_up()

  tab.point_at(css("#nippers"), 150.0, 10.0)
  tab.pointer_down()
  tab.point_at(css("#nippers"), 150.0, 170.0)
  tab.press("escape")
  tab.pointer_up()
  expect tile_count(tab) == 0 and tray(tab).is_empty()
}

test "the help gives the limits, and keys do nothing behind it" {
  tab = open_floor()
  tab.click("How to play")
  expect tab.has_text(css("dialog"), "over 12° off") and tab.has_text(css("dialog"), "over 5 mm")
  expect tab.has_text(css("dialog"), "A Journeyman needs 10 tight joints, and a Master 30.")
  expect tab.has_text(css("dialog"), "over 3 mm to both sides of the outline is astride")
  expect tab.has_text(css("dialog"), "needs 10 fine tiles: laid by hand, 300 mm² or less")
  expect tab.has_text(css("dialog"), "Trim nips it back to the side that its center is on.")
  expect tab.has_text(css("dialog"), "Trim it to the outline")
  tab.press("h")
  tab.click("Close")
  expect tray(tab).is_empty()
}

test "Redo's key leaves a nipped piece in the hand if there's nothing to redo" {
  tab = open_floor()
  for key in ["h", "ctrl+shift+z"] { tab.press(key) }
  expect held(tab) == "Basalt, 4 corners, 200 mm²"
}

test "a key does nothing while its button is disabled" {
  (button, key) = each(("Undo", "ctrl+z"), ("Redo", "ctrl+shift+z"), ("Continue the row", "c"))
  tab = open_with(Work(tray: [tile_at(0.0, 0.0, length: 10.0, stone: :gold)]))
  tab.click(css(".tray button"))
  tab.press_in(css(".stage"), "up")
  before = tab.screen()
  tab.press(key)
  expect tab.is_disabled(button) and tab.screen() == before
}
