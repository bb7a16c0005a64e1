import test_tabs { BrowserTab, becomes_true, css }
import ./piece { Stone }
import ./player { click_at, held, open_floor, open_with, tile_count, tray }
import ./samples { tile_at }
import ./work { Work }

with test_tabs

fn is_in_sight(tab: BrowserTab, button: Str) -> Bool {
  (inner, outer) = (tab.bounding_box(css(button)), tab.bounding_box(css(".tray")))
  outer.y <= inner.y and inner.y + inner.height <= outer.y + outer.height
}

test "every part of many nips is in the tray after a reload, and can be picked up" {
  set_time_limit(120s)
  tab = open_floor()
  var newest_first = List<Text>()
  for stone in Stone.all {
    tab.click(stone.label)
    for _ in 0..2 { tab.click("Halve") }
    for area in [200, 100, 100] {
      newest_first.insert(0, "{stone.label}, 4 corners, {area} mm²")
    }
  }

  expect tray(tab) == newest_first
  tab.reload()
  expect tray(tab) == newest_first and tab.is_visible("30 loose pieces")
  for place, name in newest_first {
    tab.click(css(".tray button:nth-of-type({place + 1})"))
    expect held(tab) == name
  }
}

test "the oldest of a thousand pieces can be scrolled to and laid, and the rest are kept" {
  set_time_limit(120s)
  oldest = tile_at(0.0, 0.0, length: 7.0, stone: :coral)
  quarter = tile_at(0.0, 0.0, length: 10.0, width: 10.0, stone: :gold)
  tab = open_with(Work(tray: [oldest] + List.filled(999, quarter)))
  tab.scroll_by(css(".tray"), 0.0, 100_000.0)
  expect becomes_true(2s, () => is_in_sight(tab, ".tray button:last-of-type"))
  tab.click(css(".tray button:last-of-type"))
  expect held(tab) == "Coral, 4 corners, 140 mm²"

  click_at(tab, 100.0, 100.0)
  tab.reload()
  expect tile_count(tab) == 1 and tab.count(css(".tray button")) == 999
  expect tab.name_of(css(".tray button:last-of-type")) == "Gold, 4 corners, 100 mm²"
}
