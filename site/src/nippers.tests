import test_tabs { BrowserTab, css, wait }
import ./player {
  click_at, has_tile_at, lift_tile, open_floor, open_holding, point_at, scores, tile_count, tray,
}

with test_tabs

// The cut is in millimeters from the middle of the held piece.
fn drag_cut(tab: BrowserTab, x1: F64, y1: F64, x2: F64, y2: F64) {
  box = tab.bounding_box(css("#nippers"))
  scale = 4.6 * box.width / 312.0
  tab.point_at(css("#nippers"), box.width / 2.0 + x1 * scale, box.height / 2.0 + y1 * scale)
  tab.pointer_down()
  tab.point_at(css("#nippers"), box.width / 2.0 + x2 * scale, box.height / 2.0 + y2 * scale)
  tab.pointer_up()
}

test "both parts of a nip go to the tray, and either can be laid or nipped again" {
  tab = open_floor()
  tab.click("Gold")
  drag_cut(tab, 5.0, -15.0, 5.0, 15.0)
  expect tray(tab) == ["Gold, 4 corners, 100 mm²", "Gold, 4 corners, 300 mm²"]
  click_at(tab, 100.0, 100.0)
  expect tray(tab) == ["Gold, 4 corners, 100 mm²"] and tile_count(tab) == 1

  tab.click("Gold, 4 corners, 100 mm²")
  tab.click("Diagonal")
  expect tray(tab) == ["Gold, 3 corners, 50 mm²", "Gold, 3 corners, 50 mm²"]
}

test "a turned piece is cut as it's seen" {
  tab = open_floor()
  tab.type("Turn", "30")

  // This line runs at 30 degrees too, 5 mm from the middle.
  drag_cut(tab, -15.49, -3.17, 10.49, 11.83)
  expect tray(tab) == ["Basalt, 4 corners, 100 mm²", "Basalt, 4 corners, 300 mm²"]
}

test "a click, a miss, a sliver and an interrupted cut all leave the piece whole" {
  tab = open_floor()
  tab.click(css("#nippers"))
  drag_cut(tab, 15.0, -15.0, 15.0, 15.0)
  expect tab.has_text(css(".coach"), "That line misses the piece.")
  drag_cut(tab, 9.0, -15.0, 9.0, 15.0)
  expect tab.has_text(css(".coach"), "would crumble")
  tab.finger_down(css("#nippers"), 150.0, 10.0)
  tab.finger_move(css("#nippers"), 150.0, 170.0)
  tab.cancel_touch()
  expect tray(tab).is_empty()
}

test "a square that's too wide for a slot waits there, and is nipped to fit" {
  tab = open_floor()
  for x in [100.0, 132.0, 116.0] { click_at(tab, x, 100.0) }
  tab.hover(css("#nippers"))
  expect tab.is_disabled("Press it in")

  // Only the smaller part fits, so that's the one that stays in hand.
  drag_cut(tab, 3.0, -15.0, 3.0, 15.0)
  tab.click("Press it in")
  wait(50ms)
  expect has_tile_at(tab, 116.0, 100.0) and tray(tab) == ["Basalt, 4 corners, 260 mm²"]
}

test "the part that's kept stays where it lay" {
  tab = open_floor()
  click_at(tab, 300.0, 100.0)
  lift_tile(tab, 300.0, 100.0)
  drag_cut(tab, 1.0, -15.0, 1.0, 15.0)
  tab.click("Press it in")
  wait(50ms)
  expect has_tile_at(tab, 292.0, 100.0) and not has_tile_at(tab, 304.0, 100.0)
}

test "the keyboard alone can nip a strip off a square" {
  tab = open_floor()
  tab.focus("Halve")
  for key in ["shift+tab", "right", "right", "right", "enter"] { tab.press(key) }
  expect tray(tab) == ["Basalt, 4 corners, 140 mm²", "Basalt, 4 corners, 260 mm²"]
}

test "the keys show a cut before it's made, can turn it, and can call it off" {
  tab = open_floor()
  tab.focus(css("#nippers"))
  middle = tab.bounding_box(css("#nippers")).width / 2.0
  for (key, is_shown) in [("enter", true), ("escape", false), ("enter", true), ("tab", false)] {
    tab.press(key)
    wait(50ms)
    expect (tab.color_at(css("#nippers"), middle, 10.0).a > 0) == is_shown and tray(tab).is_empty()
  }

  // At 45 degrees and 7 mm out, the chip is 7.14 mm from its tip to the cut.
  for (key, times) in [("down", 16), ("up", 1), ("left", 7), ("enter", 1)] {
    for _ in 0..times { tab.press_in(css("#nippers"), key) }
  }

  expect tray(tab) == ["Basalt, 3 corners, 51 mm²", "Basalt, 5 corners, 349 mm²"]
}

test "the four cuts and the press all show their whole labels" {
  set_time_limit(120s)
  width = each(1280, 390)
  tab = open_holding(724.0, 135.0, 12)
  tab.resize(width, 800)
  row = tab.bounding_box(css(".cuts"))
  for label in ["Halve", "Diagonal", "Wedge", "Trim", "Press it in"] {
    box = tab.bounding_box(label)
    expect tab.is_visible(label) and not tab.overflows_horizontally(label)
    expect row.x <= box.x and box.x + box.width <= row.x + row.width + 0.1
  }

  expect ["html", "aside", ".cuts"].all(it => not tab.overflows_horizontally(css(it)))
}

// The flow here climbs by 2.7 degrees.
test "the close view says how far the held piece is off the flow" {
  tab = open_floor()
  tab.type("Turn", "20")
  point_at(tab, 580.0, 310.0)
  expect tab.texts(css(".skew")) == ["Crooked: 23° off the flow"]
  expect tab.is_visible(css(".skew.danger:not(.success)"))
  tab.type("Turn", "4")
  point_at(tab, 580.0, 310.0)
  expect tab.texts(css(".skew")) == ["Straight: 7° off the flow"]
  expect tab.is_visible(css(".skew.success:not(.danger)"))
}

// At these spots, rounding the square's corners takes it across the limit of 12 degrees.
test "the close view says of a borderline piece what the judge will say" {
  (x, y, turn, reading, score) = each(
    (1007.0, 475.0, 1, "Crooked: 13° off the flow", "Flow 0% 1 crooked"),
    (20.0, 440.0, -28, "Straight: 12° off the flow", "Flow 100% 0 crooked"),
  )

  tab = open_holding(x, y, turn)
  expect tab.texts(css(".skew")) == [reading]
  tab.click("Press it in")
  expect scores(tab)[0] == score
}

test "the close view says that a piece is astride just when it's then counted so" {
  (y, is_astride, score) =
    each((139.0, false, "Flow 100% 0 crooked"), (135.0, true, "Flow 0% 0 crooked 1 astride"))

  tab = open_holding(724.0, y, 12)
  expect tab.has_text(css(".skew"), "Straight")
    and tab.is_visible("Astride the outline") == is_astride
  tab.click("Press it in")
  expect scores(tab)[0] == score
}
