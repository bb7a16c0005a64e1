import test_tabs { BoundingBox, BrowserTab, css, wait }
import ./floor { Tile }
import ./player {
  click_at, color_at, has_tile_at, open_floor, open_unreadable, open_with, scores, start_row,
  tile_count, unread_warning,
}
import ./samples { edging, floor_of, tile_at, tiles_at }
import ./work { Work }

with test_tabs

fn promised_tiles(tab: BrowserTab) -> Int {
  words = tab.texts(css(".coach"))[0].split(' ').list().filter_map(word => word.to_int())
  [promised] = words else panic("the coach gave no number")
  promised
}

test "the coach counts down to a row, and points out a crooked tile" {
  tab = open_floor()
  expect tab.has_text(css(".coach"), "Start in the three white frames.")
  click_at(tab, 558.0, 290.0)
  expect tab.has_text(css(".coach"), "Lay 2 more")
  click_at(tab, 580.0, 290.0)
  expect tab.has_text(css(".coach"), "Lay 1 more")
  tab.type("Turn", "30")
  click_at(tab, 605.0, 290.0)
  expect tab.has_text(css(".coach"), "That tile is crooked.")
    and tab.is_disabled("Continue the row")
}

test "a row that's astride the outline can't be continued, and the coach says why" {
  row = tiles_at([(725.0, 133.0, 11.0), (747.0, 137.0, 14.0), (769.0, 143.0, 17.0)])
  tab = open_with(Work(floor: floor_of(row)))
  expect tab.is_disabled("Continue the row")
  expect tab.texts(css(".coach"))
    == ["That tile is astride the outline. Lift it, and move it to one side or trim it."]
}

test "a row that's hemmed in can go no farther, and the coach mentions any white ring" {
  (strays, advice) = each(
    (0, "That row can go no farther. Start another in any lane."),
    (
      2,
      "That row can go no farther. Start another, or click a white ring and nip a piece to fit it.",
    ),
  )

  places = [(536.0, 290.0, 0.0), (624.0, 290.0, 0.0), (100.0, 100.0, 0.0), (130.0, 100.0, 0.0)]
  var laid = floor_of(tiles_at(places[..2 + strays]), laid_by: :page)
  for x in [558.0, 580.0, 602.0] {
    expect laid.lay(Tile { piece: tile_at(x, 290.0), laid_by: :hand })
  }

  tab = open_with(Work(floor: laid))
  expect tab.texts(css(".coach")) == [advice] and tab.is_disabled("Continue the row")
}

test "tiles in the suggested frames start a row, which grows by as many as the coach says" {
  tab = open_floor()
  expect color_at(tab, "#overlay", 746.0, 150.0).a > 0
  start_row(tab, stones: ["Coral", "Coral", "Coral"])
  own = color_at(tab, "#tiles", 746.0, 150.0)
  promised = promised_tiles(tab)

  tab.double_click("Continue the row")
  wait(4s)
  expect promised > 90 and tile_count(tab) == promised + 3
  expect scores(tab)[2] == "By hand 3 of {promised + 3} laid"
  expect tab.is_disabled("Continue the row") and color_at(tab, "#tiles", 746.0, 150.0) == own

  // It has come round to the belly, whose outline is at y = 348, and keeps just inside that.
  expect [575.0, 580.0].any(x => color_at(tab, "#tiles", x, 337.0).r > 150)
  expect not has_tile_at(tab, 580.0, 359.0) and not has_tile_at(tab, 580.0, 315.0)
}

test "a narrow row is previewed as narrow as it's then laid" {
  tab = open_with(Work(floor: floor_of(tiles_at(edging, width: 10.0))))
  wait(200ms)

  // The belly's outline is at y = 348 here.
  expect [575.0, 580.0].all(x => color_at(tab, "#overlay", x, 342.0).a > 0)
  expect [333.0, 351.0].all(y => color_at(tab, "#overlay", 580.0, y).a == 0)
  tab.click("Continue the row")
  wait(4s)
  expect [575.0, 580.0].any(x => has_tile_at(tab, x, 342.0))
  expect not [333.0, 351.0].any(y => has_tile_at(tab, 580.0, y))
}

test "a row that passes the eye is previewed as it's then laid, with the eye's place bare" {
  set_time_limit(120s)
  row = tiles_at([(702.0, 356.0, 20.0), (724.0, 363.0, 19.0), (746.0, 371.0, 18.0)], stone: :lapis)
  tab = open_with(Work(floor: floor_of(row)), posture: :diving)
  wait(200ms)
  promised = promised_tiles(tab)
  spots = List.filled_by(25, i => (835.0 + 7.0 * F64(i % 5), 417.0 + 7.0 * F64(i / 5)))
  expect spots.all(((x, y)) => color_at(tab, "#overlay", x, y).a == 0)
  expect color_at(tab, "#overlay", 770.0, 379.0).a > 0
  tab.click("Continue the row")
  wait(4s)
  expect promised >= 40 and tile_count(tab) == promised + 3
  expect has_tile_at(tab, 770.0, 379.0) and not spots.any(((x, y)) => has_tile_at(tab, x, y))
}

// Whether the advice is clear of the floor and the buttons, and within the page that scrolls.
fn can_read_advice(tab: BrowserTab) -> Bool {
  (advice, page) = (tab.bounding_box(css(".coach")), tab.bounding_box(css(".workshop")))
  not tab.bounding_boxes(css(".basin, aside, button")).any(other => other.overlaps(advice))
    and not tab.overflows_horizontally(css(".coach"))
    and page.x <= advice.x
    and advice.x + advice.width <= page.x + page.width
    and advice.y + advice.height <= page.y + page.height
}

test "a long refusal can be read on a tablet and on a sideways phone, and doesn't move the floor" {
  set_time_limit(120s)
  (width, height) = each((844, 390), (820, 1180))
  tab = open_unreadable(has_touch: each(false, true))
  tab.resize(width, height)
  before = tab.bounding_box(css(".stage"))
  tab.press("t")
  expect tab.texts(css(".coach"))
    == ["{unread_warning} Only a piece that's astride the outline can be trimmed."]
  expect can_read_advice(tab) and tab.bounding_box(css(".stage")) == before
  expect not tab.overflows_horizontally(css("html"))
}

// Expects that the advice can be read in every window, and gives the floor's place in each. The
// widths are a pixel over round numbers, since a layout is tightest where it begins.
fn floors_over_readable_advice(tab: BrowserTab) -> List<BoundingBox> {
  var floors = List<BoundingBox>()
  for step in 0..36 {
    (width, height) = (if step == 0 { 320 } else { 321 + 32 * step }, [390, 1180, 700][step % 3])
    tab.resize(width, height)
    expect (width, height, can_read_advice(tab)) == (width, height, true)
    (floor, page) = (tab.bounding_box(css(".basin")), tab.bounding_box(css(".workshop")))
    floors.push(BoundingBox { ..floor, y: floor.y - page.y })
  }

  floors
}

test "the longest advice and the shortest can be read in any window, under the same floor" {
  set_time_limit(240s)
  tab = open_unreadable(has_touch: each(false, true))
  floors = floors_over_readable_advice(tab)
  for key in List.filled(9, "right") + ["enter"] { tab.press_in(css("#nippers"), key) }
  expect tab.has_text(css(".coach"), "{unread_warning} A sliver that thin would crumble")
  expect floors_over_readable_advice(tab) == floors

  for button in ["Halve", "Lift"] { tab.click(button) }
  expect tab.texts(css(".coach")) == ["Choose a tile to lift, or drag to move the view."]
  expect floors_over_readable_advice(tab) == floors
}
