import test_tabs { BrowserTab, css }
import ./dolphin { Dolphin, Posture }
import ./floor { Maker }
import ./judge { judge }
import ./plane { distance }
import ./player {
  click_at, held, lift_tile, open_floor, open_holding, open_with, point_at, saved_work, scores,
  tile_count, tray,
}
import ./samples { area, floor_of, piece_of, placed_at, tile_at, tiles_at, triangle }
import ./work { Work }

with test_tabs

const refusal = "Only a piece that's astride the outline can be trimmed."

fn centers(tab: BrowserTab) -> List<Point> {
  saved_work(tab).floor.tiles.map(tile => tile.piece.shape.center())
}

test "a trimmed square is straight and clear of the outline, and is pressed in as a fine tile" {
  set_time_limit(120s)
  (posture, (x, y, turn), was, size, center) = each(
    (Posture.leaping, (724.0, 135.0, 12), "Straight", 230.0, point(723.2, 139.2)),
    (Posture.leaping, (724.0, 132.0, 12), "Straight", 228.0, point(724.8, 127.8)),
    (Posture.diving, (300.0, 188.0, 0), "Straight", 242.0, point(300.0, 192.0)),
    (Posture.leaping, (724.0, 136.0, 45), "Crooked", 258.0, point(723.1, 139.3)),
  )

  tab = open_holding(x, y, turn, posture: posture)
  expect tab.has_text(css(".skew"), was) and tab.is_visible("Astride the outline")
  tab.click("Trim")
  expect tab.has_text(css(".skew"), "Straight") and not tab.is_visible("Astride the outline")
  expect tab.is_disabled("Trim") and tab.value("Turn") == "{turn}" and tile_count(tab) == 0
  [offcut, kept] = saved_work(tab).tray else panic("a nip gives two pieces")
  expect held(tab) == kept.description() and area(kept).is_near(size, 20.0)
  expect (area(offcut) + area(kept)).is_near(400.0, 0.25)

  tab.click("Press it in")
  expect scores(tab)[0] == "Flow 100% 0 crooked" and distance(centers(tab)[0], center) <= 1.0
  expect judge(saved_work(tab).floor, Dolphin(posture).flow).fine == 1
  expect tray(tab) == [offcut.description()]
}

test "the button and T give the same piece" {
  set_time_limit(120s)
  tab = open_holding(724.0, 135.0, 12)
  tab.click("Trim")
  by_button = saved_work(tab)
  expect held(tab).starts_with("Basalt, 4 corners")

  again = open_holding(724.0, 135.0, 12)
  again.press("t")
  expect saved_work(again) == by_button and held(again) == by_button.tray[1].description()
}

test "an astride row is mended by lifting, trimming and pressing each tile" {
  set_time_limit(120s)
  places = [(725.0, 135.0, 11.0), (747.0, 140.0, 14.0), (769.0, 146.0, 17.0)]
  tab = open_with(Work(floor: floor_of(tiles_at(places))))
  expect scores(tab)[0] == "Flow 0% 0 crooked 3 astride"
  expect tab.has_text(css(".coach"), "Lift it, and move it to one side or trim it.")
  for (x, y, _) in places {
    lift_tile(tab, x, y)
    for button in ["Trim", "Press it in"] { tab.click(button) }
  }

  for i, center in [point(724.2, 139.3), point(746.0, 144.2), point(767.8, 150.0)] {
    expect distance(centers(tab)[i], center) <= 1.0
  }

  expect scores(tab) == ["Flow 100% 0 crooked", "Joints 100% 0 wide gaps", "By hand 3 of 3 laid"]
  expect not tab.is_disabled("Continue the row") and tray(tab).size == 3
}

test "a piece that's trimmed under the pointer stays where it lay, however it's then pressed in" {
  set_time_limit(120s)
  way = each("click", "enter", "held down", "button", "button after hovering")
  tab = open_floor()
  tab.type("Turn", "12")
  tab.focus(css(".stage"))

  // This is near enough to the line that the slide wouldn't put a misplaced piece right.
  point_at(tab, 724.0, 134.0)
  if way == "held down" { tab.pointer_down() }
  tab.press("t")
  expect not tab.is_visible("Astride the outline") and tile_count(tab) == 0
  match way {
    "click" => click_at(tab, 724.0, 134.0)
    "enter" => tab.press("enter")
    "held down" => tab.pointer_up()
    "button" => tab.click("Press it in")
    else => {
      point_at(tab, 900.0, 100.0)
      tab.hover(css("#nippers"))
      tab.click("Press it in")
    }
  }

  expect distance(centers(tab)[0], point(723.0, 138.7)) < 0.5 and tray(tab).size == 1
}

test "a trimmed piece follows the pointer again once that moves" {
  tab = open_floor()
  point_at(tab, 724.0, 134.0)
  tab.press("t")
  click_at(tab, 100.0, 100.0)
  expect distance(centers(tab)[0], point(100.0, 100.0)) <= 1.0 and tray(tab).size == 1
}

// A square at (580, 346) is astride the belly, and waits there if it has no room.
fn open_trimmed_among(others: [Piece]) -> BrowserTab {
  tab = open_with(Work(floor: floor_of(others)))
  click_at(tab, 580.0, 346.0)
  tab.click("Trim")
  tab
}

test "the tiles around a piece neither change its trim nor push it off its place" {
  set_time_limit(120s)
  alone = open_floor()
  point_at(alone, 580.0, 346.0)
  alone.press("t")
  alone.press_in(css(".stage"), "enter")
  expected = saved_work(alone)

  // The square has no room between these, and the first leaves its upper part only a thin joint.
  others = tiles_at([(580.0, 325.3, 0.0), (580.0, 364.0, 0.0)])
  tab = open_trimmed_among(others)
  expect saved_work(tab).floor == floor_of(others)
  tab.click("Press it in")
  expect saved_work(tab).tray == expected.tray
  expect saved_work(tab).floor.tiles[2] == expected.floor.tiles[0]
}

test "a trimmed piece that still has no room stays where it lay, until it's moved" {
  set_time_limit(120s)
  others = tiles_at([(580.0, 328.0, 0.0), (580.0, 366.0, 0.0)])
  tab = open_trimmed_among(others)
  expect tab.is_disabled("Press it in") and not tab.is_visible("Astride the outline")
  expect saved_work(tab).floor == floor_of(others) and tray(tab).size == 2
  tab.press_in(css(".stage"), "left")
  expect not tab.is_disabled("Press it in")
}

test "a piece that slides clear, or is far from the outline, isn't trimmed" {
  set_time_limit(120s)
  (x, y, turn) = each((724.0, 139.0, 12), (100.0, 100.0, 0))
  tab = open_holding(x, y, turn)
  tab.press("t")
  expect tab.is_disabled("Trim") and tab.texts(css(".coach")) == [refusal]
  expect tray(tab) == ["Basalt, 4 corners, 400 mm²"] and held(tab) == tray(tab)[0]

  // The lift is still the only step.
  tab.click("Undo")
  expect tile_count(tab) == 1 and tab.is_disabled("Undo")
}

test "a piece that isn't over the floor isn't trimmed" {
  tab = open_floor()
  tab.press("t")
  expect tab.is_disabled("Trim") and tab.texts(css(".coach")) == [refusal]
  expect tray(tab).is_empty() and tab.is_disabled("Undo")
}

test "one Undo takes a trim back, Redo makes it again, and a reload keeps it" {
  set_time_limit(120s)

  // The second is the triangle that takes two nips, over the tip of a fluke.
  (whole, nips) = each(
    (tile_at(724.0, 135.0, degrees: 12.0), 1),
    (placed_at(triangle(), (50.6, 521.7, 216.0)), 2),
  )

  tab = open_with(Work(floor: floor_of([whole])))
  lift_tile(tab, whole.shape.center().x, whole.shape.center().y)
  tab.click("Trim")
  (after, shown) = (saved_work(tab), tray(tab))
  expect shown.size == nips + 1
  tab.press("ctrl+z")
  expect saved_work(tab) == Work(tray: [whole]) and tray(tab) == [whole.description()]
  tab.click("Redo")
  expect saved_work(tab) == after and tray(tab) == shown
  tab.reload()
  expect tray(tab) == shown and tile_count(tab) == 0
}

fn trim_at(tab: BrowserTab, x: F64, y: F64, turn: Int) {
  tab.type("Turn", "{turn}")
  point_at(tab, x, y)
  tab.press_in(css(".stage"), "t")
}

test "over a fin's tip, Trim leaves most of the piece in hand, and one Undo takes it back" {
  set_time_limit(120s)
  (posture, (x, y, turn), cuts, least) = each(
    (Posture.diving, (96.0, 359.0, 175), 1, 70.0),
    (Posture.rising, (700.0, 480.0, 173), 0, 228.0),
  )

  tab = open_with(Work(), posture: posture)
  for _ in 0..cuts { tab.click("Diagonal") }
  before = tray(tab)
  trim_at(tab, x, y, turn)
  kept = saved_work(tab).tray.last() else panic("nothing was trimmed")
  expect held(tab) == kept.description() and area(kept) >= least
  expect not tab.is_visible("Astride the outline")
  tab.click("Undo")
  expect tray(tab) == before
}

test "a trim can take three nips, and one Undo takes them all back" {
  tab = open_floor()
  tab.click("Wedge")
  halves = tray(tab)
  tab.click(css(`.tray button[aria-pressed="false"]`))
  trim_at(tab, 639.0, 447.0, -73)
  expect tray(tab).map(name => name.cut_last(',').1 else "")
    == [" 52 mm²", " 59 mm²", " 5 mm²", " 84 mm²", " 200 mm²"]
  tab.click("Undo")
  expect tray(tab) == halves and halves == List.filled(2, "Basalt, 4 corners, 200 mm²")
}

test "a trim can leave a speck in the tray" {
  tab = open_with(Work(), posture: :diving)
  for _ in 0..3 { tab.click("Diagonal") }
  trim_at(tab, 59.0, 130.0, 74)
  expect tray(tab)[..2] == ["Basalt, 4 corners, 50 mm²", "Basalt, 3 corners, 0 mm²"]
}

type Lifting = right_click | button | key

// The pointer is left on the floor, at that spot.
fn lift_by(tab: BrowserTab, way: Lifting, x: F64, y: F64) {
  if way == :button { return lift_tile(tab, x, y) }
  point_at(tab, x, y)
  if way == :key { tab.press_in(css(".stage"), "l") } else { tab.right_click(css(".stage")) }
}

// The second of these squares slides off the first, and would slide farther if it were held there.
fn open_crowded_pair() -> BrowserTab {
  tab = open_floor()
  for (x, y, turn) in [(413.0, 60.0, -24), (420.0, 73.0, -21)] {
    tab.type("Turn", "{turn}")
    click_at(tab, x, y)
  }

  tab
}

test "a tile that slid into place is lifted and pressed back with the very corners that it had" {
  set_time_limit(120s)
  tab = open_crowded_pair()
  before = saved_work(tab)
  expect distance(centers(tab)[1], point(426.2, 77.5)) < 0.5
  lift_by(tab, each(Lifting.all), 428.0, 79.0)
  expect tile_count(tab) == 1
  tab.hover(css("#nippers"))
  tab.click("Press it in")
  expect saved_work(tab) == before and scores(tab)[0] == "Flow 100% 0 crooked"
}

test "a tile that's lifted with L doesn't jump to the pointer, and can be trimmed where it lay" {
  tab = open_with(Work(floor: floor_of([tile_at(724.0, 135.0, degrees: 12.0)])))
  lift_by(tab, :key, 728.0, 130.0)
  expect tile_count(tab) == 0 and tab.is_visible("Astride the outline")
  for key in ["t", "enter"] { tab.press(key) }
  tile = saved_work(tab).floor.tiles[0].piece
  expect area(tile).is_near(229.0, 20.0)
  expect distance(tile.shape.center(), point(723.2, 139.2)) <= 1.0
}

// A tile beside each thing that makes a held piece slide: a neighbor, the outline and the frame.
type Crowding = neighbor | outline | frame
type Pressing = button | enter | click

// Page tests are slow, so it's work.tests that draws the tile's shape, place and turn.
test "any tile that's lifted and pressed straight back lies exactly where it did" {
  set_time_limit(240s)
  (crowding, lifting, pressing) = (each(Crowding.all), each(Lifting.all), each(Pressing.all))
  laid_by = if Int(lifting) == Int(pressing) { Maker.page } else { Maker.hand }
  shape = tile_at(0.0, 0.0, degrees: 7.0 + 20.0 * F64(Int(lifting)), length: 14.0).shape.polygon()
  (right, room) = (shape.reach(point(1.0, 0.0)), 0.05 + 0.4 * F64(Int(pressing)))
  at = match crowding {
    :neighbor => point(290.0 - right - room, 100.0)
    :outline => point(580.0, 351.5 + room - shape.reach(point(0.0, 1.0)))
    :frame => point(1056.0 - right - room, 100.0)
  }

  tile = piece_of(shape.moved(at), stone: :teal)
  neighbor = tile_at(300.0, 100.0)
  tab = open_with(Work(floor: floor_of([neighbor, tile], laid_by: laid_by)))
  lift_by(tab, lifting, at.x + 2.0, at.y - 2.0)
  expect tile_count(tab) == 1
  match pressing {
    :button => tab.click("Press it in")
    :enter => tab.press("enter")
    :click => click_at(tab, at.x + 2.0, at.y - 2.0)
  }

  expect saved_work(tab).floor.tiles.map(it => it.piece) == [neighbor, tile]
}

test "a lifted tile slides like any held piece once it's been moved or turned, even back again" {
  set_time_limit(120s)
  tab = open_with(Work(floor: floor_of([100.0, 120.5].map(x => tile_at(x, 100.0)))))
  lift_by(tab, :key, 123.0, 102.0)
  for key in each(["left", "right", "enter"], ["q", "e", "enter"]) { tab.press(key) }
  expect distance(centers(tab)[1], point(122.0, 100.0)) < 0.01
}

test "a lifted tile follows the pointer once that moves, and goes back if it leaves the floor" {
  set_time_limit(120s)
  (way, is_leaving) = (each(Lifting.all), each(false, true))
  tab = open_with(Work(floor: floor_of([100.0, 120.5].map(x => tile_at(x, 100.0)))))
  lift_by(tab, way, 123.0, 102.0)
  point_at(tab, 300.0, 100.0)
  if is_leaving { tab.hover(css("#nippers")) }
  tab.press("enter")
  expect distance(centers(tab)[1], point(if is_leaving { 120.5 } else { 300.0 }, 100.0)) < 1.0
}
