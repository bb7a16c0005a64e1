import test_tabs { BrowserTab, TestColor, becomes_true, css, wait }
import ./player {
  click_at, flood, open_floor, open_with, saved_work, scores, start_row, tile_count, tray,
}
import ./samples { floor_of, tile_at }
import ./work { Work }

with test_tabs

// `color_at` spreads a canvas's pixels over its whole box, whatever its `object-fit`.
fn pool_color(tab: BrowserTab, x: F64, y: F64) -> TestColor {
  box = tab.bounding_box(css("#pool"))
  tab.color_at(css("#pool"), (x + 42.0) * box.width / 1140.0, (y + 42.0) * box.height / 788.0)
}

fn water_colors(tab: BrowserTab) -> List<TestColor> {
  List.filled_by(6, i => pool_color(tab, 528.0 + 25.0 * F64(i), 352.0))
}

test "the page asks before it lays the rest, and lays nothing if that's declined" {
  set_time_limit(120s)
  tab = open_floor()
  for x in [580.0, 612.0] { click_at(tab, x, 290.0) }
  tab.click("Finish and flood")
  expect tab.has_text(css("dialog"), "Your 1 wide gap will stay open.")
  tab.press("escape")
  expect tile_count(tab) == 2 and not tab.is_visible(css("#pool"))
}

test "the finished floor lies under moving water, and can be drained and flooded again" {
  set_time_limit(120s)
  tab = open_floor()
  flood(tab)
  before = water_colors(tab)
  wait(500ms)
  expect before.all(color => color.a == 255) and water_colors(tab) != before

  tab.click("Drain and keep working")
  expect not tab.is_visible(css("#pool")) and (tile_count(tab) else 0) > 1536
  tab.click("Finish and flood")
  wait(2s)
  expect tab.is_visible(css("#pool"))
}

test "a continued row, a finished floor and a reload leave the player's stone exactly as it was" {
  set_time_limit(120s)
  tab = open_floor()
  start_row(tab, stones: ["Coral", "Gold", "Coral"])
  tab.click("Wedge")
  (own, loose) = (saved_work(tab).floor.tiles, tray(tab))
  tab.click("Continue the row")
  flood(tab)
  expect saved_work(tab).floor.tiles[..3] == own

  finished = scores(tab)
  tab.reload()
  expect scores(tab) == finished and tray(tab) == loose and (tile_count(tab) else 0) > 1536
}

test "the Joints score is the same before finishing, after it, and after a reload" {
  set_time_limit(120s)
  tab = open_with(Work(floor: floor_of([100.0, 122.0, 152.0].map(x => tile_at(x, 100.0)))))
  expect scores(tab)[1] == "Joints 50% 1 wide gap"
  flood(tab)
  expect scores(tab)[1] == "Joints 50% 1 wide gap" and tab.is_visible("You made 1 tight joint.")
  tab.reload()
  expect scores(tab)[1] == "Joints 50% 1 wide gap" and (tile_count(tab) else 0) > 1536
}

test "the pool shows the player's tiles with a verdict, and can be saved as a picture" {
  set_time_limit(120s)
  tab = open_floor()
  start_row(tab, stones: ["Coral", "Coral", "Coral"])
  flood(tab)
  (own, back) = (pool_color(tab, 746.0, 150.0), pool_color(tab, 580.0, 170.0))
  expect own.r > own.b and back.b > back.r + 40
  expect tab.texts(css(".verdict h2")) == ["Apprentice"]
  expect tab.texts(css(".earned b")) == ["Apprentice"]
  tab.click("Save a picture")
  expect becomes_true(5s, () => tab.downloads().size == 1)
  expect tab.downloads()[0].body[1..4] == "PNG".bytes
}

test "a new floor that's chosen while the page is still laying isn't flooded" {
  set_time_limit(120s)
  tab = open_floor()
  tab.set_frame_rate(4)
  tab.click("Finish and flood")
  tab.click("Lay the rest")
  tab.click("New floor")
  tab.click("Rising")
  wait(6s)
  expect tile_count(tab) == 0 and not tab.is_visible(css("#pool"))
}

test "with reduced motion, the water is still until it's touched" {
  set_time_limit(120s)
  tab = open_floor()
  tab.set_reduced_motion(true)
  flood(tab)
  before = water_colors(tab)
  wait(500ms)
  expect water_colors(tab) == before
  tab.click(css("#pool"))
  wait(500ms)
  expect water_colors(tab) != before
}

test "the keyboard alone can ripple the water" {
  set_time_limit(120s)
  tab = open_floor()
  tab.set_reduced_motion(true)
  flood(tab)
  before = water_colors(tab)
  tab.focus("Drain and keep working")
  for key in ["shift+tab", "enter"] { tab.press(key) }
  wait(500ms)
  expect water_colors(tab) != before
}

test "finishing a second time can add a few tiles, and then the page doesn't ask" {
  set_time_limit(120s)
  tab = open_with(Work(), posture: :rising)
  flood(tab)
  expect tile_count(tab) == 1888 and tab.texts(css(".verdict h2")) == ["Patron"]
  expect tab.texts(css(".coach")) == ["Touch the water to ripple it."]
  for button in ["Drain and keep working", "Finish and flood"] { tab.click(button) }
  expect not tab.is_visible(css("dialog"))
  wait(2s)
  expect tile_count(tab) == 1890 and tab.is_visible(css("#pool"))
}

test "a tile of the page's that an old save has on the eye outlasts a reload and a finish" {
  set_time_limit(120s)
  on_eye = floor_of([tile_at(849.0, 431.0)], laid_by: :page)
  tab = open_with(Work(floor: on_eye), posture: :diving)
  expect tab.texts(css(".coach")) == ["Lay three tiles along a lane to start a row."]
  tab.reload()
  flood(tab)
  expect tab.is_visible(css("#pool")) and saved_work(tab).floor.tiles[..1] == on_eye.tiles
}
