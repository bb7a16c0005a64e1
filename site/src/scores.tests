import test_tabs { css, wait }
import ./dolphin { Dolphin }
import ./judge { judge }
import ./player { click_at, color_at, lift_tile, open_floor, open_with, saved_work, scores }
import ./samples { floor_of, tile_at, tiles_at }
import ./work { Work }

with test_tabs

test "an empty floor has no scores" {
  expect scores(open_floor()) == ["Flow – 0 crooked", "Joints – 0 wide gaps", "By hand 0 of 0 laid"]
}

// Along the middle of the belly, the flow is nearly level. The last tile lies across its outline.
test "a crooked tile and a wide gap are each counted, and marked where they are" {
  tab = open_floor()
  for x in [558.0, 580.0, 612.0] { click_at(tab, x, 290.0) }
  tab.type("Turn", "35")
  click_at(tab, 580.0, 345.0)
  expect scores(tab)
    == ["Flow 75% 1 crooked 1 astride", "Joints 50% 1 wide gap", "By hand 4 of 4 laid"]

  edge = color_at(tab, "#overlay", 588.2, 350.7)
  expect edge.r > 240 and edge.g < 130
  ring = color_at(tab, "#overlay", 602.0, 290.0)
  expect ring.r > 200 and 120 < ring.g < 170
  expect color_at(tab, "#overlay", 548.0, 290.0).a == 0
}

test "the player's astride tiles are crossed and counted, and those of the page's aren't" {
  row = tiles_at([(725.0, 133.0, 11.0), (747.0, 137.0, 14.0), (769.0, 143.0, 17.0)])
  var laid = floor_of(row)
  laid.lay_for_page([tile_at(580.0, 348.0)])
  tab = open_with(Work(floor: laid))
  wait(200ms)
  expect scores(tab)
    == ["Flow 0% 0 crooked 3 astride", "Joints 100% 0 wide gaps", "By hand 3 of 4 laid"]

  // A crooked tile is marked round its edge, and not in its middle.
  cross = color_at(tab, "#overlay", 747.0, 137.0)
  expect cross.b > 240 and cross.g < 180 and color_at(tab, "#overlay", 744.6, 146.7).a == 0
  expect color_at(tab, "#overlay", 580.0, 348.0).a == 0
}

test "the count of astride tiles doesn't move the floor when it appears" {
  tab = open_with(Work(floor: floor_of([tile_at(580.0, 290.0)])))
  tab.resize(each(360, 900, 1000, 1280), 800)
  before = tab.bounding_box(css(".stage"))
  click_at(tab, 580.0, 348.0)
  expect tab.is_visible(css(".score .astride")) and tab.bounding_box(css(".stage")) == before
}

test "a wide gap is still ringed in amber once the page has covered it" {
  var laid = floor_of([580.0, 612.0].map(x => tile_at(x, 290.0)))
  laid.lay_for_page([tile_at(596.0, 290.0, length: 8.0)])
  tab = open_with(Work(floor: laid))
  wait(200ms)
  ring = color_at(tab, "#overlay", 602.0, 290.0)
  expect scores(tab)[1] == "Joints 0% 1 wide gap" and ring.r > 200 and 120 < ring.g < 170
}

test "a tile of the page's that's lifted and pressed again earns its joints" {
  row = [558.0, 580.0, 602.0].map(x => tile_at(x, 290.0))
  tab = open_with(Work(floor: floor_of(row, laid_by: :page)))
  expect scores(tab)[1..] == ["Joints – 0 wide gaps", "By hand 0 of 3 laid"]
  lift_tile(tab, 580.0, 290.0)
  tab.click("Press it in")
  expect scores(tab)[1..] == ["Joints 100% 0 wide gaps", "By hand 1 of 3 laid"]
}

test "a wide gap that a continued row covers still costs the Joints score" {
  places = [(102.0, 57.0, -47.0), (113.7, 42.2, -84.0), (114.2, 25.8, -81.0)]
  tab = open_with(Work(floor: floor_of(tiles_at(places, length: 14.0, width: 14.0))))
  expect scores(tab)[1..] == ["Joints 66% 1 wide gap", "By hand 3 of 3 laid"]
  tab.click("Continue the row")
  expect scores(tab)[1..] == ["Joints 66% 1 wide gap", "By hand 3 of 14 laid"]

  laid = saved_work(tab).floor
  expect laid.index_at(judge(laid, Dolphin(:leaping).flow).gaps.wide[0].at(0.5)) is not none
}

test "a gap isn't judged if its tiles are over half a side out of step" {
  (y, score) = each((109.0, "Joints 0% 1 wide gap"), (111.0, "Joints – 0 wide gaps"))
  tab = open_with(Work(floor: floor_of([tile_at(100.0, 100.0), tile_at(130.0, y)])))
  expect scores(tab)[1] == score
}
