import test_tabs { css, open_tab, wait }
import ./player { click_at, color_at, flood, held, open_floor, scores, tile_count, tray }
import ./samples { leaping }

with test_tabs

test "the page opens on a dolphin that's drawn on bare mortar" {
  tab = open_tab("/")
  wait(100ms)
  (back, mortar) = (color_at(tab, "#bed", 600.0, 185.0), color_at(tab, "#bed", 60.0, 60.0))
  expect back.b > back.r + 15
  expect mortar.r > mortar.b + 15
}

// The turn and the clicks may be a little off, as a newcomer's would be.
test "the first floor in README.md goes as it's told" {
  set_time_limit(240s)
  (turn, off) = each(("-75", 0.0), ("-72", 1.0), ("-78", -1.0))
  tab = open_floor()
  tab.click("Halve")
  expect tray(tab) == List.filled(2, "Basalt, 4 corners, 200 mm²") and held(tab) == tray(tab)[0]

  tab.type("Turn", turn)
  frames = leaping.first_places().map(place => place.center())
  click_at(tab, frames[0].x + off, frames[0].y - off)
  expect tray(tab).size == 1 and held(tab) == "Basalt, 4 corners, 400 mm²"
  for frame in frames[1..] { click_at(tab, frame.x - off, frame.y + off) }
  expect scores(tab)[..2] == ["Flow 100% 0 crooked", "Joints 100% 0 wide gaps"]
  expect tab.has_text(css(".coach"), "A well-started row.")

  tab.click("Continue the row")
  expect 130 <= (tile_count(tab) else 0) <= 140
  flood(tab)
  expect tab.is_visible(css("#pool")) and tab.texts(css(".verdict h2")) == ["Apprentice"]
}

test "the page fits a phone" {
  tab = open_tab("/")
  tab.resize(360, 740)
  expect not tab.overflows_horizontally(css("html"))
  expect tab.bounding_box(css(".stage")).width > 330.0
}

test "no run of clicks and keys breaks the page" {
  set_time_limit(240s)
  tab = open_tab("/")
  tab.set_frame_rate(2)
  tab.run_random_steps(80)
}

test "every canvas can be reached by Tab, at work and under water" {
  set_time_limit(120s)
  tab = open_tab("/")
  out_of_reach = css(`canvas:not([tabindex="0"], [tabindex="0"] *)`)
  expect tab.count(out_of_reach) == 0
  flood(tab)
  expect tab.is_visible(css("#pool")) and tab.count(out_of_reach) == 0
}
