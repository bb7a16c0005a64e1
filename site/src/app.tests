import test_tabs { css, open_tab, wait }
import ./player { color_at, flood }

with test_tabs

test "the page opens on a dolphin that's drawn on bare mortar" {
  tab = open_tab("/")
  wait(100ms)
  (back, mortar) = (color_at(tab, "#bed", 600.0, 185.0), color_at(tab, "#bed", 60.0, 60.0))
  expect back.b > back.r + 15
  expect mortar.r > mortar.b + 15
}

test "the page fits a phone" {
  tab = open_tab("/")
  tab.resize(360, 740)
  expect not tab.overflows_horizontally(css("html"))
  expect tab.bounding_box(css(".stage")).width > 330.0
}

test "no run of clicks and keys breaks the page" {
  set_time_limit(240s)
  tab = open_tab("/")
  tab.set_frame_rate(2)
  tab.run_random_steps(80)
}

test "every canvas can be reached by Tab, at work and under water" {
  set_time_limit(120s)
  tab = open_tab("/")
  out_of_reach = css(`canvas:not([tabindex="0"], [tabindex="0"] *)`)
  expect tab.count(out_of_reach) == 0
  flood(tab)
  expect tab.is_visible(css("#pool")) and tab.count(out_of_reach) == 0
}
