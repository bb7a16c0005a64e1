import test_tabs { open_tab, wait }
import ./player { color_at }

with test_tabs

test "the page opens on a dolphin that's drawn on bare mortar" {
  tab = open_tab("/")
  wait(100ms)
  (back, mortar) = (color_at(tab, "#bed", 600.0, 185.0), color_at(tab, "#bed", 60.0, 60.0))
  expect back.b > back.r + 15
  expect mortar.r > mortar.b + 15
}
