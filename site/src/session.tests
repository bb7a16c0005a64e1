import json
import test_tabs { BrowserTab, css, wait }
import ./player {
  click_at, color_at, flood, has_tile_at, lift_tile, open_floor, open_unreadable, point_at, scores,
  start_row, tile_count, tray, unread_warning,
}
import ./samples { floor_of, tile_at }

with test_tabs

test "the floor and the tray outlast a reload" {
  tab = open_floor()
  start_row(tab)
  tab.click("Continue the row")
  tab.click("Gold")
  tab.click("Diagonal")
  tab.click("Halve")
  tab.click("Undo")
  before = scores(tab)
  tab.reload()
  wait(100ms)
  expect scores(tab) == before and has_tile_at(tab, 746.0, 150.0)
  expect tray(tab) == ["Gold, 3 corners, 200 mm²", "Gold, 3 corners, 200 mm²"]
}

test "a lift is saved, and so is redoing it" {
  is_redone = each(false, true)
  tab = open_floor()
  click_at(tab, 100.0, 100.0)
  lift_tile(tab, 100.0, 100.0)
  if is_redone {
    for tool in ["Undo", "Redo"] { tab.click(tool) }
  }

  tab.reload()
  expect tile_count(tab) == 0 and tray(tab) == ["Basalt, 4 corners, 400 mm²"]
}

test "a nip that can't be saved still leaves both parts, and the player is told" {
  tab = open_floor()
  tab.set_storage_full(true)
  tab.click("Halve")
  expect tray(tab).size == 2 and tab.screen().contains("couldn't be saved")
}

test "another tab's work comes in, even if it uses the piece that this tab is holding" {
  (first, second) = (open_floor(), open_floor())
  first.click("Halve")
  first.click(css(".tray button:first-of-type"))
  second.click(css(".tray button:first-of-type"))
  click_at(second, 100.0, 100.0)
  expect tile_count(first) == 1 and tray(first).size == 1 and first.is_disabled("Undo")
  click_at(first, 200.0, 100.0)
  expect tile_count(second) == 2 and tray(second).size == 1
}

test "a save with overlapping or shapeless tiles loses just those" {
  tab = open_floor()
  corners = `[{"x":9000,"y":9000},{"x":11000,"y":9000},{"x":9000,"y":11000}]`
  tiles = [corners, corners, "[]"].map(
    it => `{"laid_by":"hand","piece":{"stone":"gold","corners":` + it + "}}"
  )
  tab.store(:local, "mosaic", `{"tiles":[` + tiles.join(",") + "]}")
  expect tile_count(tab) == 1
}

test "a new floor has the chosen dolphin and nothing on it, unless the player thinks again" {
  tab = open_floor()
  tab.click("Halve")
  click_at(tab, 100.0, 100.0)
  tab.click("New floor")
  tab.click("Keep this floor")
  expect tile_count(tab) == 1

  tab.click("New floor")
  tab.click("Diving")
  expect tile_count(tab) == 0 and tray(tab).is_empty() and tab.is_disabled("Undo")
  tab.reload()
  wait(100ms)
  fluke = color_at(tab, "#bed", 100.0, 160.0)
  expect fluke.b > fluke.r + 15
}

// Another tab saves a floor with one tile, while this one is frozen.
fn save_unheard(tab: BrowserTab) -> Text {
  text = json.encode(Saved(:leaping, Work(floor: floor_of([tile_at(100.0, 100.0)]))))
  tab.store(:local, "mosaic", text, is_heard: false)
  text
}

test "a nip in a tab that missed another's save doesn't erase it" {
  tab = open_floor()
  _ = save_unheard(tab)
  tab.click("Halve")
  tab.reload()
  expect tile_count(tab) == 1
}

test "whatever is done in a tab that missed another's save, the newer floor is kept and shown" {
  set_time_limit(120s)
  step = each("h", "shift+up enter", "up l", "c", "ctrl+z", "ctrl+shift+z", "New floor")
  tab = open_floor()
  start_row(tab)
  for tool in ["Halve", "Undo"] { tab.click(tool) }
  newer = save_unheard(tab)
  if step == "New floor" {
    for button in [step, "Diving"] { tab.click(button) }
  } else {
    for key in step.split(' ') { tab.press_in(css(".stage"), key) }
  }

  expect tab.stored(:local, "mosaic") == newer
  expect tile_count(tab) == 1 and tray(tab).is_empty() and tab.is_disabled("Undo")
  tab.click("Halve")
  tab.reload()
  expect tile_count(tab) == 1 and tray(tab).size == 2
}

test "a trim in a tab that missed another's save doesn't erase it" {
  tab = open_floor()
  point_at(tab, 580.0, 348.0)
  newer = save_unheard(tab)
  tab.press("t")
  expect tab.stored(:local, "mosaic") == newer and tile_count(tab) == 1 and tray(tab).is_empty()
}

test "work that couldn't be saved is kept, and is saved with the next step that can be" {
  tab = open_floor()
  tab.click("Halve")
  tab.set_storage_full(true)
  for _ in 0..2 { tab.click("Halve") }
  expect tray(tab).size == 4
  tab.set_storage_full(false)
  tab.click("Halve")
  tab.reload()
  expect tray(tab).size == 5
}

test "finishing in a tab that missed another's save doesn't flood the newer floor" {
  set_time_limit(120s)
  tab = open_floor()
  _ = save_unheard(tab)
  flood(tab)
  expect tile_count(tab) == 1 and not tab.is_visible(css("#pool"))
}

test "the browser asks before a tab is left, just when its work couldn't be saved" {
  is_full = each(false, true)
  tab = open_floor()
  tab.set_storage_full(true)
  tab.click("Halve")
  tab.set_storage_full(is_full)
  tab.click("Halve")
  tab.reload()
  expect tab.browser_messages() == if is_full { ["Leave site?"] } else { [] }
}

fn is_warned(tab: BrowserTab) -> Bool { tab.has_text(css(".coach"), unread_warning) }

test "an unreadable save is kept aside, and warned of until a tile is pressed" {
  set_time_limit(120s)
  tab = open_unreadable()
  expect tile_count(tab) == 0 and tab.texts(css(".coach.warning")) == [unread_warning]
  point_at(tab, 580.0, 290.0)
  expect tab.texts(css(".coach.warning")) == [unread_warning]
  click_at(tab, 580.0, 290.0)
  expect tab.has_text(css(".coach:not(.warning)"), "Lay 2 more") and not is_warned(tab)
  expect tab.stored(:local, "mosaic.unread") == "not a floor"
  tab.reload()
  expect tile_count(tab) == 1 and not is_warned(tab)
}

test "an unreadable save's warning outlasts every step that leaves the floor new" {
  set_time_limit(120s)
  tab = open_unreadable()
  for button in ["Gold", "New floor", "Keep this floor", "Finish and flood"] { tab.click(button) }
  tab.press("escape")
  tab.click("Lift")
  expect is_warned(tab)
  click_at(tab, 100.0, 100.0)
  expect tab.texts(css(".coach")) == ["{unread_warning} There's no tile there to lift."]
  tab.reload()
  expect is_warned(tab)
}

test "an unreadable save's warning ends with a nip, a new floor or a finish, saved or not" {
  set_time_limit(120s)
  buttons = each("Halve", "New floor,Leaping", "Finish and flood,Lay the rest")
  is_full = each(false, true)
  tab = open_unreadable()
  tab.set_frame_rate(4)
  tab.set_storage_full(is_full)
  for button in buttons.split(',') { tab.click(button) }
  expect not is_warned(tab)
  expect tab.stored(:local, if is_full { "mosaic" } else { "mosaic.unread" }) == "not a floor"
  tab.reload()
  expect is_warned(tab) == is_full
}

test "an unreadable save's warning ends when another tab's floor comes in, even a bare one" {
  tab = open_unreadable()
  tab.store(:local, "mosaic", "nor is this")
  expect is_warned(tab)
  tab.store(:local, "mosaic", json.encode(Saved {}))
  expect not is_warned(tab)
}

test "a first visit isn't warned, and nor is a tab that keeps its floor when the save turns unreadable" {
  tab = open_floor()
  expect not is_warned(tab)
  click_at(tab, 100.0, 100.0)
  tab.store(:local, "mosaic", "not a floor")
  expect tile_count(tab) == 1 and not is_warned(tab)
  tab.click("Halve")
  tab.reload()
  expect tile_count(tab) == 1 and not is_warned(tab)
}
