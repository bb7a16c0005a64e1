// What a player does and sees, in the floor's millimeters, for the page tests.
import json
import test_tabs { BrowserTab, TestColor, css, open_blank_tab, open_tab, wait }
import ./dolphin { Posture }
import ./samples { floor_of, tile_at }
import ./saved { Saved }
import ./work { Work }

// With its border the floor is 1140 by 788, and it's centered on the stage.
pub fn pixel_of(tab: BrowserTab, x: F64, y: F64) -> (F64, F64) {
  box = tab.bounding_box(css(".stage"))
  scale = min(box.width / 1140.0, box.height / 788.0)
  (box.width / 2.0 + (x - 528.0) * scale, box.height / 2.0 + (y - 352.0) * scale)
}

pub fn color_at(tab: BrowserTab, canvas: Str, x: F64, y: F64) -> TestColor {
  (across, down) = pixel_of(tab, x, y)
  tab.color_at(css(canvas), across, down)
}

pub fn point_at(tab: BrowserTab, x: F64, y: F64) {
  (across, down) = pixel_of(tab, x, y)
  tab.point_at(css(".stage"), across, down)
}

pub fn click_at(tab: BrowserTab, x: F64, y: F64) {
  point_at(tab, x, y)
  tab.pointer_down()
  tab.pointer_up()
  wait(50ms)
}

pub fn has_tile_at(tab: BrowserTab, x: F64, y: F64) -> Bool {
  color_at(tab, "#tiles", x, y).a == 255
}

pub fn tile_count(tab: BrowserTab) -> Int? {
  tab.name_of(css(".stage"))
    .replace(",", "")
    .split(' ')
    .list()
    .filter_map(word => word.to_int())
    .first()
}

pub fn open_floor() -> BrowserTab {
  tab = open_tab("/")
  wait(100ms)
  tab
}

pub fn open_with(work: Work, posture: Posture = :leaping) -> BrowserTab {
  tab = open_floor()
  tab.store(:local, "mosaic", json.encode(Saved(posture, work)))
  tab
}

pub fn lift_tile(tab: BrowserTab, x: F64, y: F64) {
  tab.click("Lift")
  click_at(tab, x, y)
}

// A lifted square is held exactly where it lay, which a pointer couldn't manage.
pub fn open_holding(x: F64, y: F64, turn: Int, posture: Posture = :leaping) -> BrowserTab {
  tab = open_with(Work(floor: floor_of([tile_at(x, y)])), posture: posture)
  lift_tile(tab, x, y)
  tab.type("Turn", "{turn}")
  tab
}

// Restoring would mend a faulty save, so this also expects that there was nothing to mend.
pub fn saved_work(tab: BrowserTab) -> Work {
  stored = json.decode<Saved>(tab.stored(:local, "mosaic") else panic("nothing is saved"))
  work = stored.restored()
  expect Saved(stored.posture, work) == stored
  work
}

pub const unread_warning = "Your saved floor couldn't be read, so this is a new one."

pub fn open_unreadable(has_touch: Bool = false) -> BrowserTab {
  tab = open_blank_tab()
  if has_touch { tab.add_touch_screen() }
  tab.store(:local, "mosaic", "not a floor")
  tab.visit("/")
  wait(100ms)
  tab
}

pub fn tray(tab: BrowserTab) -> List<Text> {
  count = tab.count(css(".tray button"))
  List.filled_by(count, i => tab.name_of(css(".tray button:nth-of-type({i + 1})")))
}

pub fn held(tab: BrowserTab) -> Text {
  tab.name_of(css("#nippers")).replace("The held piece: ", "")
}

pub fn scores(tab: BrowserTab) -> List<Text> { tab.texts(css(".score")) }

// Lays a tile in each of the three frames that the page suggests, in these stones.
pub fn start_row(tab: BrowserTab, stones: [Str] = ["Basalt", "Basalt", "Basalt"]) {
  tab.type("Turn", "15")
  for i, (x, y) in [(724.0, 145.0), (746.0, 150.0), (767.0, 155.0)] {
    tab.click(stones[i])
    click_at(tab, x, y)
  }
}

pub fn flood(tab: BrowserTab) {
  tab.set_frame_rate(4)
  tab.click("Finish and flood")
  tab.click("Lay the rest")
  wait(6s)
}
