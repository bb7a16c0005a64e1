// Which part of the floor is on the screen.
import ./floor
import ./plane { Point, point }

pub const most_zoom = 5.0

// The patterned border round the bed, in millimeters.
pub const border = 42.0

// A point of the floor is drawn at `origin + point * scale`, in CSS pixels.
pub data Lens { origin: Point, scale: F64 }

pub fn Lens.centered(on: Point, window: Point, scale: F64) -> Lens {
  Lens { origin: window / 2.0 - on * scale, scale }
}

pub fn Lens.point_under(self, pixel: Point) -> Point { (pixel - @origin) / @scale }

// A zoom of 1 shows the whole floor.
pub data Camera {
  window: Point = point(1.0, 1.0),
  center: Point = floor.size / 2.0,
  zoom: F64 = 1.0,
}

pub fn Camera.lens(self) -> Lens {
  fit = @window / (floor.size + 2.0 * border)
  Lens.centered(@center, @window, min(fit.x, fit.y) * @zoom)
}

// Drags the floor by some pixels, and then zooms it about one, without letting it leave the window.
pub fn Camera.move(edit self, drag: Point, pixel: Point, factor: F64) {
  held = @lens().point_under(pixel - drag)
  @zoom = (@zoom * factor).clamp(1.0, most_zoom)
  @look_at(held - (pixel - @window / 2.0) / @lens().scale)
}

pub fn Camera.look_at(edit self, spot: Point) {
  middle = floor.size / 2.0
  play = (middle + border - @window / (2.0 * @lens().scale)).max(point(0.0, 0.0))
  @center = spot.max(middle - play).min(middle + play)
}

test "zooming keeps the point under the pointer, and dragging stops at the border" {
  var view = Camera { window: point(1140.0, 788.0) }
  view.move(point(0.0, 0.0), point(142.0, 242.0), 2.0)
  expect view.lens().point_under(point(142.0, 242.0)) == point(100.0, 200.0)
  view.move(point(900.0, 900.0), point(0.0, 0.0), 1.0)
  expect view.lens().point_under(point(0.0, 0.0)) == point(-42.0, -42.0)
}
