// Which part of the floor is on the screen.
import ./floor
import ./plane { Point, point }

pub const most_zoom = 5.0

// The patterned border round the bed, in millimeters.
pub const border = 42.0

// A point of the floor is drawn at `origin + point * scale`, in CSS pixels.
pub data Lens { origin: Point, scale: F64 }

pub fn Lens.centered(on: Point, window: Point, scale: F64) -> Lens {
  Lens { origin: window / 2.0 - on * scale, scale }
}

pub fn Lens.point_under(self, pixel: Point) -> Point { (pixel - @origin) / @scale }
pub fn Lens.pixel_of(self, spot: Point) -> Point { @origin + spot * @scale }

// A zoom of 1 shows the whole floor.
pub data Camera {
  window: Point = point(1.0, 1.0),
  center: Point = floor.size / 2.0,
  zoom: F64 = 1.0,
}

pub fn Camera.lens(self) -> Lens {
  fit = @window / (floor.size + 2.0 * border)
  Lens.centered(@center, @window, min(fit.x, fit.y) * @zoom)
}
