// Where the player is looking from.
import browser
import extra/gestures
import ./brush { Pen }
import ./camera { Camera }
import ./plane { Point, point }

pub var camera = Camera {}

pub fn follow_size(stage: HTMLElement) {
  ResizeObserver(_ => {
    box = stage.get_bounding_client_rect()
    @camera.window = point(max(box.width, 1.0), max(box.height, 1.0))
    zoom_by(1.0)  // A wider window may now show past the border.
  }).observe(stage)
}

pub fn spot_under(event: PointerEvent) -> Point {
  @camera.lens().point_under(point(event.x, event.y))
}

pub fn fresh_pen(canvas: HTMLCanvasElement) -> Pen? {
  brush.fresh_pen(canvas, @camera.window, @camera.lens(), window.device_pixel_ratio)
}

pub fn follow(motion: gestures.Motion) {
  @camera.move(point(motion.dx, motion.dy), point(motion.x, motion.y), motion.scale)
}

pub fn zoom_by(factor: F64) { @camera.move(point(0.0, 0.0), @camera.window / 2.0, factor) }
pub fn look_at(spot: Point) { @camera.look_at(spot) }
pub fn show_all() { @camera = Camera { window: @camera.window } }
