// Where the player is looking from.
import browser
import ./brush { Pen }
import ./camera { Camera }
import ./plane { Point, point }

pub var camera = Camera {}

pub fn follow_size(stage: HTMLElement) {
  ResizeObserver(_ => {
    box = stage.get_bounding_client_rect()
    @camera.window = point(max(box.width, 1.0), max(box.height, 1.0))
  }).observe(stage)
}

pub fn spot_under(event: PointerEvent) -> Point {
  @camera.lens().point_under(point(event.x, event.y))
}

pub fn fresh_pen(canvas: HTMLCanvasElement) -> Pen? {
  brush.fresh_pen(canvas, @camera.window, @camera.lens(), window.device_pixel_ratio)
}
