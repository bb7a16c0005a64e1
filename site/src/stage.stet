// The floor as it's seen while it's being laid.
import browser
import ./bed_picture
import ./brush
import ./camera { Camera }
import ./dolphin { Dolphin }
import ./plane { point }

var camera = Camera {}
var dolphin = Dolphin(:leaping)
live lane_lines = bed_picture.lane_lines(@dolphin)

fn watch_size(stage: HTMLElement) {
  ResizeObserver(_ => {
    box = stage.get_bounding_client_rect()
    @camera.window = point(max(box.width, 1.0), max(box.height, 1.0))
  }).observe(stage)
}

pub view Stage() {
  task paint_bed {
    restart on @camera

    await next_draw()
    canvas = document.element("canvas#bed")
    pen = brush.fresh_pen(canvas, @camera.window, @camera.lens(), window.device_pixel_ratio)
      else return
    bed_picture.paint_mortar(pen)
    bed_picture.paint_drawing(pen, @dolphin)
    bed_picture.paint_lanes(pen, @lane_lines)
    bed_picture.paint_border(pen)
  }

  <div class="stage" on.mount={watch_size(element)}>
    <canvas id="bed"></canvas>
  </div>
}
