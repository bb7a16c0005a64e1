// The finished floor, under water.
import browser
import ./bed_picture
import ./brush { Pen }
import ./camera { Camera, Lens, border }
import ./plane { Point, distance, point }
import ./session
import ./sunlight
import ./water { Ripple, Surface }

const size = point(F64(water.width), F64(water.height))
const most_ripples = 8

// A pointer that's drawn through the water starts a ripple every so many millimeters.
const wake_spacing = 110.0

pub view Pool() {
  var ripples = List<Ripple>()

  fn splash(center: Point) {
    if @ripples.size == most_ripples { _ = @ripples.remove(0) }
    @ripples.push(Ripple { center })
  }

  fn stir(event: PointerEvent) {
    spot = spot_under(event)
    is_fresh = @ripples.last().map(last => distance(last.center, spot) > wake_spacing) else true
    if event.pressure > 0.0 and is_fresh { splash(spot) }
  }

  fn animate(canvas: HTMLCanvasElement) {
    scene = Scene.on(canvas) else return
    is_calm = Window.matches_media("(prefers-reduced-motion: reduce)")
    if not is_calm { splash(size / 2.0) }
    scene.paint(Surface.at(0.0, []))

    var clock = 0.0, last_frame = await Window.next_frame()
    loop {
      now = await Window.next_frame()
      seconds = min(now - last_frame, 250.0) / 1000.0
      last_frame = now
      if is_calm and @ripples.is_empty() { continue }
      if not is_calm { clock += seconds }
      for edit ripple in @ripples { ripple.seconds += seconds }
      @ripples.retain(ripple => ripple.seconds < water.ripple_seconds)
      scene.paint(Surface.at(clock, @ripples))
    }
  }

  <canvas
    id="pool"
    role="button"
    tabindex="0"
    aria-label="The finished floor, under rippling water"
    on.mount={await animate(element)}
    on.pointerdown={splash(spot_under(event))}
    on.pointermove={stir(event)}
    on.keydown.enter={splash(size / 2.0)}
    on.keydown.space.prevent={splash(size / 2.0)}
  ></canvas>
}

fn spot_under(event: PointerEvent) -> Point {
  whole = Camera { window: point(event.width, event.height) }
  whole.lens().point_under(point(event.x, event.y)) + border
}

// The pictures that are kept from one frame to the next.
type Scene { pen: Pen, dry: List<u8>, wet: ImageData, veil_pen: Pen, veil: ImageData }

fn Scene.on(canvas: HTMLCanvasElement) -> Scene? {
  wet = (try dry_floor(1.0)).get_image_data(0, 0, water.width, water.height)
  pixels = Lens { origin: point(0.0, 0.0), scale: 1.0 }
  nodes = point(F64(water.columns), F64(water.rows))
  Scene {
    pen: try brush.fresh_pen(canvas, size, pixels, 1.0),
    dry: wet.data.list(),
    wet,
    veil_pen: try brush.fresh_pen(document.create_element("canvas"), nodes, pixels, 1.0),
    veil: ImageData(water.columns, water.rows),
  }
}

fn Scene.paint(self, surface: Surface) {
  @wet.data.update((edit bytes) => surface.refract(@dry, edit bytes))
  @pen.put_image_data(@wet, 0, 0)
  @veil.data.update((edit bytes) => sunlight.paint_veil(surface, edit bytes))
  @veil_pen.put_image_data(@veil, 0, 0)
  @pen.draw_image(@veil_pen.canvas, 0, 0, size.x, size.y)
}

// Paints the floor, grouted, on a canvas of its own with this many pixels to the millimeter.
fn dry_floor(density: F64) -> Pen? {
  lens = Lens { origin: point(border, border), scale: 1.0 }
  pen = try brush.fresh_pen(document.create_element("canvas"), size, lens, density)
  brush.trace_polygon(pen, bed_picture.slab(border))
  brush.fill(pen, bed_picture.grout)
  brush.paint_tiles(pen, session.laid.tiles)
  bed_picture.paint_border(pen)
  pen
}

pub fn save_picture() {
  document.element("canvas#pool").to_blob(picture => {
    if picture is some(png) {
      Files.download(File([png], "mosaic-dolphin.png", type: "image/png"))
    }
  })
}
