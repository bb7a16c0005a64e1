// A close view of the held piece, over its place on the floor, where the player draws their cuts.
import browser
import ./bed_picture
import ./brush { Pen, fill, stroke, trace_circle, trace_line }
import ./camera { Lens }
import ./hand
import ./overlay
import ./piece { QuickCut }
import ./plane { Point, Segment, heading, point }
import ./session

const size = point(312.0, 204.0)
const magnification = 4.6

// In millimeters. A shorter drag is a click, and has no direction to speak of.
const shortest_cut = 3.0

const mm_per_press = 1.0
const degrees_per_press = 3.0

// In millimeters. This keeps a blade in view.
const farthest_blade = 20.0

live lens = Lens.centered(hand.bench_pose.at, size, magnification)

data Drag { pointer: Int, cut: Segment }

// A cut that's aimed by the keys. It starts upright, and `offset` is in millimeters to its right.
data Blade { offset: F64 = 0.0, degrees: F64 = 0.0 }

fn Blade.cut(self, center: Point) -> Segment {
  from = center + heading(@degrees) * @offset
  Segment { from, to: from + heading(@degrees + 90.0) }
}

var drag: Drag? = none
var blade: Blade? = none

live aimed_cut = @drag?.cut else @blade.map(it => it.cut(hand.bench_pose.at))

fn spot_under(event: PointerEvent) -> Point {
  @lens.point_under(point(event.x, event.y) * (size.x / event.width))
}

fn begin_cut(event: PointerEvent) {
  if event.button != 0 { return }
  spot = spot_under(event)
  @drag = Drag { pointer: event.id, cut: Segment { from: spot, to: spot } }
}

fn extend_cut(event: PointerEvent) {
  if edit @drag is some(drag) and drag.pointer == event.id { drag.cut.to = spot_under(event) }
}

fn end_cut(event: PointerEvent) {
  Drag { pointer, cut } = @drag else return
  if pointer != event.id { return }
  cancel_cut()
  if cut.length() >= shortest_cut { hand.nip_as_seen(cut) }
}

fn aim_cut(event: KeyEvent) {
  if event.ctrl or event.alt or event.meta { return }
  (offset, degrees) = (@blade?.offset else 0.0, @blade?.degrees else 0.0)
  match event.key {
    "ArrowLeft" => @blade = Blade { offset: max(offset - mm_per_press, -farthest_blade), degrees }
    "ArrowRight" => @blade = Blade { offset: min(offset + mm_per_press, farthest_blade), degrees }
    "ArrowUp" => @blade = Blade { offset, degrees: degrees - degrees_per_press }
    "ArrowDown" => @blade = Blade { offset, degrees: degrees + degrees_per_press }
    "Enter" | " " => close_blade()
    else => return
  }

  event.prevent_default()
}

// Nothing is cut until its line has been shown.
fn close_blade() {
  cut = @aimed_cut else {
    @blade = Blade {}
    return
  }

  cancel_cut()
  hand.nip_as_seen(cut)
}

pub fn cancel_cut() { (@drag, @blade) = (none, none) }

pub view Nippers() {
  task paint {
    restart on hand.piece, hand.bench_pose, hand.needle, session.laid, @aimed_cut

    await next_draw()
    canvas = document.element("canvas#nippers")
    pen = brush.fresh_pen(canvas, size, @lens, max(2.0, window.device_pixel_ratio)) else return
    if hand.pose is some(pose) { paint_surroundings(pen, pose.at) }
    paint_piece(pen)
    if @aimed_cut is some(cut) { paint_cut(pen, cut) }
  }

  <section>
    <h2>"Nippers " <small>"Drag a line across the piece"</small></h2>
    <div class="block">
      <canvas
        id="nippers"
        role="application"
        tabindex="0"
        aria-label="The held piece: {hand.piece.description()}"
        on.pointerdown={begin_cut(event)}
        on.pointermove={extend_cut(event)}
        on.pointerup={end_cut(event)}
        on.pointercancel={cancel_cut()}
        on.keydown={aim_cut(event)}
        on.blur={@blade = none}
      ></canvas>
      if hand.needle is some(needle) {
        verdict = if needle.is_straight { "Straight" } else { "Crooked" }
        <span class="skew" class.success={needle.is_straight} class.danger={not needle.is_straight}>
          "{verdict}: {needle.degrees_off}° off the flow"
        </span>
        if needle.is_astride { <span class="astride">"Astride the outline"</span> }
      }
    </div>
    <div class="cuts">
      for cut in QuickCut.all {
        <button class="small" on.click={hand.nip_quickly(cut)}>{cut.label}</button>
      }
      <button class="small" disabled={not hand.can_trim} on.click={hand.trim()}>"Trim"</button>
      <button
        class="small"
        class.primary={hand.can_press}
        disabled={not hand.can_press}
        on.click={hand.press()}
      >
        "Press it in"
      </button>
    </div>
    <div class="turn">
      <label for="turn">"Turn"</label>
      <input
        id="turn"
        type="range"
        min="-180"
        max="179"
        value={hand.degrees}
        on.input={hand.turn_to(value)}
      />
      <span class="number">"{hand.degrees}°"</span>
    </div>
  </section>
}

fn paint_surroundings(pen: Pen, spot: Point) {
  bed_picture.paint_close_up(pen, session.dolphin)
  reach = size.x / magnification
  brush.paint_tiles(pen, session.laid.tiles.filter(it => it.piece.shape.may_be_near(spot, reach)))
}

// A piece that has no room is drawn faint, so that the tiles under it show where to cut.
fn paint_piece(pen: Pen) {
  overlay.paint_held(pen, hand.piece, hand.bench_pose, hand.has_room or hand.pose is none)
  if hand.needle is some(needle) { overlay.paint_needle(pen, needle) }
}

fn paint_cut(pen: Pen, cut: Segment) {
  beyond = cut.direction() * 100.0
  trace_line(pen, [cut.from - beyond, cut.to + beyond])
  stroke(pen, "rgb(0 0 0 / 0.6)", 0.8)
  stroke(pen, "#ffe2a0", 0.35)
  for end in [cut.from, cut.to] {
    trace_circle(pen, end, 0.9)
    fill(pen, "#ffe2a0")
  }
}
