// The floor as it's seen while it's being laid. The tiles have a canvas to themselves, so that they
// needn't be painted again whenever the pointer moves.
import browser
import ./bed_picture
import ./brush
import ./hand
import ./keys
import ./overlay
import ./pointer
import ./rows
import ./session
import ./viewpoint

// The page lays at least this many tiles a millisecond, and is done in this many milliseconds.
const slowest_laying = 0.05
const longest_laying = 4500.0

// How many of the tiles have been painted. The page's appear a few at a time.
var shown: Int = session.laid.tiles.size

pub live is_laying = @shown < session.laid.tiles.size

live lane_lines = bed_picture.lane_lines(session.dolphin)

live frames = match session.outlook {
  :ready(pieces) => pieces.map(next => next.shape.polygon())
  _ if session.laid.tiles.size < rows.shortest_start => {
    session.dolphin.first_places().filter(place => session.laid.index_at(place.center()) is none)
  }
  else => []
}

pub view Stage() {
  task paint_bed {
    restart on viewpoint.camera, session.posture

    await next_draw()
    pen = viewpoint.fresh_pen(document.element("canvas#bed")) else return
    bed_picture.paint_mortar(pen)
    bed_picture.paint_drawing(pen, session.dolphin)
    bed_picture.paint_lanes(pen, @lane_lines)
    bed_picture.paint_border(pen)
  }

  task paint_tiles {
    restart on viewpoint.camera, session.laid

    await next_draw()
    pen = viewpoint.fresh_pen(document.element("canvas#tiles")) else return
    total = session.laid.tiles.size
    last_by_hand = session.laid.last_by_hand() else -1
    @shown = @shown.clamp(last_by_hand + 1, total)
    brush.paint_tiles(pen, session.laid.tiles[..@shown])

    first = @shown
    tiles_per_ms = max(slowest_laying, F64(total - first) / longest_laying)
    began = await Window.next_frame()
    while @shown < total {
      elapsed = await Window.next_frame() - began
      due = (F64(first) + elapsed * tiles_per_ms).to_int_clamped(@shown, total)
      brush.paint_tiles(pen, session.laid.tiles[@shown..due])
      @shown = due
    }
  }

  task paint_overlay {
    restart on viewpoint.camera,
      session.report,
      @frames,
      @is_laying,
      hand.piece,
      hand.pose,
      hand.has_room

    await next_draw()
    pen = viewpoint.fresh_pen(document.element("canvas#overlay")) else return
    overlay.paint_frames(pen, @frames)
    if not @is_laying { overlay.paint_marks(pen, session.report) }
    pose = hand.pose else return
    overlay.paint_held(pen, hand.piece, pose, hand.has_room)
    if hand.needle is some(needle) { overlay.paint_needle(pen, needle) }
  }

  <div
    class="stage"
    role="application"
    tabindex="0"
    aria-label="A dolphin's floor, with {session.laid.tiles.size.with_noun("tile", "tiles")}"
    on.mount={viewpoint.follow_size(element)}
    on.pointerdown={pointer.down(event)}
    on.pointermove={pointer.move(event)}
    on.pointerup={pointer.up(event)}
    on.pointercancel={pointer.cancel(event)}
    on.contextmenu={event.prevent_default()}
    on.pointerleave={pointer.leave()}
    on.keydown={keys.press_on_floor(event)}
    on.wheel={pointer.wheel(event)}
  >
    <canvas id="bed"></canvas>
    <canvas id="tiles"></canvas>
    <canvas id="overlay"></canvas>
  </div>
}
