// The floor as it's seen while it's being laid. The tiles have a canvas to themselves, so that they
// needn't be painted again whenever the pointer moves.
import browser
import ./bed_picture
import ./brush
import ./hand
import ./overlay
import ./pointer
import ./session
import ./viewpoint

live lane_lines = bed_picture.lane_lines(session.dolphin)

pub view Stage() {
  task paint_bed {
    restart on viewpoint.camera, session.posture

    await next_draw()
    pen = viewpoint.fresh_pen(document.element("canvas#bed")) else return
    bed_picture.paint_mortar(pen)
    bed_picture.paint_drawing(pen, session.dolphin)
    bed_picture.paint_lanes(pen, @lane_lines)
    bed_picture.paint_border(pen)
  }

  task paint_tiles {
    restart on viewpoint.camera, session.laid

    await next_draw()
    pen = viewpoint.fresh_pen(document.element("canvas#tiles")) else return
    brush.paint_tiles(pen, session.laid.tiles)
  }

  task paint_overlay {
    restart on viewpoint.camera, session.report, hand.piece, hand.pose, hand.has_room

    await next_draw()
    pen = viewpoint.fresh_pen(document.element("canvas#overlay")) else return
    overlay.paint_marks(pen, session.report)
    pose = hand.pose else return
    overlay.paint_held(pen, hand.piece, pose, hand.has_room)
    overlay.paint_needle(pen, pose.at, hand.flow_direction, hand.is_straight)
  }

  <div
    class="stage"
    role="img"
    aria-label="A dolphin's floor, with {session.laid.tiles.size.with_noun("tile", "tiles")}"
    on.mount={viewpoint.follow_size(element)}
    on.pointerdown={pointer.down(event)}
    on.pointermove={pointer.move(event)}
    on.pointerup={pointer.up(event)}
    on.pointercancel={pointer.cancel()}
    on.pointerleave={pointer.leave()}
    on.wheel={pointer.wheel(event)}
  >
    <canvas id="bed"></canvas>
    <canvas id="tiles"></canvas>
    <canvas id="overlay"></canvas>
  </div>
}
