// Paints what lies over the floor without being part of it.
import browser
import ./brush { Pen, fill, stroke, trace_circle, trace_line, trace_polygon }
import ./judge { Report }
import ./needle { Needle }
import ./piece { Piece, Pose }
import ./plane { Point, Polygon, Segment, point }

const red = "#ff3b30"
const amber = "#ff9f0a"
const violet = "#d17bff"
const green = "#6dffa8"

pub fn paint_held(pen: Pen, held: Piece, pose: Pose, has_room: Bool) {
  outline = held.outline_at(pose)
  pen.global_alpha = if has_room { 1.0 } else { 0.6 }
  brush.paint_stone(pen, outline, held.stone, 0.0)
  pen.global_alpha = 1.0
  trace_polygon(pen, outline)
  stroke(pen, if has_room { "white" } else { red }, 0.7)
}

// A dashed line through the held piece, along the flow at its center.
pub fn paint_needle(pen: Pen, needle: Needle) {
  arm = needle.direction * 32.0
  trace_line(pen, [needle.at - arm, needle.at + arm])
  pen.set_line_dash([2.5, 2.5])
  stroke(pen, "rgb(0 0 0 / 0.5)", 1.3)
  stroke(pen, if needle.is_straight { green } else { red }, 0.8)
  pen.set_line_dash(List<F64>())
}

pub fn paint_marks(pen: Pen, report: Report) {
  for shape in report.crooked {
    trace_polygon(pen, shape.polygon())
    stroke(pen, "white", 5.0)
    stroke(pen, red, 3.0)
  }

  for shape in report.astride { paint_cross(pen, shape.center()) }
  for gap in report.gaps.left_by_page { paint_ring(pen, gap, "white", 1.6) }
  for gap in report.gaps.wide { paint_ring(pen, gap, amber, 3.0) }
}

// It's small enough to show inside the red outline of a tile that's crooked too.
fn paint_cross(pen: Pen, center: Point) {
  for (color, width) in [("white", 4.0), (violet, 2.4)] {
    for arm in [point(4.5, 4.5), point(4.5, -4.5)] {
      trace_line(pen, [center - arm, center + arm])
      stroke(pen, color, width)
    }
  }
}

fn paint_ring(pen: Pen, gap: Segment, color: Str, width: F64) {
  trace_circle(pen, gap.at(0.5), (gap.length() / 2.0).clamp(4.0, 7.0))
  stroke(pen, "rgb(40 24 0 / 0.7)", width + 1.6)
  stroke(pen, color, width)
}

// Where tiles could go: the first three, or the rest of a row.
pub fn paint_frames(pen: Pen, frames: [Polygon]) {
  for frame in frames {
    trace_polygon(pen, frame)
    fill(pen, "rgb(255 255 255 / 0.25)")
    stroke(pen, "rgb(255 255 255 / 0.9)", 1.3)
  }
}
