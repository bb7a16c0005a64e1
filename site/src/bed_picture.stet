// Paints the bare bed: its border, its mortar, and the drawing that the tiles will cover.
import browser
import random
import ./brush { Pen, fill, stroke, trace_circle, trace_line, trace_polygon }
import ./camera { border }
import ./course { Stretch }
import ./dolphin { Dolphin }
import ./floor
import ./piece { Stone }
import ./plane { Polygon, Segment, grain_at, heading, point, rectangle }

const mortar = "#cdbfa5"
pub const grout = "#8f8571"
const red_chalk = "#9c3f27"

// The bed, with this much more on every side.
pub fn slab(margin: F64) -> Polygon {
  size = floor.size + 2.0 * margin
  rectangle(floor.size / 2.0, heading(0.0), size.x, size.y)
}

pub fn paint_mortar(pen: Pen) {
  trace_polygon(pen, slab(0.0))
  fill(pen, mortar)
  var rng = random.new(7)
  for color in ["rgb(90 70 40 / 0.13)", "rgb(255 255 255 / 0.22)"] {
    pen.fill_style = color
    for _ in 0..1500 {
      size = 0.6 + rng.float()
      pen.fill_rect(rng.float() * floor.size.x, rng.float() * floor.size.y, size, size)
    }
  }
}

// This is painted at each move of the pointer, so it leaves out the fine detail.
pub fn paint_close_up(pen: Pen, dolphin: Dolphin) {
  trace_polygon(pen, slab(border))
  fill(pen, "#1e2638")
  trace_polygon(pen, slab(0.0))
  fill(pen, mortar)
  paint_drawing(pen, dolphin)
}

// Roman masons drew the figure on the mortar in red chalk, and washed in its colors.
pub fn paint_drawing(pen: Pen, dolphin: Dolphin) {
  pen.save()
  trace_polygon(pen, dolphin.flow.outline)
  fill(pen, "rgb(40 85 165 / 0.45)")
  pen.clip()
  trace_polygon(pen, dolphin.flank)
  fill(pen, "rgb(200 215 228 / 0.45)")
  trace_polygon(pen, dolphin.belly)
  fill(pen, "rgb(245 240 228 / 0.75)")
  pen.restore()

  trace_polygon(pen, dolphin.flow.outline)
  stroke(pen, red_chalk, 2.0)
  trace_circle(pen, dolphin.eye, 7.0)
  fill(pen, "#3a4358")
}

// The lines between the lanes, which show the flow.
pub fn lane_lines(dolphin: Dolphin) -> List<Stretch> {
  var lines = List<Stretch>()
  for lane in dolphin.lanes() {
    lines.append(course.stretches(course.stations(dolphin.flow, F64(lane) * course.pitch)))
  }

  lines
}

pub fn paint_lanes(pen: Pen, lines: [Stretch]) {
  for line in lines {
    trace_line(pen, line.stations.map(station => station.at))
    stroke(pen, "rgb(110 60 35 / 0.32)", 0.9)
  }
}

// A band of sawteeth between two dark lines, with a gold block in each corner.
pub fn paint_border(pen: Pen) {
  pen.line_join = :miter
  trace_polygon(pen, slab(border / 2.0))
  stroke(pen, grout, border)
  pen.line_join = :round
  for side in slab(0.0).edges() {
    for i in 0..(side.length() / 22.0).round().to_int_clamped() {
      (start, end) = (22.0 * F64(i), 22.0 * F64(i + 1))
      middle = (start + end) / 2.0
      for out in [6.0, 36.0] {
        paint_beside(pen, side, rectangle(point(middle, out), heading(0.0), 20.4, 8.4), :basalt)
      }

      paint_tooth(pen, side, [(start + 1.2, 12.0), (end - 1.2, 12.0), (middle, 28.6)], :coral)
      paint_tooth(
        pen,
        side,
        [(start + 0.5, 14.0), (middle - 1.0, 30.0), (start + 0.5, 30.0)],
        :sand,
      )
      paint_tooth(pen, side, [(end - 0.5, 14.0), (end - 0.5, 30.0), (middle + 1.0, 30.0)], :sand)
    }

    corner = point(-border / 2.0, border / 2.0)
    paint_beside(pen, side, rectangle(corner, heading(0.0), 38.4, 38.4), :basalt)
    paint_beside(pen, side, rectangle(corner, heading(45.0), 20.0, 20.0), :gold)
  }
}

fn paint_tooth(pen: Pen, side: Segment, corners: [(F64, F64)], stone: Stone) {
  paint_beside(pen, side, Polygon { corners: corners.map(((x, y)) => point(x, y)) }, stone)
}

// In the pattern, x runs along the side and y out from it. That's a mirror image, so the corners
// are reversed to keep them clockwise.
fn paint_beside(pen: Pen, side: Segment, pattern: Polygon, stone: Stone) {
  corners = pattern.corners.map(it => side.from + side.direction() * it.x + side.normal() * it.y)
  outline = Polygon { corners: corners.reversed() }
  brush.paint_stone(pen, outline, stone, grain_at(outline.center()))
}
