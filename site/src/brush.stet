// The strokes that all the canvases share.
import browser
import math { tau }
import ./camera { Lens }
import ./floor { Tile }
import ./piece { Stone }
import ./plane { Point, Polygon, grain_at, point }

pub type Pen = CanvasRenderingContext2D

const toward_lamp = point(-0.6, -0.8)

// Wipes a canvas, gives it a pixel for each of the screen's, and returns a pen in millimeters.
pub fn fresh_pen(canvas: HTMLCanvasElement, size: Point, lens: Lens, density: F64) -> Pen? {
  pen = try canvas.get_context("2d")
  width = (size.x * density).round().to_int_clamped(1, 8192)
  height = (size.y * density).round().to_int_clamped(1, 8192)
  if canvas.width != width { canvas.width = width }
  if canvas.height != height { canvas.height = height }
  pen.reset_transform()
  pen.clear_rect(0, 0, width, height)
  (scale, origin) = (lens.scale * density, lens.origin * density)
  pen.set_transform(scale, 0, 0, scale, origin.x, origin.y)
  pen.line_join = :round
  pen.line_cap = :round
  pen
}

pub fn trace_line(pen: Pen, spots: [Point]) {
  pen.begin_path()
  for spot in spots { pen.line_to(spot.x, spot.y) }
}

pub fn trace_polygon(pen: Pen, outline: Polygon) {
  trace_line(pen, outline.corners)
  pen.close_path()
}

pub fn trace_circle(pen: Pen, center: Point, radius: F64) {
  pen.begin_path()
  pen.arc(center.x, center.y, radius, 0, tau)
}

pub fn fill(pen: Pen, color: Str) {
  pen.fill_style = color
  pen.fill()
}

pub fn stroke(pen: Pen, color: Str, width: F64) {
  pen.stroke_style = color
  pen.line_width = width
  pen.stroke()
}

fn tint(stone: Stone, grain: F64, lighter: F64) -> Text {
  spread = if stone.lightness > 75.0 { 3.0 } else { 4.5 }
  hue = stone.hue + 2.5 * (grain * 9.0).sin()
  lightness = stone.lightness + spread * grain + lighter
  "hsl({hue.round()} {stone.saturation}% {lightness.round()}%)"
}

// No two stones are quite the same shade, and `grain` says which this one is.
pub fn paint_stone(pen: Pen, outline: Polygon, stone: Stone, grain: F64) {
  trace_polygon(pen, outline.moved(toward_lamp * -0.4))
  stroke(pen, "rgb(38 30 22 / 0.5)", 2.0)

  center = outline.center()
  (lit, shaded) = (center + toward_lamp * 12.0, center - toward_lamp * 12.0)
  face = pen.create_linear_gradient(lit.x, lit.y, shaded.x, shaded.y)
  face.add_color_stop(0, tint(stone, grain, 3.0))
  face.add_color_stop(1, tint(stone, grain, -3.0))
  pen.fill_style = face
  trace_polygon(pen, outline)
  pen.fill()

  pen.begin_path()
  for edge in outline.edges() {
    if edge.normal().dot(toward_lamp) < 0.2 { continue }
    (from, to) = (edge.from.mix(center, 0.05), edge.to.mix(center, 0.05))
    pen.move_to(from.x, from.y)
    pen.line_to(to.x, to.y)
  }

  stroke(pen, "rgb(255 255 255 / 0.3)", 0.8)
}

pub fn paint_tiles(pen: Pen, tiles: [Tile]) {
  for tile in tiles {
    outline = tile.piece.shape.polygon()
    paint_stone(pen, outline, tile.piece.stone, grain_at(outline.center()))
  }
}
