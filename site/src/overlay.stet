// Paints what lies over the floor without being part of it.
import browser
import ./brush { Pen, stroke, trace_polygon }
import ./piece { Piece, Pose }

pub fn paint_held(pen: Pen, held: Piece, pose: Pose, has_room: Bool) {
  outline = held.outline_at(pose)
  pen.global_alpha = if has_room { 1.0 } else { 0.6 }
  brush.paint_stone(pen, outline, held.stone, 0.0)
  pen.global_alpha = 1.0
  trace_polygon(pen, outline)
  stroke(pen, if has_room { "white" } else { "#ff3b30" }, 0.7)
}
