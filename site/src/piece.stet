// Pieces of stone, and what the nippers do to them.
import json { Json }
import ./plane { Point, Polygon, Segment, heading, point, rectangle }
import ./shape { Shape }

pub const square_side = 20.0

// Stone crumbles if it's nipped any thinner than this.
pub const least_thickness = 2.5

// A cut that comes this close to a corner goes through it. A new corner any nearer could flatten
// the old one when it's rounded.
const corner_pull = 0.1

// The colors are HSL.
pub table Stone | label: Str  | hue: F64 | saturation: F64 | lightness: F64 {
  basalt        | "Basalt"    | 222.0    | 30.0            | 17.0
  lapis         | "Lapis"     | 221.0    | 52.0            | 36.0
  slate         | "Slate"     | 211.0    | 34.0            | 57.0
  marble        | "Marble"    | 40.0     | 30.0            | 92.0
  sand          | "Sand"      | 42.0     | 52.0            | 80.0
  gold          | "Gold"      | 41.0     | 76.0            | 54.0
  coral         | "Coral"     | 11.0     | 60.0            | 48.0
  teal          | "Teal"      | 187.0    | 58.0            | 35.0
  turquoise     | "Turquoise" | 178.0    | 42.0            | 51.0
  foam          | "Foam"      | 165.0    | 38.0            | 73.0
}

pub Stone is Json

pub data Piece { shape: Shape, stone: Stone }

pub type NipRefusal = missed | too_thin

pub fn square(stone: Stone) -> Piece {
  claim result.stone == stone

  outline = rectangle(point(0.0, 0.0), heading(0.0), square_side, square_side)
  Piece { shape: Shape.nearest(outline) else panic("a square is a shape"), stone }
}

// Breaks the piece along the whole line that passes through the cut. The larger part comes first.
pub fn Piece.nipped(self, cut: Segment) -> (Piece, Piece) {
  claim if succeeds { result.0.stone == @stone and result.1.stone == @stone }

  (one, other) = @sides_of(cut)
  if one.thickness() < least_thickness or other.thickness() < least_thickness {
    fail NipRefusal.too_thin
  }

  if one.area() >= other.area() { (@part(one), @part(other)) } else { (@part(other), @part(one)) }
}

// A nip that may leave a sliver. The part that the cut's normal points to comes second.
pub fn Piece.parted(self, cut: Segment) -> (Piece, Piece) {
  claim if succeeds { result.0.stone == @stone and result.1.stone == @stone }

  (behind, ahead) = @sides_of(cut)
  (@part(behind), @part(ahead))
}

fn Piece.sides_of(self, cut: Segment) -> (Polygon, Polygon) {
  (across, outline) = (cut.normal(), @shape.polygon())
  line = cut.from.dot(across)
  if not (-outline.reach(-across) < line < outline.reach(across)) { fail NipRefusal.missed }

  behind = outline.clipped(across, line, pull: corner_pull)
  (behind, outline.clipped(-across, -line, pull: corner_pull))
}

fn Piece.part(self, outline: Polygon) -> Piece {
  Piece { shape: Shape.nearest(outline) else fail NipRefusal.too_thin, stone: @stone }
}

pub table QuickCut | label: Str {
  halve            | "Halve"
  diagonal         | "Diagonal"
  wedge            | "Wedge"
}

// Each quick cut passes through the piece's center.
pub fn Piece.line_of(self, cut: QuickCut) -> Segment {
  (outline, center) = (@shape.polygon(), @shape.center())
  longest = outline.edges().max_by(edge => edge.length()) else panic("a shape has edges")
  along = match cut {
    :halve => longest.normal()
    :diagonal => longest.from - center
    :wedge => longest.normal().rotate(heading(20.0))
  }

  Segment { from: center, to: center + along }
}

pub fn Piece.description(self) -> Text {
  "{@stone.label}, {@shape.corners.size} corners, {@shape.polygon().area().to_fixed(0)} mm²"
}

// Where a piece's center is held, and how far the piece has been turned about it.
pub data Pose { at: Point, degrees: F64 }

pub fn Piece.outline_at(self, pose: Pose) -> Polygon {
  (center, turn) = (@shape.center(), heading(pose.degrees))
  Polygon { corners: @shape.polygon().corners.map(spot => pose.at + (spot - center).rotate(turn)) }
}

// The piece as it would lie on the floor. It's none if it would be a speck, or far out of range.
pub fn Piece.placed(self, pose: Pose) -> Piece? {
  claim result?.shape == Shape.nearest(@outline_at(pose))
  claim if result is some(lying) { lying.stone == @stone }

  Piece { shape: try Shape.nearest(@outline_at(pose)), stone: @stone }
}

// The point of the piece's own shape that lies at `spot` while the piece is held in this pose.
pub fn Piece.point_under(self, pose: Pose, spot: Point) -> Point {
  @shape.center() + (spot - pose.at).rotate(heading(-pose.degrees))
}

// The pose that leaves a part of this piece just where it was before the nip.
pub fn Piece.pose_of_part(self, pose: Pose, part: Piece) -> Pose {
  offset = part.shape.center() - @shape.center()
  Pose { ..pose, at: pose.at + offset.rotate(heading(pose.degrees)) }
}
