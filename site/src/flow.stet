// The way that rows should run at each spot, which is parallel to the nearest part of the outline.
import ./plane { Point, Polygon, degrees_of, distance }
import ./shape { Shape }

// In degrees.
pub const most_skew = 12.0

// A main edge is at least this share of the length of its tile's longest.
const main_edge_share = 0.6

// How far a tile that lies on one side of the outline may reach over to the other.
pub const most_overhang = 3.0

// A rim is measured at least this finely, so its reach is never out by more than half of this.
const finest_step = 0.2

pub data Flow { outline: Polygon }

pub data Reading {
  direction: Point,  // A unit vector, which goes clockwise round the figure.
  level: F64,        // The distance from the outline, which is negative inside the figure.
}

// The unit vector that points straight out of the figure, or away from it.
pub fn Reading.outward(self) -> Point { -@direction.perpendicular() }

// This is 1 outside the figure, and -1 inside it.
pub fn side_of(level: F64) -> F64 {
  if level < 0.0 { -1.0 } else { 1.0 }
}

pub fn Flow.at(self, spot: Point) -> Reading {
  (foot, along_edge) = @outline.nearest(spot)
  away = spot - foot
  side = if @outline.contains(spot) { -1.0 } else { 1.0 }

  // Off a corner, the flow swings round it. On the outline itself there's only the edge to go by.
  along = if away.length() < 1e-6 { along_edge } else { away.perpendicular() * side }
  Reading { direction: along.normalize_or_zero(), level: away.length() * side }
}

// By how many degrees the best of a piece's main edges misses running along the direction, or
// square across it. A short edge doesn't lead the eye, so chipping a corner straightens nothing.
fn skew(outline: Polygon, direction: Point) -> F64 {
  // In particular it's never NaN, which would pass for straight.
  claim result <= 45.0

  best_edge(outline, direction).0
}

// That many degrees, and the way in which the edge runs.
fn best_edge(outline: Polygon, direction: Point) -> (F64, Point) {
  edges = outline.edges()
  longest = edges.map(edge => edge.length()).max() else 0.0
  var least = 45.0, run = direction
  for edge in edges {
    if edge.length() < main_edge_share * longest { continue }
    turn = (degrees_of(edge.direction()) - degrees_of(direction)).floor_mod(90.0)
    off = min(turn, 90.0 - turn)
    if off < least { (least, run) = (off, edge.direction()) }
  }

  (least, run)
}

pub fn Flow.skew_of(self, shape: Shape) -> F64 {
  skew(shape.polygon(), @at(shape.center()).direction)
}

// A tile's extent along the flow and across it.
pub data Extent { length: F64, width: F64 }

// The middle length and the middle width, which needn't be of the same tile.
pub fn Extent.median(extents: [Extent]) -> Extent {
  Extent {
    length: lower_middle(extents.map(it => it.length)),
    width: lower_middle(extents.map(it => it.width)),
  }
}

fn lower_middle(sizes: [F64]) -> F64 { sizes.sorted_by(size => size)[(sizes.size - 1) / 2] }

// This is to a tenth of a millimeter, so that rounding a turned tile's corners doesn't shrink it.
pub fn Flow.extent_of(self, shape: Shape) -> Extent {
  (outline, direction) = (shape.polygon(), @at(shape.center()).direction)
  run = best_edge(outline, direction).1
  along = if run.dot(direction).abs() >= run.cross(direction).abs() {
    run
  } else {
    run.perpendicular()
  }

  Extent {
    length: outline.span(along).round_to(1),
    width: outline.span(along.perpendicular()).round_to(1),
  }
}

pub fn Flow.is_crooked(self, shape: Shape) -> Bool {
  claim result == (skew(shape.polygon(), @at(shape.center()).direction) > 12.0)

  @skew_of(shape) > most_skew
}

// However the flow runs anywhere else, a tile gets the same verdict.
pub proof fn only_its_own_position_counts(shape: Shape, one: Flow, other: Flow) {
  require identical(one.at(shape.center()).direction, other.at(shape.center()).direction)

  claim one.is_crooked(shape) == other.is_crooked(shape)
}

pub fn Flow.is_astride(self, shape: Shape) -> Bool {
  (rim, center) = (shape.polygon(), shape.center())
  level = @at(center).level

  // Most tiles are nowhere near the outline, which is the quicker thing to find out.
  if rim.corners.all(corner => distance(corner, center) < level.abs()) { return false }
  @overhang(rim, -side_of(level)) is not none and @overhang(rim, side_of(level)) is not none
}

// A spot on a rim that's over 3 mm to this side of the outline. No level changes faster than a spot
// moves, so each step can be as long as the last spot fell short.
pub fn Flow.overhang(self, rim: Polygon, side: F64) -> Point? {
  for edge in rim.edges() {
    var gone = 0.0
    while gone < edge.length() {
      spot = edge.from + edge.direction() * gone
      shortfall = most_overhang - side * @at(spot).level
      if shortfall < 0.0 { return spot }
      gone += max(shortfall, finest_step)
    }
  }

  none
}
