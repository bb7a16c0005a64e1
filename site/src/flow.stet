// The way that rows should run at each spot, which is parallel to the nearest part of the outline.
import ./plane { Point, Polygon, degrees_of }
import ./shape { Shape }

// In degrees.
pub const most_skew = 12.0

// A main edge is at least this share of the length of its tile's longest.
const main_edge_share = 0.6

pub data Flow { outline: Polygon }

pub data Reading {
  direction: Point,  // A unit vector, which goes clockwise round the figure.
  level: F64,        // The distance from the outline, which is negative inside the figure.
}

pub fn Flow.at(self, spot: Point) -> Reading {
  (foot, along_edge) = @outline.nearest(spot)
  away = spot - foot
  side = if @outline.contains(spot) { -1.0 } else { 1.0 }

  // Off a corner, the flow swings round it. On the outline itself there's only the edge to go by.
  along = if away.length() < 1e-6 { along_edge } else { away.perpendicular() * side }
  Reading { direction: along.normalize_or_zero(), level: away.length() * side }
}

// By how many degrees the best of a piece's main edges misses running along the direction, or
// square across it. A short edge doesn't lead the eye, so chipping a corner straightens nothing.
fn skew(outline: Polygon, direction: Point) -> F64 {
  // In particular it's never NaN, which would pass for straight.
  claim result <= 45.0

  edges = outline.edges()
  longest = edges.map(edge => edge.length()).max() else 0.0
  var least = 45.0
  for edge in edges {
    if edge.length() < main_edge_share * longest { continue }
    turn = (degrees_of(edge.direction()) - degrees_of(direction)).floor_mod(90.0)
    off = min(turn, 90.0 - turn)
    if off < least { least = off }
  }

  least
}

pub fn Flow.skew_of(self, shape: Shape) -> F64 {
  skew(shape.polygon(), @at(shape.center()).direction)
}

pub fn Flow.is_crooked(self, shape: Shape) -> Bool {
  claim result == (skew(shape.polygon(), @at(shape.center()).direction) > 12.0)

  @skew_of(shape) > most_skew
}

// However the flow runs anywhere else, a tile gets the same verdict.
pub proof fn only_its_own_position_counts(shape: Shape, one: Flow, other: Flow) {
  require identical(one.at(shape.center()).direction, other.at(shape.center()).direction)

  claim one.is_crooked(shape) == other.is_crooked(shape)
}
