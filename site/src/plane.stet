// Points, lines and polygons. Lengths are in millimeters, and y points down.
import vectors { Vec2 }

pub type Point = Vec2<F64>

pub fn point(x: F64, y: F64) -> Point { Vec2 { x, y } }

// The unit vector that points this many degrees clockwise from the x axis.
pub fn heading(degrees: F64) -> Point {
  point(degrees.to_radians().cos(), degrees.to_radians().sin())
}

pub fn degrees_of(direction: Point) -> F64 { direction.y.atan2(direction.x).to_degrees() }

pub fn distance(a: Point, b: Point) -> F64 { (a - b).length() }

// A number from -1 to 1 that looks random, but is always the same for a spot.
pub fn grain_at(spot: Point) -> F64 {
  ((spot.x * 12.9898 + spot.y * 78.233).sin() * 43758.5453).floor_mod(2.0) - 1.0
}

pub data Segment { from: Point, to: Point }

pub fn Segment.length(self) -> F64 { distance(@from, @to) }
pub fn Segment.direction(self) -> Point { (@to - @from).normalize_or_zero() }
pub fn Segment.at(self, share: F64) -> Point { @from.mix(@to, share) }

// This points out of a clockwise polygon that has the segment as an edge.
pub fn Segment.normal(self) -> Point { -@direction().perpendicular() }

// The corners go clockwise, as they're seen on the screen.
pub data Polygon { corners: List<Point> }

// Its length lies along the unit vector `along`.
pub fn rectangle(center: Point, along: Point, length: F64, width: F64) -> Polygon {
  (x, y) = (length / 2.0, width / 2.0)
  corners = [point(-x, -y), point(x, -y), point(x, y), point(-x, y)]
  Polygon { corners: corners.map(corner => center + corner.rotate(along)) }
}

pub fn Polygon.edges(self) -> List<Segment> {
  count = @corners.size
  List.filled_by(count, i => Segment { from: @corners[i], to: @corners[(i + 1) % count] })
}

pub fn Polygon.area(self) -> F64 { @edges().sum(edge => edge.from.cross(edge.to)) / 2.0 }

// The center of gravity. A polygon with no area has none, and gives the mean of its corners.
pub fn Polygon.center(self) -> Point {
  var moment = point(0.0, 0.0), mean = point(0.0, 0.0), weight = 0.0
  for edge in @edges() {
    wedge = edge.from.cross(edge.to)
    moment += (edge.from + edge.to) * wedge
    mean += edge.from / F64(@corners.size)
    weight += 3.0 * wedge
  }

  if weight.abs() < 1e-6 { mean } else { moment / weight }
}

// How far the polygon reaches from the origin, along a unit vector.
pub fn Polygon.reach(self, along: Point) -> F64 {
  var farthest = -F64.infinity()
  for corner in @corners { farthest = max(farthest, corner.dot(along)) }
  farthest
}

pub fn Polygon.span(self, along: Point) -> F64 { @reach(along) + @reach(-along) }

// The width of the narrowest slot that a convex polygon would pass through.
pub fn Polygon.thickness(self) -> F64 {
  edges = @edges().filter(edge => edge.length() > 0.0)
  edges.map(edge => @span(edge.normal())).min() else 0.0
}

pub fn Polygon.contains(self, spot: Point) -> Bool {
  var is_inside = false
  var from = @corners.last() else return false
  for to in @corners {
    if (from.y > spot.y) != (to.y > spot.y) {
      crossing = from.x + (to.x - from.x) * (spot.y - from.y) / (to.y - from.y)
      if spot.x < crossing { is_inside = not is_inside }
    }

    from = to
  }

  is_inside
}

// The nearest point of the boundary, and the run of the edge that it's on. Filling a floor spends
// much of its time here, so the loop works on plain numbers.
pub fn Polygon.nearest(self, spot: Point) -> (Point, Point) {
  var best = (spot, point(1.0, 0.0)), least = F64.infinity()
  var from = @corners.last() else return best
  for to in @corners {
    (run, rise) = (to.x - from.x, to.y - from.y)
    (x, y) = (spot.x - from.x, spot.y - from.y)
    share = ((x * run + y * rise) / (run * run + rise * rise)).clamp(0.0, 1.0)
    (off_x, off_y) = (x - share * run, y - share * rise)
    if off_x * off_x + off_y * off_y < least {
      least = off_x * off_x + off_y * off_y
      best = (from.mix(to, share), point(run, rise))
    }

    from = to
  }

  best
}

pub fn Polygon.moved(self, by: Point) -> Polygon {
  Polygon { corners: @corners.map(corner => corner + by) }
}

// The part of a convex polygon that reaches no farther than `limit` along a unit vector.
// Where the line crosses an edge within `pull` of a corner, that corner is used for the crossing.
pub fn Polygon.clipped(self, along: Point, limit: F64, pull: F64 = 0.0) -> Polygon {
  var corners = List<Point>()
  for edge in @edges() {
    (start, end) = (edge.from.dot(along) - limit, edge.to.dot(along) - limit)
    if start <= 0.0 { corners.push(edge.from) }
    if start * end < 0.0 { corners.push(edge.pulled(start / (start - end), pull)) }
  }

  Polygon { corners }
}

fn Segment.pulled(self, share: F64, pull: F64) -> Point {
  end = if share < 0.5 { @from } else { @to }
  if distance(@at(share), end) < pull { end } else { @at(share) }
}

// Cuts off every corner, a quarter of the way along its edges. Doing it again makes a smooth curve.
pub fn Polygon.rounded(self) -> Polygon {
  Polygon { corners: @edges().flat_map(edge => [edge.at(0.25), edge.at(0.75)]) }
}

pub fn Polygon.svg_points(self) -> Text { @corners.map(it => "{it.x},{it.y}").join(" ") }
