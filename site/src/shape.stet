// The exact outline of a piece of stone. Its corners are whole hundredths of a millimeter, so
// rounding plays no part in deciding whether two pieces overlap.
import json { Json }
import ./plane { Point, Polygon, point }

pub const units_per_mm = 100

// Ten meters each way, which is far beyond the floor, keeps every product exact in a browser.
const farthest = 1_000_000

pub type Coordinate = Int where -farthest <= it <= farthest
type Step = Int where -2 * farthest <= it <= 2 * farthest

pub data Corner is Json { x: Coordinate, y: Coordinate }
pub data Bounds { left: Coordinate, top: Coordinate, right: Coordinate, bottom: Coordinate }

pub type Shape { pub readonly corners: List<Corner>, pub readonly bounds: Bounds }
  claim is_convex_and_clockwise(@corners)
  claim every corner in @corners { @bounds.holds(corner) }
  // The corners settle the bounds, so a save needs to keep only the corners.
  claim @corners.map(it => it.x).min() == @bounds.left
    and @corners.map(it => it.x).max() == @bounds.right
  claim @corners.map(it => it.y).min() == @bounds.top
    and @corners.map(it => it.y).max() == @bounds.bottom

// Cuts, gaps and fitting all rely on this. It also rules out a repeated corner, a star and a shape
// with no area.
pub spec fn is_convex_and_clockwise(corners: [Corner]) -> Bool {
  corners.size >= 3 and every from in 0..corners.size { has_the_rest_on_its_right(corners, from) }
}

// This is about the edge that runs from one corner to the next.
spec fn has_the_rest_on_its_right(corners: [Corner], from: Int) -> Bool {
  require 0 <= from < corners.size

  to = if from == corners.size - 1 { 0 } else { from + 1 }
  every other in 0..corners.size {
    other == from or other == to or twice_area(corners[from], corners[to], corners[other]) > 0
  }
}

spec fn twice_area(a: Corner, b: Corner, c: Corner) -> Int {
  (a.x * b.y - b.x * a.y) + (b.x * c.y - c.x * b.y) + (c.x * a.y - a.x * c.y)
}

pub fn Bounds.holds(self, corner: Corner) -> Bool {
  @left <= corner.x <= @right and @top <= corner.y <= @bottom
}

pub fn Bounds.grown(self, mm: F64) -> Bounds {
  margin = (mm * F64(units_per_mm)).ceil().to_int_clamped(0, farthest)
  Bounds {
    left: max(@left - margin, -farthest),
    top: max(@top - margin, -farthest),
    right: min(@right + margin, farthest),
    bottom: min(@bottom + margin, farthest),
  }
}

pub fn Bounds.misses(self, other: Bounds) -> Bool {
  @right < other.left or other.right < @left or @bottom < other.top or other.bottom < @top
}

// The smallest shape that holds these corners. It's none if they're all on one line.
pub fn Shape.around(corners: [Corner]) -> Shape? {
  claim if is_convex_and_clockwise(corners) { result is some(made) and made.corners == corners }

  Shape.from_corners(corners) else Shape.from_corners(hull(corners))
}

fn Shape.from_corners(take corners: List<Corner>) -> Shape? {
  claim (result is not none) == is_convex_and_clockwise(old corners)

  if not is_outline(corners) { return none }
  (xs, ys) = (corners.map(corner => corner.x), corners.map(corner => corner.y))
  bounds = Bounds {
    left: try xs.min(),
    top: try ys.min(),
    right: try xs.max(),
    bottom: try ys.max(),
  }

  Shape { corners, bounds }
}

fn is_outline(corners: [Corner]) -> Bool {
  claim result == is_convex_and_clockwise(corners)

  for from in 0..corners.size {
    invariant every done in 0..from { has_the_rest_on_its_right(corners, done) }

    to = if from + 1 < corners.size { from + 1 } else { 0 }
    for other, corner in corners {
      if other == from or other == to { continue }
      if not turns_right(corners[from], corners[to], corner) { return false }
    }
  }

  corners.size >= 3
}

fn turns_right(a: Corner, b: Corner, c: Corner) -> Bool {
  claim result == (twice_area(a, b, c) > 0)

  (b.x - a.x) * (c.y - a.y) > (b.y - a.y) * (c.x - a.x)
}

// The corners that a band stretched round them all would bend at, over the top and then back.
fn hull(corners: [Corner]) -> List<Corner> {
  rightward = corners.sorted_by(corner => (corner.x, corner.y))
  half_hull(rightward) + half_hull(rightward.reversed())
}

// This leaves out the last corner, with which the other half begins.
fn half_hull(corners: [Corner]) -> List<Corner> {
  var kept = List<Corner>()
  for corner in corners {
    while kept.size >= 2 and not turns_right(kept[kept.size - 2], kept[kept.size - 1], corner) {
      _ = kept.pop()
    }

    kept.push(corner)
  }

  _ = kept.pop()
  kept
}

// The nearest shape to a polygon. It's none if the polygon is a speck, or is out of range.
// Rounding can push a nearly flat corner inward, and that corner is then left out.
pub fn Shape.nearest(polygon: Polygon) -> Shape? {
  var corners = List<Corner>()
  for spot in polygon.corners {
    corner = Corner { x: try to_units(spot.x), y: try to_units(spot.y) }
    if not corners.has(corner) { corners.push(corner) }
  }

  Shape.around(corners)
}

fn to_units(mm: F64) -> Coordinate? { Coordinate.of(try (mm * F64(units_per_mm)).round().to_int()) }
fn to_mm(units: Int) -> F64 { F64(units) / F64(units_per_mm) }

pub fn Shape.polygon(self) -> Polygon {
  Polygon { corners: @corners.map(corner => point(to_mm(corner.x), to_mm(corner.y))) }
}

pub fn Shape.center(self) -> Point { @polygon().center() }

// A quick test, which is true of every shape that comes within `reach` of the spot.
pub fn Shape.may_be_near(self, spot: Point, reach: F64) -> Bool {
  to_mm(@bounds.left) - reach <= spot.x <= to_mm(@bounds.right) + reach
    and to_mm(@bounds.top) - reach <= spot.y <= to_mm(@bounds.bottom) + reach
}

pub fn Shape.contains(self, spot: Point) -> Bool {
  @may_be_near(spot, 0.0) and @polygon().contains(spot)
}

// A direction in which to compare two shapes.
data Axis { x: Step, y: Step }

fn Axis.measure(self, corner: Corner) -> Int { @x * corner.x + @y * corner.y }

fn Axis.separates(self, near: Shape, far: Shape) -> Bool {
  near.corners.all(a => far.corners.all(b => @measure(a) < @measure(b)))
}

fn Shape.edge_normals(self) -> List<Axis> {
  List.filled_by(@corners.size, i => {
    (from, to) = (@corners[i], @corners[(i + 1) % @corners.size])
    Axis { x: to.y - from.y, y: from.x - to.x }
  })
}

// Whether a straight line passes between the two shapes, touching neither.
pub fn are_apart(a: Shape, b: Shape) -> Bool {
  a.bounds.misses(b.bounds)
    or a.edge_normals().any(axis => axis.separates(a, b))
    or b.edge_normals().any(axis => axis.separates(b, a))
}

// A weighted mean of three corners. Every point of a shape with rational coordinates is one.
pub spec data Blend { a: Corner, b: Corner, c: Corner, of_a: Int, of_b: Int, of_c: Int }

spec fn Blend.weight(self) -> Int { @of_a + @of_b + @of_c }
spec fn Blend.x(self) -> Int { @of_a * @a.x + @of_b * @b.x + @of_c * @c.x }
spec fn Blend.y(self) -> Int { @of_a * @a.y + @of_b * @b.y + @of_c * @c.y }

spec fn Blend.is_mean(self) -> Bool { @of_a >= 0 and @of_b >= 0 and @of_c >= 0 and @weight() > 0 }

spec fn Blend.is_in(self, shape: Shape) -> Bool {
  @is_mean() and shape.corners.has(@a) and shape.corners.has(@b) and shape.corners.has(@c)
}

// This is the harm that `are_apart` has to rule out, stated without its axes or its bounds.
pub proof fn apart_shapes_share_no_point(first: Shape, second: Shape, p: Blend, q: Blend) {
  require are_apart(first, second)
  require p.is_in(first) and q.is_in(second) and p.weight() == q.weight()

  claim p.x() != q.x() or p.y() != q.y()

  if first.edge_normals().first_where(axis => axis.separates(first, second)) is some(axis) {
    blends_keep_their_order(axis, first, second, p, q)
  } else if second.edge_normals().first_where(axis => axis.separates(second, first)) is some(axis) {
    blends_keep_their_order(axis, second, first, q, p)
  } else if first.bounds.right < second.bounds.left {
    blends_keep_their_order(Axis { x: 1, y: 0 }, first, second, p, q)
  } else if second.bounds.right < first.bounds.left {
    blends_keep_their_order(Axis { x: 1, y: 0 }, second, first, q, p)
  } else if first.bounds.bottom < second.bounds.top {
    blends_keep_their_order(Axis { x: 0, y: 1 }, first, second, p, q)
  } else {
    blends_keep_their_order(Axis { x: 0, y: 1 }, second, first, q, p)
  }
}

proof fn blends_keep_their_order(axis: Axis, near: Shape, far: Shape, p: Blend, q: Blend) {
  spec line = max(axis.measure(p.a), max(axis.measure(p.b), axis.measure(p.c)))

  require axis.separates(near, far)
  require p.is_in(near) and q.is_in(far) and p.weight() == q.weight()

  claim p.x() != q.x() or p.y() != q.y()

  prove line < axis.measure(q.a) and line < axis.measure(q.b) and line < axis.measure(q.c)
  prove axis.x * p.x() + axis.y * p.y() <= line * p.weight()
  prove axis.x * q.x() + axis.y * q.y() >= (line + 1) * q.weight()
}
