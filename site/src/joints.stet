// Measures the gaps between tiles, by looking straight out from each edge. Whose they are is
// for ownership.stet to say.
import ./floor { Floor, Tile }
import ./piece { least_thickness, square_side }
import ./plane { Point, Polygon, Segment }
import ./shape { Bounds }

pub const widest_joint = 5.0

// A shorter edge is a chipped corner, with no joint of its own, unless it spans this share of a
// narrow tile.
const shortest_edge = 6.0
const end_share = 0.9

// What's across a joint, by its place among the floor's tiles or its walls.
pub type Side = tile(Int) | wall(Int)

pub data Joint { across: Side, span: Segment }

pub fn Joint.is_wide(self) -> Bool { is_too_wide(@span.length()) }

// Shapes are only good to a hundredth of a millimeter, so any less than that is rounding.
fn is_too_wide(gap: F64) -> Bool { gap > widest_joint + 0.005 }

pub data Neighbor { index: Int, outline: Polygon }

// An edge that has room for a whole square beside it faces bare floor, and not a gap.
pub fn joints_of(laid: Floor, index: Int) -> List<Joint> {
  neighbors = neighbors_of(laid.tiles, index)
  jointed_edges(laid.tiles[index]).filter_map(edge => joint_along(edge, neighbors))
}

// A narrow tile sees its joint with a broad one that looks past it, so this asks both sides.
pub fn tightly_joined_to(laid: Floor, index: Int) -> List<Int> {
  own = joints_of(laid, index)
  neighbors_of(laid.tiles, index).map(neighbor => neighbor.index).filter(other => {
    shared = own.filter(joint => joint.across == :tile(other))
      + joints_of(laid, other).filter(joint => joint.across == :tile(index))
    not shared.is_empty() and not shared.any(joint => joint.is_wide())
  })
}

// No tile that misses these bounds can have a joint with this one.
pub fn reach_of(tile: Tile) -> Bounds { tile.piece.shape.bounds.grown(square_side) }

pub fn neighbors_of(tiles: [Tile], index: Int) -> List<Neighbor> {
  reach = reach_of(tiles[index])
  var neighbors = List<Neighbor>()
  for other, tile in tiles {
    if other != index and not reach.misses(tile.piece.shape.bounds) {
      neighbors.push(Neighbor { index: other, outline: tile.piece.shape.polygon() })
    }
  }

  neighbors
}

pub fn jointed_edges(tile: Tile) -> List<Segment> {
  outline = tile.piece.shape.polygon()
  shortest = min(shortest_edge, end_share * outline.thickness())
  outline.edges().filter(edge => edge.length() >= shortest)
}

// This takes the median of three soundings, since one may pass a neighbor's corner.
pub fn joint_along(edge: Segment, neighbors: [Neighbor]) -> Joint? {
  outward = edge.normal()
  soundings = [0.25, 0.5, 0.75].filter_map(share => sounding(edge.at(share), outward, neighbors))
  soundings.sorted_by(joint => joint.span.length()).get(1)
}

// One that slips down a tight joint in the next row would measure its length and not its width, so
// it stops there. No row is thin enough to lie between the two depths that are tried.
fn sounding(from: Point, outward: Point, neighbors: [Neighbor]) -> Joint? {
  ahead = first_met(from, outward, neighbors)
  if ahead is some(joint) and not joint.is_wide() { return ahead }

  stopped_in_joint(Segment { from, to: from + outward * least_thickness }, neighbors)
    else stopped_in_joint(Segment { from, to: from + outward * widest_joint }, neighbors)
    else ahead
}

// If the span ends in a tight joint, it's taken to have met the nearer side of that.
fn stopped_in_joint(span: Segment, neighbors: [Neighbor]) -> Joint? {
  left = try first_met(span.to, span.normal(), neighbors)
  right = try first_met(span.to, -span.normal(), neighbors)
  if is_too_wide(left.span.length() + right.span.length()) { return none }
  nearer = if left.span.length() < right.span.length() { left } else { right }
  Joint { ..nearer, span }
}

fn first_met(from: Point, outward: Point, neighbors: [Neighbor]) -> Joint? {
  var width = square_side, nearest: Side? = none
  for index, (through, limit) in floor.walls {
    if outward.dot(through) <= 0.0 { continue }
    reached = (limit - from.dot(through)) / outward.dot(through)
    if reached < width { (width, nearest) = (reached, Side.wall(index)) }
  }

  for neighbor in neighbors {
    reached = distance_to(neighbor.outline, from, outward)
    if reached < width { (width, nearest) = (reached, Side.tile(neighbor.index)) }
  }

  Joint { across: try nearest, span: Segment { from, to: from + outward * width } }
}

// Whether a tile lies between the path's ends, and covers neither.
pub fn lies_between(tile: Tile, path: Segment) -> Bool {
  length = path.length()
  if not tile.piece.shape.may_be_near(path.from, length) { return false }
  outline = tile.piece.shape.polygon()
  distance_to(outline, path.from, path.direction()) < length and not outline.contains(path.to)
}

// How far a ray goes before it enters a polygon, which is infinitely far if it misses.
fn distance_to(outline: Polygon, from: Point, along: Point) -> F64 {
  (line, start) = (along.cross(from), along.dot(from))
  var previous = outline.corners.last() else return F64.infinity()
  for corner in outline.corners {
    (before, after) = (along.cross(previous) - line, along.cross(corner) - line)
    if before >= 0.0 and after < 0.0 {
      ahead = along.dot(previous.mix(corner, before / (before - after))) - start
      if ahead >= 0.0 { return ahead }
    }

    previous = corner
  }

  F64.infinity()
}
