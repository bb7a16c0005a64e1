// Helps a held piece into place, as the mortar would let it slide off a neighbor.
import ./course { joint }
import ./floor { Floor }
import ./flow { Flow, side_of }
import ./piece { Piece, Pose, square_side }
import ./plane { Point, Polygon, distance, point }

const longest_slide = 8.0
const slide_off_outline = 4.0

// Where a held piece comes to lie, which is none if it has no room there or close by.
pub fn settled(laid: Floor, flow: Flow, loose: Piece, wanted: Pose) -> Pose? {
  claim if result is some(found) { fits(laid, loose, found) } else { not fits(laid, loose, wanted) }

  // The outline moves only a piece that's astride it, and only to where it isn't.
  spec unslid = among_neighbors(laid, loose, wanted)
  claim identical(result, unslid)
    or (lies_astride(flow, loose, unslid else wanted)
      and result is some(found)
      and not lies_astride(flow, loose, found))

  roomy = among_neighbors(laid, loose, wanted)
  lying = roomy else wanted
  if not lies_astride(flow, loose, lying) { return roomy }

  reading = flow.at(lying.at)
  away = reading.outward() * side_of(reading.level)
  slid = Pose { ..lying, at: lying.at + away * slide_off_outline }
  if fits(laid, loose, slid) and not lies_astride(flow, loose, slid) { slid } else { roomy }
}

fn lies_astride(flow: Flow, loose: Piece, pose: Pose) -> Bool {
  loose.placed(pose) is some(lying) and flow.is_astride(lying.shape)
}

// The pose itself or one close by where the piece has room, with a proper joint if it can have one.
fn among_neighbors(laid: Floor, loose: Piece, wanted: Pose) -> Pose? {
  claim if result is some(found) { fits(laid, loose, found) } else { not fits(laid, loose, wanted) }

  neighbors = laid.outlines_near(wanted.at, square_side + longest_slide + joint)
  for clearance in [joint, 1.0, 0.2] {
    var pose = wanted
    for _ in 0..6 {
      for neighbor in neighbors {
        pose.at += escape(loose.outline_at(pose), neighbor, clearance)
      }

      pose.at += return_to_bed(loose.outline_at(pose), clearance / 2.0)
    }

    if distance(pose.at, wanted.at) <= longest_slide and fits(laid, loose, pose) { return pose }
  }

  if fits(laid, loose, wanted) { wanted } else { none }
}

// This is just when a press succeeds.
pub fn fits(laid: Floor, loose: Piece, pose: Pose) -> Bool {
  loose.placed(pose) is some(lying) and laid.has_room_for(lying.shape)
}

// The directions from a polygon toward a neighbor in which there could be a gap between the two.
pub fn facings(outline: Polygon, neighbor: Polygon) -> List<Point> {
  outline.edges().map(edge => edge.normal()) + neighbor.edges().map(edge => -edge.normal())
}

// The shortest move that leaves this much room between a polygon and its neighbor.
fn escape(outline: Polygon, neighbor: Polygon, clearance: F64) -> Point {
  var shortest = point(0.0, 0.0), least = F64.infinity()
  for toward in facings(outline, neighbor) {
    depth = max(0.0, outline.reach(toward) + neighbor.reach(-toward) + clearance)
    if depth < least { (shortest, least) = (toward * -depth, depth) }
  }

  shortest
}

fn return_to_bed(outline: Polygon, clearance: F64) -> Point {
  var move = point(0.0, 0.0)
  for (outward, limit) in floor.walls {
    move -= outward * max(0.0, outline.reach(outward) + clearance - limit)
  }

  move
}
