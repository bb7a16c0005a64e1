// Shapes the tiles that the page lays. It only proposes them, and the floor decides what has room.
import ./course { Station, Stretch, joint, pitch }
import ./fitting { facings }
import ./floor { Floor }
import ./flow { Flow }
import ./piece { Piece, Stone, least_thickness, square_side }
import ./plane { Point, Polygon, distance, grain_at, heading, rectangle }
import ./shape { Shape }

// The least gap that's left beside a neighbor. The thinnest piece then fits any gap that's wide.
const clearance = 1.1

// Divides a stretch into tiles. Their ends are square to the course, so on a bend they're
// keystones.
pub fn keystones(stretch: Stretch) -> List<Polygon> {
  marks = distances_along(stretch.stations)
  length = marks.last() else return []
  count = (length / pitch).round().to_int_clamped(1, 10_000)
  cuts = List.filled_by(count + 1, i => {
    mark = length * F64(i) / F64(count)

    // Tiles that were all the same would look machine-made.
    wobble = if 0 < i < count { 1.2 * grain_at(stretch.stations[0].at + mark) } else { 0.0 }
    station_at(stretch.stations, marks, mark + wobble)
  })

  List.filled_by(count, i => keystone(cuts[i], cuts[i + 1]))
}

// This measures round the outside of each bend, where a tile is widest.
fn distances_along(stations: [Station]) -> List<F64> {
  var marks = List<F64>(), total = 0.0
  for i, station in stations {
    previous = stations[max(i - 1, 0)]
    swing = distance(previous.direction, station.direction) * square_side / 2.0
    total += distance(previous.at, station.at) + swing
    marks.push(total)
  }

  marks
}

fn station_at(stations: [Station], marks: [F64], mark: F64) -> Station {
  next = marks.partition_point(passed => passed <= mark)
  if next == marks.size { return stations[next - 1] }
  (from, to) = (stations[next - 1], stations[next])
  share = (mark - marks[next - 1]) / (marks[next] - marks[next - 1])
  direction = from.direction.mix(to.direction, share).normalize_or_zero()
  Station { at: from.at.mix(to.at, share), direction }
}

fn keystone(start: Station, end: Station) -> Polygon {
  middle = start.at.mix(end.at, 0.5)
  along = (start.direction + end.direction).normalize_or_zero()
  width = square_side - 0.3 + 0.4 * grain_at(start.at)
  rectangle(middle, along.rotate(heading(1.6 * grain_at(middle))), 1.4 * pitch, width)
    .clipped(-start.direction, -start.at.dot(start.direction) - joint / 2.0)
    .clipped(end.direction, end.at.dot(end.direction) - joint / 2.0)
}

// Cuts an outline clear of the frame and of each obstacle, by whichever cut wastes the least.
// If there's a spot to keep, it's only cut off when every cut would lose it.
pub fn trimmed(outline: Polygon, obstacles: [Polygon], keep: Point? = none) -> Polygon {
  var left = outline
  for (outward, limit) in floor.walls { left = left.clipped(outward, limit - joint / 2.0) }
  for obstacle in obstacles {
    cuts = facings(left, obstacle).map(toward => (toward, -obstacle.reach(-toward) - clearance))
    if cuts.any(((toward, limit)) => left.reach(toward) <= limit) { continue }
    choices = cuts.map(((toward, limit)) => left.clipped(toward, limit))
    left = choices.max_by(choice => (keep is some(spot) and choice.contains(spot), choice.area()))
      else continue
  }

  left
}

// The page holds itself to the player's standard, and makes no slivers or crooked tiles.
pub fn sound_piece(outline: Polygon, stone: Stone, flow: Flow) -> Piece? {
  claim if result is some(made) { not flow.is_crooked(made.shape) }

  if outline.thickness() < least_thickness { return none }
  shape = try Shape.nearest(outline)
  if flow.is_crooked(shape) { none } else { Piece { shape, stone } }
}

// This is all that the page does to the floor on which it tries out its tiles.
pub spec fn adds_straight_tiles(before: Floor, after: Floor, flow: Flow) -> Bool {
  count = before.tiles.size
  after.tiles.size >= count
    and after.tiles[..count] == before.tiles
    and every added in count..after.tiles.size {
      not flow.is_crooked(after.tiles[added].piece.shape)
    }
}
