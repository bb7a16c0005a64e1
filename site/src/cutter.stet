// Shapes the tiles that the page lays. It only proposes them, and the floor decides what has room.
import ./course { Station, Stretch, is_narrow, joint }
import ./fitting { facings }
import ./floor { Floor }
import ./flow { Flow }
import ./piece { Piece, Stone, least_thickness, square_side }
import ./plane { Point, Polygon, distance, grain_at, heading, rectangle }
import ./shape { Shape }

// The least gap that's left beside a neighbor. The thinnest piece then fits any gap that's wide.
const clearance = 1.1

// A tile that would lie astride is cut off this far over the outline, which leaves it nearly as
// wide as those in its row that needed no cut. A fin's tip can take several cuts.
const cut_overhang = 2.0
const most_cuts_back = 12

// The cosine of 45 degrees.
const sharpest_taper = 0.7

// Divides a stretch into tiles. Their ends are square to the course, so on a bend they're
// keystones.
pub fn keystones(stretch: Stretch, flow: Flow, tile_length: F64 = square_side) -> List<Polygon> {
  (pitch, most_wobble) = (tile_length + joint, 1.2 * (tile_length / square_side))
  marks = distances_along(stretch.stations)
  length = marks.last() else return []
  count = (length / pitch).round().to_int_clamped(1, 10_000)
  cuts = List.filled_by(count + 1, i => {
    mark = length * F64(i) / F64(count)

    // Tiles that were all the same would look machine-made.
    wobble = if 0 < i < count { most_wobble * grain_at(stretch.stations[0].at + mark) } else { 0.0 }
    mark + wobble
  })

  var tiles = List<Polygon>()
  for i in 0..count {
    start = station_at(stretch.stations, marks, cuts[i])
    end = station_at(stretch.stations, marks, cuts[i + 1])
    whole = keystone(start, end, pitch)
    if is_narrow(start.width) and misses_bend(whole, start, end, flow) {
      middle = station_at(stretch.stations, marks, (cuts[i] + cuts[i + 1]) / 2.0)
      tiles.append([keystone(start, middle, pitch), keystone(middle, end, pitch)])
    } else {
      tiles.push(whole)
    }
  }

  tiles
}

// A narrow tile's ends are too short to keep it straight, so on a tight bend it's laid as two.
fn misses_bend(whole: Polygon, start: Station, end: Station, flow: Flow) -> Bool {
  start.direction.dot(end.direction) < sharpest_taper
    or Shape.nearest(whole) is some(shape) and flow.is_crooked(shape)
}

// This measures round the outside of each bend, where a tile is widest.
fn distances_along(stations: [Station]) -> List<F64> {
  var marks = List<F64>(), total = 0.0
  for i, station in stations {
    previous = stations[max(i - 1, 0)]
    swing = distance(previous.direction, station.direction) * station.width / 2.0
    total += distance(previous.at, station.at) + swing
    marks.push(total)
  }

  marks
}

fn station_at(stations: [Station], marks: [F64], mark: F64) -> Station {
  next = marks.partition_point(passed => passed <= mark)
  if next == marks.size { return stations[next - 1] }
  (from, to) = (stations[next - 1], stations[next])
  share = (mark - marks[next - 1]) / (marks[next] - marks[next - 1])
  direction = from.direction.mix(to.direction, share).normalize_or_zero()
  Station { at: from.at.mix(to.at, share), direction, width: min(from.width, to.width) }
}

fn keystone(start: Station, end: Station, pitch: F64) -> Polygon {
  middle = start.at.mix(end.at, 0.5)
  along = (start.direction + end.direction).normalize_or_zero()
  width = min(start.width, end.width) - 0.3 + 0.4 * grain_at(start.at)
  rectangle(middle, along.rotate(heading(1.6 * grain_at(middle))), 1.4 * pitch, width)
    .clipped(-start.direction, -start.at.dot(start.direction) - joint / 2.0)
    .clipped(end.direction, end.at.dot(end.direction) - joint / 2.0)
}

// Cuts an outline clear of the frame and the obstacles, with a cut for each or one for them all.
// If there's a spot to keep, it's only cut off when every cut would lose it.
pub fn cut_clear(outline: Polygon, obstacles: [Polygon], keep: Point? = none) -> Polygon {
  var on_bed = outline
  for (outward, limit) in floor.walls { on_bed = on_bed.clipped(outward, limit - joint / 2.0) }

  var piecemeal = on_bed
  for obstacle in obstacles { piecemeal = cut_once(piecemeal, [obstacle], keep) }
  least_wasteful([cut_once(on_bed, obstacles, keep), piecemeal], keep)
}

fn cut_once(outline: Polygon, obstacles: [Polygon], keep: Point?) -> Polygon {
  in_the_way = obstacles.filter(obstacle => {
    facings(outline, obstacle).all(toward => outline.reach(toward) > room_before(obstacle, toward))
  })

  if in_the_way.is_empty() { return outline }
  choices = in_the_way.flat_map(obstacle => facings(outline, obstacle)).map(toward => {
    var limit = F64.infinity()
    for obstacle in in_the_way { limit = min(limit, room_before(obstacle, toward)) }
    outline.clipped(toward, limit)
  })

  least_wasteful(choices, keep)
}

// How far a tile may reach toward an obstacle.
fn room_before(obstacle: Polygon, toward: Point) -> F64 { -obstacle.reach(-toward) - clearance }

fn least_wasteful(choices: [Polygon], keep: Point?) -> Polygon {
  choices.max_by(choice => (keep is some(spot) and choice.contains(spot), choice.area()))
    else panic("there's always a cut to choose")
}

// Cuts a tile that would lie astride back to one side: 1 for the sea's, or -1 for the dolphin's.
pub fn cut_back(outline: Polygon, flow: Flow, side: F64) -> Polygon {
  var kept = outline
  for _ in 0..most_cuts_back {
    shape = Shape.nearest(kept) else break
    if not flow.is_astride(shape) { break }
    spot = flow.overhang(shape.polygon(), -side) else panic("an astride tile overhangs both sides")
    reading = flow.at(spot)

    // The cut follows the outline as it runs at that spot, or at the tile's center.
    choices = [reading, flow.at(shape.center())].map(guide => {
      over = guide.outward() * -side
      kept.clipped(over, spot.dot(over) - reading.level.abs() + cut_overhang)
    })

    kept = least_wasteful(choices, none)
  }

  kept
}

// The page holds itself to the player's standard, and makes no sliver and no faulty tile.
pub fn sound_piece(outline: Polygon, stone: Stone, flow: Flow) -> Piece? {
  claim if result is some(made) { is_sound(made.shape, flow) }

  if outline.thickness() < least_thickness { return none }
  shape = try Shape.nearest(outline)
  if flow.is_crooked(shape) or flow.is_astride(shape) { none } else { Piece { shape, stone } }
}

pub spec fn is_sound(shape: Shape, flow: Flow) -> Bool {
  not flow.is_crooked(shape) and not flow.is_astride(shape)
}

// This is all that the page does to the floor on which it tries out its tiles.
pub spec fn adds_sound_tiles(before: Floor, after: Floor, flow: Flow) -> Bool {
  count = before.tiles.size
  after.tiles.size >= count
    and after.tiles[..count] == before.tiles
    and every added in count..after.tiles.size { is_sound(after.tiles[added].piece.shape, flow) }
}
