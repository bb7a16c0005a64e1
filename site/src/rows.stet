// Recognizes a well-started row, and works out how it would go on.
import ./course { Station, pitch }
import ./cutter { adds_sound_tiles, is_sound }
import ./dolphin { Dolphin }
import ./eye { place_of_eye }
import ./floor { Floor, Tile }
import ./flow { Extent, Flow, side_of }
import ./joints { tightly_joined_to }
import ./piece { Piece, Stone, square_side }
import ./plane { Polygon, Segment, distance }
import ./shape { Shape, are_apart }

pub const shortest_start = 3

// How much nearer to the outline, or farther from it, a tile may be than the one that the row is
// traced from.
pub const most_drift = 6.0

// The cosine of 53 degrees. A tile that's farther round than that is beside another, and not ahead.
const least_headway = 0.6

// The page's tiles are no shorter or narrower than this.
const least_extent = 8.0

// A row that's this close to the middle of a chalked lane goes on in that lane, unless it's narrow.
const lane_pull = 4.0

// A place that would cost a tile more than this share of itself is left for the player's nippers.
const most_waste = 0.3

// So the first tile's place starts no more than this share of its length before the row's end.
const most_overlap = 0.2

// What the row of the last hand-laid tile is ready for.
pub type Outlook = unstarted | crooked | astride | short(tiles: Size) | blocked | ready(List<Piece>)

pub fn outlook(laid: Floor, dolphin: Dolphin) -> Outlook {
  // The coach calls the latest tile crooked, or else astride, just when the judge does.
  claim (result is :crooked)
    == (laid.tiles.last_where(tile => tile.laid_by == :hand) is some(latest)
      and dolphin.flow.is_crooked(latest.piece.shape))
  claim (result is :astride)
    == (laid.tiles.last_where(tile => tile.laid_by == :hand) is some(latest)
      and dolphin.flow.is_astride(latest.piece.shape)
      and not dolphin.flow.is_crooked(latest.piece.shape))
  claim if result is :ready(offered) {
    every next in offered {
      laid.has_room_for(next.shape) and is_sound(next.shape, dolphin.flow)
    }
  }

  // No row that the page continues takes any of the eye's place.
  claim if result is :ready(offered) {
    every next in offered { are_apart(next.shape, place_of_eye(dolphin)) }
  }

  flow = dolphin.flow
  last = laid.tiles.find_last_where(tile => tile.laid_by == :hand) else return :unstarted
  if flow.is_crooked(laid.tiles[last].piece.shape) { return :crooked }
  if flow.is_astride(laid.tiles[last].piece.shape) { return :astride }

  indexes = followers(laid, flow, last, -1.0).reversed() + [last] + followers(laid, flow, last, 1.0)
  if indexes.size < shortest_start { return :short(indexes.size) }

  row = indexes.map(index => laid.tiles[index].piece)
  pieces = continuation(laid, flow, place_of_eye(dolphin), row)
  if pieces.is_empty() { :blocked } else { :ready(pieces) }
}

// The hand-laid tiles that carry on from one, with the flow if `way` is 1 or against it if it's -1.
fn followers(laid: Floor, flow: Flow, first: Int, way: F64) -> List<Int> {
  level = flow.at(laid.tiles[first].piece.shape.center()).level
  var found = List<Int>()
  loop {
    current = found.last() else first
    center = laid.tiles[current].piece.shape.center()
    ahead = flow.at(center).direction * way
    next = tightly_joined_to(laid, current).first_where(index => {
      step = Segment { from: center, to: laid.tiles[index].piece.shape.center() }
      step.direction().dot(ahead) > least_headway and belongs_in_row(laid.tiles[index], flow, level)
    }) else break

    if next == first or found.has(next) { break }
    found.push(next)
  }

  found
}

fn belongs_in_row(tile: Tile, flow: Flow, level: F64) -> Bool {
  tile.laid_by == :hand
    and not flow.is_crooked(tile.piece.shape)
    and not flow.is_astride(tile.piece.shape)
    and flow.at(tile.piece.shape.center()).level.is_near(level, most_drift)
}

// The row is in clockwise order, and goes on from both of its ends.
fn continuation(laid: Floor, flow: Flow, eye: Shape, row: [Piece]) -> List<Piece> {
  claim every next in result { laid.has_room_for(next.shape) and is_sound(next.shape, flow) }
  claim every next in result { are_apart(next.shape, eye) }

  extent = extent_of(row, flow)
  level = level_of(row, flow, extent.width)
  route = course.stations(flow, level).map(station => Station { ..station, width: extent.width })
  back = route.reversed().map(station => Station { ..station, direction: -station.direction })
  var trial = copy laid
  extend(edit trial, flow, eye, row, route, extent.length, side_of(level))
  extend(edit trial, flow, eye, row.reversed(), back, extent.length, side_of(level))
  trial.tiles[laid.tiles.size..].map(tile => tile.piece)
}

fn extent_of(row: [Piece], flow: Flow) -> Extent {
  Extent { length, width } = Extent.median(row.map(it => flow.extent_of(it.shape)))
  Extent {
    length: length.clamp(least_extent, square_side),
    width: width.clamp(least_extent, square_side),
  }
}

fn level_of(row: [Piece], flow: Flow, width: F64) -> F64 {
  mean = row.sum(it => flow.at(it.shape.center()).level) / F64(row.size)
  lane = course.lane_level(course.lane_at(mean))
  if not course.is_narrow(width) and mean.is_near(lane, lane_pull) { lane } else { mean }
}

fn extend(
  edit trial: Floor,
  flow: Flow,
  eye: Shape,
  row: [Piece],
  route: [Station],
  length: F64,
  side: F64,
) {
  claim adds_sound_tiles(old trial, trial, flow)
  claim every added in old trial.tiles.size..trial.tiles.size {
    are_apart(trial.tiles[added].piece.shape, eye)
  }

  pattern = repeat_of(row.map(it => it.stone))
  var count = row.size
  for stretch in course.stretches(open_road(trial, eye, route, row, length)) {
    invariant adds_sound_tiles(old trial, trial, flow)
    invariant every added in old trial.tiles.size..trial.tiles.size {
      are_apart(trial.tiles[added].piece.shape, eye)
    }

    for whole in cutter.keystones(stretch, flow, tile_length: length) {
      outline =
        cutter.cut_clear(whole, trial.outlines_near(whole.center(), pitch) + [eye.polygon()])
      if outline.area() < (1.0 - most_waste) * whole.area() { continue }
      one_sided = cutter.cut_back(outline, flow, side)
      next = cutter.sound_piece(one_sided, pattern[count % pattern.size], flow) else continue
      if not are_apart(next.shape, eye) { continue }
      trial.lay_for_page([next])
      count += 1
    }
  }
}

// The stations after a row, up to the next tile that's in the way or a break in the course. The
// course may pass beside a thin piece or cut across it, so nothing is in the way until it's past
// the row's end. Nor is a tile in the eye's place, which the row skips.
fn open_road(
  laid: Floor,
  eye: Shape,
  route: [Station],
  row: [Piece],
  length: F64,
) -> List<Station> {
  center = row[row.size - 1].shape.center()

  // Along the dolphin's spine, the course comes back the other way close by.
  onward = center - row[row.size - 2].shape.center()
  starts = List.filled_by(route.size, i => i).filter(i => route[i].direction.dot(onward) > 0.0)
  start = starts.min_by(i => distance(route[i].at, center)) else return []

  // A long piece can reach on past a small one that follows it.
  last_pieces = row.filter(it => distance(it.shape.center(), center) < square_side)
  end = Polygon { corners: last_pieces.flat_map(it => it.shape.polygon().corners) }

  var road = List<Station>(), last = center, is_past = false
  for step in 0..route.size {
    station = route[(start + step) % route.size]
    if distance(last, station.at) > pitch { break }
    last = station.at
    overlap = end.reach(station.direction) - station.at.dot(station.direction)
    is_past = is_past or overlap < 0.0
    is_taken = laid.index_at(station.at) is not none and not eye.polygon().contains(station.at)
    if is_past and is_taken { break }
    if not is_past and (is_taken or overlap > most_overlap * length) {
      road.clear()
    } else {
      road.push(station)
    }
  }

  road
}

// The shortest run of colors that gives these when it's repeated.
fn repeat_of(stones: [Stone]) -> List<Stone> {
  for period in 1..stones.size {
    if stones[period..] == stones[..stones.size - period] { return stones[..period] }
  }

  stones
}
