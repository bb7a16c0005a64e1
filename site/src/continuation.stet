// Works out the tiles with which the page would continue a row.
import ./course { Station, pitch }
import ./cutter { adds_sound_tiles, is_sound }
import ./floor { Floor }
import ./flow { Extent, Flow, side_of }
import ./piece { Piece, Stone, square_side }
import ./plane { Polygon }
import ./road { open_road }
import ./shape { Shape, are_apart }

// What's the same at both ends of a row: the eye's place that it skips, its tiles' length, and its
// side of the outline.
data Job { flow: Flow, eye: Shape, length: F64, side: F64 }

// The row is in clockwise order, and goes on from both of its ends.
pub fn continuation(laid: Floor, flow: Flow, eye: Shape, row: [Piece]) -> List<Piece> {
  claim every next in result { laid.has_room_for(next.shape) and is_sound(next.shape, flow) }
  claim every next in result { are_apart(next.shape, eye) }

  extent = extent_of(row, flow)
  level = level_of(row, flow, extent.width)
  route = course.stations(flow, level).map(station => Station { ..station, width: extent.width })
  back = route.reversed().map(station => Station { ..station, direction: -station.direction })
  job = Job { flow, eye, length: extent.length, side: side_of(level) }
  var trial = copy laid
  job.extend(edit trial, row, route)
  job.extend(edit trial, row.reversed(), back)
  trial.tiles[laid.tiles.size..].map(tile => tile.piece)
}

// The page's tiles are no shorter or narrower than this.
const least_extent = 8.0

fn extent_of(row: [Piece], flow: Flow) -> Extent {
  Extent { length, width } = Extent.median(row.map(it => flow.extent_of(it.shape)))
  Extent {
    length: length.clamp(least_extent, square_side),
    width: width.clamp(least_extent, square_side),
  }
}

// A row that's this close to the middle of a chalked lane goes on in that lane, unless it's narrow.
const lane_pull = 4.0

fn level_of(row: [Piece], flow: Flow, width: F64) -> F64 {
  mean = row.sum(it => flow.at(it.shape.center()).level) / F64(row.size)
  lane = course.lane_level(course.lane_at(mean))
  if not course.is_narrow(width) and mean.is_near(lane, lane_pull) { lane } else { mean }
}

// Lays tiles along the route, from the row's last piece on.
fn Job.extend(self, edit trial: Floor, row: [Piece], route: [Station]) {
  claim adds_sound_tiles(old trial, trial, @flow)
  claim every added in old trial.tiles.size..trial.tiles.size {
    are_apart(trial.tiles[added].piece.shape, @eye)
  }

  pattern = repeat_of(row.map(it => it.stone))
  var count = row.size
  for stretch in course.stretches(open_road(trial, @eye, route, row, @length)) {
    invariant adds_sound_tiles(old trial, trial, @flow)
    invariant every added in old trial.tiles.size..trial.tiles.size {
      are_apart(trial.tiles[added].piece.shape, @eye)
    }

    for whole in cutter.keystones(stretch, @flow, tile_length: @length) {
      next = @fitted(whole, pattern[count % pattern.size], trial) else continue
      trial.lay_for_page([next])
      count += 1
    }
  }
}

// A place that would cost a tile more than this share of itself is left for the player's nippers.
const most_waste = 0.3

// Cuts a tile clear of its neighbors and the eye's place, and back to the row's side.
fn Job.fitted(self, whole: Polygon, stone: Stone, trial: Floor) -> Piece? {
  clear = cutter.cut_clear(whole, trial.outlines_near(whole.center(), pitch) + [@eye.polygon()])
  if clear.area() < (1.0 - most_waste) * whole.area() { return none }
  made = try cutter.sound_piece(cutter.cut_back(clear, @flow, @side), stone, @flow)
  if are_apart(made.shape, @eye) { made } else { none }
}

// The shortest run of colors that gives these when it's repeated.
fn repeat_of(stones: [Stone]) -> List<Stone> {
  for period in 1..stones.size {
    if stones[period..] == stones[..stones.size - period] { return stones[..period] }
  }

  stones
}
