// Finds the narrow rows on a floor, and the room that they leave in their lanes. A save doesn't say
// which tiles were laid as a row, so this goes by how they lie.
import ./course { Station, is_narrow, joint, pitch }
import ./floor { Floor }
import ./flow { Extent, Flow }
import ./joints { widest_joint }
import ./plane { Point, Polygon, distance }
import ./rows { most_drift, shortest_start }

// From the tile at one end of the shortest row, this takes in the tile at the other.
const row_reach = 2.5 * pitch

// 8 mm of bare lane has room for a tile of 4 or 5 and its joints. This allows for a row's wobble.
const thinnest_even_row = 3.5

pub data Seat { center: Point, level: F64, extent: Extent }

// A band of levels.
data Band { low: F64, high: F64 }

fn Band.middle(self) -> F64 { (@low + @high) / 2.0 }
fn Band.tile_width(self) -> F64 { @high - @low - joint }

// Like a lane, this takes in half a joint on each side.
fn Seat.band(self) -> Band {
  half = (@extent.width + joint) / 2.0
  Band { low: @level - half, high: @level + half }
}

// Where the narrow tiles of every narrow row lie, whoever laid them.
pub fn seats(laid: Floor, flow: Flow) -> List<Seat> {
  straight = laid.tiles.map(tile => tile.piece.shape).filter(shape => not flow.is_crooked(shape))
  all = straight.map(shape => {
    center = shape.center()
    Seat { center, level: flow.at(center).level, extent: flow.extent_of(shape) }
  })

  all.filter(seat => is_narrow(seat.extent.width) and is_in_narrow_row(seat, all))
}

fn is_in_narrow_row(seat: Seat, all: [Seat]) -> Bool {
  row = all.filter(it => is_in_line(it, seat) and distance(it.center, seat.center) < row_reach)
  row.size >= shortest_start and is_narrow(Extent.median(row.map(it => it.extent)).width)
}

fn is_in_line(one: Seat, other: Seat) -> Bool { one.level.is_near(other.level, most_drift) }

// Whether a narrow row in the first lane inside comes between a tile and the outline.
pub fn is_behind_edging(tile: Polygon, narrow: [Seat], flow: Flow) -> Bool {
  center = tile.center()
  narrow.any(seat => {
    course.lane_at(seat.level) == -1
      and distance(seat.center, center) < pitch
      and tile.corners.all(corner => flow.at(corner).level < seat.level)
  })
}

// The first route goes down the middle of the lane, but swerves and narrows to pass a narrow row.
// The second is for the row's other side, wherever there's room on both.
pub fn routes_along(lane: Int, narrow: [Seat], flow: Flow) -> List<List<Station>> {
  middle = course.lane_level(lane)
  whole = Band { low: middle - pitch / 2.0, high: middle + pitch / 2.0 }
  in_lane = narrow.filter(seat => seat.band().low < whole.high and whole.low < seat.band().high)
  var routes = List.filled(2, List<Station>()), latest = middle
  for station in course.stations(flow, middle) {
    taken = beside(station, in_lane).map(seat => seat.band())
    bare = bare_parts(whole, taken).sorted_by(band => (band.middle() - latest).abs())
    if taken.is_empty() or bare.is_empty() {
      routes[0].push(station)
      continue
    }

    latest = bare[0].middle()
    for i, band in bare[..min(bare.size, routes.size)] {
      at = station.at - station.direction.perpendicular() * (band.middle() - middle)
      if course.is_on_course(flow, at, band.middle()) {
        routes[i].push(Station { ..station, at, width: band.tile_width() })
      }
    }
  }

  routes
}

// The tile that a station is abreast of in each row, or the two whose joint it's abreast of.
fn beside(station: Station, narrow: [Seat]) -> List<Seat> {
  near = narrow.filter(seat => {
    distance(seat.center, station.at) < 1.5 * pitch and seat.gap_to(station) <= widest_joint
  })

  near.filter(seat => seat.gap_to(station) <= 0.0 or near.count(it => is_in_line(it, seat)) >= 2)
}

// How far a station is beyond either end of the tile.
fn Seat.gap_to(self, station: Station) -> F64 {
  (station.at - @center).dot(station.direction).abs() - @extent.length / 2.0
}

fn bare_parts(lane: Band, taken: [Band]) -> List<Band> {
  var parts = List<Band>(), low = lane.low
  for band in taken.sorted_by(band => band.low) {
    parts.push(Band { low, high: band.low })
    low = max(low, band.high)
  }

  parts.push(Band { low, high: lane.high })
  parts.filter(part => part.tile_width() >= thinnest_even_row)
}
