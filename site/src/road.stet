// Finds the part of a course that's open to a row, beyond its last piece.
import ./course { Station, pitch }
import ./floor { Floor }
import ./piece { Piece, square_side }
import ./plane { Polygon, distance }
import ./shape { Shape }

// The road starts no more than this share of a tile's length before the row's end. That's little
// enough for the first tile to be cut clear of the row, and still be worth laying.
const most_overlap = 0.2

// The stations after a row, up to the next tile that's in the way or a break in the course.
pub fn open_road(
  laid: Floor,
  eye: Shape,
  route: [Station],
  row: [Piece],
  tile_length: F64,
) -> List<Station> {
  (ahead, end) = (course_ahead(route, row), end_of(row))

  // The course may pass beside a thin piece or cut across it. So until the course is past the row's
  // end, a tile on it only puts off the road's start.
  past = ahead.find_where(station => overlap(end, station) < 0.0) else ahead.size
  last_closed = ahead[..past].find_last_where(station => {
    overlap(end, station) > most_overlap * tile_length or is_taken(station, laid, eye)
  }) else -1

  beyond = ahead[past..]
  open_beyond = beyond.find_where(station => is_taken(station, laid, eye)) else beyond.size
  ahead[last_closed + 1..past + open_beyond]
}

// The route from the row's last piece on, as far as the first break in it.
fn course_ahead(route: [Station], row: [Piece]) -> List<Station> {
  start = station_by_last_piece(route, row) else return []
  var ahead = List<Station>(), last = row[row.size - 1].shape.center()
  for step in 0..route.size {
    station = route[(start + step) % route.size]
    if distance(last, station.at) > pitch { break }
    ahead.push(station)
    last = station.at
  }

  ahead
}

// Along the dolphin's spine the course comes back close by, so the station has to go the row's way.
fn station_by_last_piece(route: [Station], row: [Piece]) -> Int? {
  center = row[row.size - 1].shape.center()
  onward = center - row[row.size - 2].shape.center()
  starts = List.filled_by(route.size, i => i).filter(i => route[i].direction.dot(onward) > 0.0)
  starts.min_by(i => distance(route[i].at, center))
}

// The corners of the last few pieces, since a long one can reach on past a small one that follows.
fn end_of(row: [Piece]) -> Polygon {
  center = row[row.size - 1].shape.center()
  last_pieces = row.filter(it => distance(it.shape.center(), center) < square_side)
  Polygon { corners: last_pieces.flat_map(it => it.shape.polygon().corners) }
}

// How far the row's end reaches beyond a station.
fn overlap(end: Polygon, station: Station) -> F64 {
  end.reach(station.direction) - station.at.dot(station.direction)
}

// A tile in the eye's place isn't in the way, since the row skips that place.
fn is_taken(station: Station, laid: Floor, eye: Shape) -> Bool {
  laid.index_at(station.at) is not none and not eye.contains(station.at)
}
