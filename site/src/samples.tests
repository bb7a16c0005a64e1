// Simple figures and tiles for the other tests, whose answers can be worked out by hand.
import ./dolphin { Dolphin }
import ./finishing { rest_of }
import ./floor { Floor, Maker, Tile }
import ./flow { Flow }
import ./judge { Report }
import ./piece { Piece, Pose, Stone, square }
import ./plane { Point, Polygon, heading, point, rectangle }
import ./rows { Outlook, outlook }
import ./shape { Coordinate, Corner, Shape }

// A disk of radius 100, centered on (500, 350).
pub fn disk() -> Flow {
  corners = List.filled_by(120, i => point(500.0, 350.0) + heading(3.0 * F64(i)) * 100.0)
  Flow { outline: Polygon { corners } }
}

// A figure whose top edge crosses the whole floor at y = 400, so that the flow is level.
pub fn shore() -> Flow {
  Flow {
    outline: rectangle(point(500.0, 2400.0), heading(0.0), 8000.0, 4000.0).rounded().rounded(),
  }
}

pub const leaping = Dolphin(:leaping)

// A figure with this flow, whose eye is off the floor.
pub fn eyeless(flow: Flow) -> Dolphin {
  Dolphin { ..Dolphin(:leaping), flow, eye: point(-500.0, -500.0) }
}

pub fn corners_at(spots: [(Coordinate, Coordinate)]) -> List<Corner> {
  spots.map(((x, y)) => Corner { x, y })
}

pub fn shape_of(outline: Polygon) -> Shape { Shape.nearest(outline) else panic("not a shape") }

pub fn piece_of(outline: Polygon, stone: Stone = :basalt) -> Piece {
  Piece { shape: shape_of(outline), stone }
}

// The corners are in hundredths of a millimeter.
pub fn piece_around(corners: [Corner], stone: Stone = :basalt) -> Piece {
  Piece { shape: Shape.around(corners) else panic("not a shape"), stone }
}

// A rectangle with this center and this clockwise turn. Upright, its length runs left to right.
pub fn tile_at(
  x: F64,
  y: F64,
  degrees: F64 = 0.0,
  length: F64 = 20.0,
  width: F64 = 20.0,
  stone: Stone = :basalt,
) -> Piece {
  piece_of(rectangle(point(x, y), heading(degrees), length, width), stone: stone)
}

// Each place is a center and a turn, as the tickets give them.
pub fn tiles_at(
  places: [(F64, F64, F64)],
  length: F64 = 20.0,
  width: F64 = 20.0,
  stone: Stone = :basalt,
) -> List<Piece> {
  places.map(((x, y, degrees)) => {
    tile_at(x, y, degrees: degrees, length: length, width: width, stone: stone)
  })
}

// The half of a square that's in hand after Diagonal.
pub fn triangle() -> Piece { square(:basalt).nipped(square(:basalt).line_of(:diagonal)).0 }

pub fn placed_at(part: Piece, place: (F64, F64, F64)) -> Piece {
  part.placed(Pose { at: point(place.0, place.1), degrees: place.2 }) else panic("not a shape")
}

pub fn area(part: Piece) -> F64 { part.shape.polygon().area() }

// The lesser of how far a tile's rim reaches inside the outline and outside it, found the slow way.
pub fn reach_across(flow: Flow, tile: Shape) -> F64 {
  spots = tile.polygon().edges().flat_map(edge => List.filled_by(100, i => edge.at(F64(i) / 100.0)))
  levels = spots.map(spot => flow.at(spot).level).sorted_by(level => level)
  min(-levels[0], levels[levels.size - 1])
}

// Three places for half tiles, which edge the leaping dolphin's back.
pub const edging = [(724.0, 140.0, 11.0), (746.0, 144.0, 14.0), (767.0, 150.0, 17.0)]

pub fn is_on_back(spot: Point) -> Bool { 640.0 <= spot.x <= 860.0 and spot.y < 230.0 }

pub fn floor_of(pieces: [Piece], laid_by: Maker = :hand) -> Floor {
  var laid = Floor()
  for piece in pieces {
    if not laid.lay(Tile { piece, laid_by }) { panic("a sample tile has no room") }
  }

  laid
}

// Basalt tiles 2.5 mm apart, which start above the nape at this distance from the outline.
pub fn row_from_nape(
  dolphin: Dolphin,
  level: F64,
  length: F64,
  width: F64,
  count: Size = 3,
) -> List<Piece> {
  var row = List<Piece>(), spot = dolphin.nape
  for _ in 0..count {
    reading = dolphin.flow.at(spot)
    spot += reading.outward() * (level - reading.level)
    outline = rectangle(spot, reading.direction, length, width)
    row.push(piece_of(outline))
    spot += reading.direction * (length + 2.5)
  }

  row
}

pub fn outlook_on(laid: Floor, flow: Flow) -> Outlook { outlook(laid, eyeless(flow)) }

pub fn pieces_for(laid: Floor, flow: Flow) -> List<Piece> {
  :ready(pieces) = outlook_on(laid, flow) else return []
  pieces
}

pub fn gap_widths(report: Report) -> List<F64> {
  report.gaps.wide.map(gap => gap.length().round_to(2))
}

pub fn finished(take laid: Floor, dolphin: Dolphin) -> Floor {
  laid.lay_for_page(rest_of(laid, dolphin, []))
  laid
}

pub fn continued(take laid: Floor, dolphin: Dolphin) -> Floor {
  :ready(pieces) = outlook(laid, dolphin) else panic("the row can't be continued")
  laid.lay_for_page(pieces)
  laid
}
