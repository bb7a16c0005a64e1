// The bed of mortar, and the tiles that have been pressed into it.
import json { Json }
import ./piece { Piece }
import ./plane { Point, Polygon, distance, point }
import ./shape { Shape, are_apart, units_per_mm }

pub const width = 1056
pub const height = 704
pub const size = point(F64(width), F64(height))

// The direction out through each side of the frame, and how far the bed reaches that way.
pub const walls = [
  (point(-1.0, 0.0), 0.0),
  (point(0.0, -1.0), 0.0),
  (point(1.0, 0.0), size.x),
  (point(0.0, 1.0), size.y),
]

// The bed is sampled at the middle of each cell. No spot in a tight joint is farther than
// `joint_reach` from a tile.
const cell_side = 11
const joint_reach = 2.5

pub type Maker = hand | page
pub Maker is Json

pub data Tile { piece: Piece, laid_by: Maker }

// The tiles are in the order in which they were laid.
pub type Floor { pub readonly tiles: List<Tile> }
  claim every tile in @tiles { is_in_frame(tile.piece.shape) }
  claim every later in 0..@tiles.size {
    every earlier in 0..later {
      are_apart(@tiles[earlier].piece.shape, @tiles[later].piece.shape)
    }
  }

pub fn Floor.new() -> Floor { Floor { tiles: [] } }

// Lays the tiles in order, and leaves out any that has no room.
pub fn Floor.relaid(tiles: [Tile]) -> Floor {
  claim every whole: Floor {
    if whole.tiles == tiles { result.tiles == tiles }
  }

  var laid = Floor()
  for at, tile in tiles {
    invariant every whole: Floor {
      if whole.tiles == tiles { laid.tiles == tiles[..at] }
    }

    _ = laid.lay(tile)
  }

  laid
}

pub fn is_in_frame(shape: Shape) -> Bool {
  claim result
    == every corner in shape.corners { 0 <= corner.x <= 105_600 and 0 <= corner.y <= 70_400 }

  bounds = shape.bounds
  bounds.left >= 0
    and bounds.top >= 0
    and bounds.right <= width * units_per_mm
    and bounds.bottom <= height * units_per_mm
}

pub fn is_on_bed(spot: Point, margin: F64 = 0.0) -> Bool {
  -margin <= spot.x <= size.x + margin and -margin <= spot.y <= size.y + margin
}

pub fn Floor.has_room_for(self, shape: Shape) -> Bool {
  is_in_frame(shape) and @tiles.all(tile => are_apart(tile.piece.shape, shape))
}

// Returns false if there's no room for the tile.
pub fn Floor.lay(edit self, tile: Tile) -> Bool {
  claim result == (old self).has_room_for(tile.piece.shape)
  claim @tiles == if result { old @tiles + [tile] } else { old @tiles }

  if not @has_room_for(tile.piece.shape) { return false }
  @tiles.push(tile)
  true
}

pub fn Floor.lift(edit self, index: Int) -> Tile {
  require 0 <= index < @tiles.size

  claim result == old @tiles[index]
  claim @tiles == old @tiles[..index] + old @tiles[index + 1..]

  @tiles.remove(index)
}

// This is the only way in which the page lays tiles. Whatever it proposes, those that are there
// stay as they are, and a piece that has no room is left out.
pub fn Floor.lay_for_page(edit self, pieces: [Piece]) {
  claim @tiles.size >= old @tiles.size and @tiles[..old @tiles.size] == old @tiles
  claim every tile in @tiles[old @tiles.size..] { tile.laid_by == :page and pieces.has(tile.piece) }
  claim every piece in pieces {
    @tiles.has(Tile { piece, laid_by: :page }) or not @has_room_for(piece.shape)
  }

  for piece in pieces { _ = @lay(Tile { piece, laid_by: :page }) }
}

pub spec fn adds_page_tiles(before: Floor, after: Floor) -> Bool {
  count = before.tiles.size
  after.tiles.size >= count
    and after.tiles[..count] == before.tiles
    and every tile in after.tiles[count..] { tile.laid_by == :page }
}

// Whether all but a fiftieth of the bed is under a tile or in a joint. The area of the stone
// wouldn't tell, since fine tiles have more joints.
pub fn Floor.is_covered(self) -> Bool {
  (columns, rows, cell_units) = (width / cell_side, height / cell_side, cell_side * units_per_mm)
  var is_bare = List.filled(columns * rows, true)
  for tile in @tiles {
    (outline, bounds) = (tile.piece.shape.polygon(), tile.piece.shape.bounds)
    for row in bounds.top / cell_units..min(bounds.bottom / cell_units + 1, rows) {
      for column in bounds.left / cell_units..min(bounds.right / cell_units + 1, columns) {
        spot = (point(F64(column), F64(row)) + 0.5) * F64(cell_side)
        if outline.contains(spot) or distance(outline.nearest(spot).0, spot) <= joint_reach {
          is_bare[row * columns + column] = false
        }
      }
    }
  }

  50 * is_bare.count(it => it) <= is_bare.size
}

// The place among the tiles of the one that the player laid last.
pub fn Floor.last_by_hand(self) -> Int? { @tiles.find_last_where(tile => tile.laid_by == :hand) }

pub fn Floor.index_at(self, spot: Point) -> Int? {
  @tiles.find_where(tile => tile.piece.shape.contains(spot))
}

// Every tile that comes within `reach` of the spot, and perhaps a few more.
pub fn Floor.outlines_near(self, spot: Point, reach: F64) -> List<Polygon> {
  var outlines = List<Polygon>()
  for tile in @tiles {
    if tile.piece.shape.may_be_near(spot, reach) { outlines.push(tile.piece.shape.polygon()) }
  }

  outlines
}
