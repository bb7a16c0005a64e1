// A mosaic as the browser keeps it between visits.
import json { Json }
import ./dolphin { Posture }
import ./floor { Floor, Maker, Tile }
import ./piece { Piece, Stone }
import ./shape { Corner, Shape }
import ./work { Work }

pub data SavedPiece is Json { stone: Stone, corners: List<Corner> }
pub data SavedTile is Json { piece: SavedPiece, laid_by: Maker }

pub data Saved is Json {
  posture: Posture = :leaping,
  tiles: List<SavedTile> = [],
  tray: List<SavedPiece> = [],
}

pub fn Saved.new(posture: Posture, work: Work) -> Saved {
  Saved { posture, tiles: work.floor.tiles.map(packed_tile), tray: work.tray.map(packed) }
}

// The tiles are laid again one by one, so a save that's been tampered with can't make them overlap.
pub fn Saved.restored(self) -> Work {
  Work(floor: Floor.relaid(@tiles.filter_map(unpacked_tile)), tray: @tray.filter_map(unpacked))
}

// However full the floor and the tray are, all their stone comes back as it was, and in order.
pub proof fn a_save_loses_nothing(posture: Posture, work: Work) {
  claim Saved(posture, work).restored() == work
  claim Saved(posture, work).posture == posture

  prove work.tray.map(packed).filter_map(unpacked) == work.tray
  prove work.floor.tiles.map(packed_tile).filter_map(unpacked_tile) == work.floor.tiles
}

fn packed(whole: Piece) -> SavedPiece {
  SavedPiece { stone: whole.stone, corners: whole.shape.corners }
}

// Older saves have a few tiles that rounding dented, so a bad outline is mended and not refused.
fn unpacked(kept: SavedPiece) -> Piece? {
  Piece { shape: try Shape.around(kept.corners), stone: kept.stone }
}

fn packed_tile(tile: Tile) -> SavedTile {
  SavedTile { piece: packed(tile.piece), laid_by: tile.laid_by }
}

fn unpacked_tile(kept: SavedTile) -> Tile? {
  Tile { piece: try unpacked(kept.piece), laid_by: kept.laid_by }
}
