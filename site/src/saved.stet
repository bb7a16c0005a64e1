// A mosaic as the browser keeps it between visits.
import json { Json }
import ./dolphin { Posture }
import ./floor { Floor, Maker, Tile }
import ./piece { Piece, Stone }
import ./shape { Corner, Shape }
import ./work { Work }

pub data SavedPiece is Json { stone: Stone, corners: List<Corner> }
pub data SavedTile is Json { piece: SavedPiece, laid_by: Maker }

pub data Saved is Json {
  posture: Posture = :leaping,
  tiles: List<SavedTile> = [],
  tray: List<SavedPiece> = [],
}

pub fn Saved.new(posture: Posture, work: Work) -> Saved {
  tiles = work.floor.tiles.map(it => SavedTile { piece: packed(it.piece), laid_by: it.laid_by })
  Saved { posture, tiles, tray: work.tray.map(packed) }
}

// The tiles are laid again one by one, so a save that's been tampered with can't make them overlap.
pub fn Saved.restored(self) -> Work {
  var laid = Floor()
  for tile in @tiles {
    _ = laid.lay(Tile { piece: unpacked(tile.piece) else continue, laid_by: tile.laid_by })
  }

  Work(floor: laid, tray: @tray.filter_map(unpacked))
}

fn packed(whole: Piece) -> SavedPiece {
  SavedPiece { stone: whole.stone, corners: whole.shape.corners }
}

// Older saves have a few tiles that rounding dented, so a bad outline is mended and not refused.
fn unpacked(kept: SavedPiece) -> Piece? {
  Piece { shape: try Shape.around(kept.corners), stone: kept.stone }
}
