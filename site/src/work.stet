// All the stone that has left the bowl: what's on the floor, and the loose pieces in the tray.
import ./floor { Floor, Tile }
import ./piece { Piece, Pose, Stone, square }
import ./plane { Segment }
import ./shape { Shape }

// The bowl never runs out of squares.
pub type Source = bowl(Stone) | tray(Int)

pub type PressRefusal = off_the_bed | overlaps

pub type Work { pub readonly floor: Floor, pub readonly tray: List<Piece> }

pub fn Work.new(take floor: Floor = Floor(), take tray: List<Piece> = []) -> Work {
  Work { floor, tray }
}

pub fn Work.has(self, source: Source) -> Bool {
  match source {
    :bowl(_) => true
    :tray(index) => 0 <= index < @tray.size
  }
}

pub fn Work.piece(self, source: Source) -> Piece {
  require @has(source)

  match source {
    :bowl(stone) => square(stone)
    :tray(index) => @tray[index]
  }
}

spec fn without(tray: [Piece], source: Source) -> [Piece] {
  match source {
    :tray(index) if 0 <= index < tray.size => tray[..index] + tray[index + 1..]
    else => tray
  }
}

// The two parts go at the end of the tray, the larger first.
pub fn Work.nip(edit self, source: Source, cut: Segment) {
  require @has(source)

  claim @floor == old @floor
  claim if fails { @tray == old @tray }
  claim if succeeds { @tray.size == without(old @tray, source).size + 2 }
  claim if (old self).piece(source).nipped(cut) returns (larger, smaller) {
    succeeds and @tray == without(old @tray, source) + [larger, smaller]
  }

  (larger, smaller) = @piece(source).nipped(cut)
  @use_up(source)
  @tray.push(larger)
  @tray.push(smaller)
}

pub fn Work.press(edit self, source: Source, pose: Pose) {
  require @has(source)

  claim if fails { self == old self }
  claim if succeeds {
    @tray == without(old @tray, source)
      and @floor.tiles.size == old @floor.tiles.size + 1
      and @floor.tiles[..old @floor.tiles.size] == old @floor.tiles
      and @floor.tiles[old @floor.tiles.size].laid_by == :hand
  }

  loose = @piece(source)
  shape = Shape.nearest(loose.outline_at(pose)) else fail PressRefusal.off_the_bed
  if not floor.is_in_frame(shape) { fail PressRefusal.off_the_bed }
  tile = Tile { piece: Piece { shape, stone: loose.stone }, laid_by: :hand }
  if not @floor.lay(tile) { fail PressRefusal.overlaps }
  @use_up(source)
}

pub fn Work.lift(edit self, index: Int) {
  require 0 <= index < @floor.tiles.size

  claim @tray == old @tray + [old @floor.tiles[index].piece]
  claim @floor.tiles == old @floor.tiles[..index] + old @floor.tiles[index + 1..]

  @tray.push(@floor.lift(index).piece)
}

// The page's tiles come ready shaped from a stock of its own, so the tray isn't touched.
pub fn Work.lay_for_page(edit self, pieces: [Piece]) {
  claim @tray == old @tray
  claim every index, tile in old @floor.tiles { @floor.tiles.get(index) == tile }
  claim every added in old @floor.tiles.size..@floor.tiles.size {
    every tile in old @floor.tiles {
      shape.are_apart(tile.piece.shape, @floor.tiles[added].piece.shape)
    }
  }

  @floor.lay_for_page(pieces)
}

fn Work.use_up(edit self, source: Source) {
  if source is :tray(index) { _ = @tray.remove(index) }
}
