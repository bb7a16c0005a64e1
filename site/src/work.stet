// All the stone that has left the bowl: what's on the floor, and the loose pieces in the tray.
import ./floor { Floor, Tile, adds_page_tiles }
import ./flow { Flow }
import ./piece { Piece, Pose, Stone, square }
import ./plane { Segment }
import ./shape
import ./trim { is_well_trimmed, trimmed }

// The bowl never runs out of squares.
pub type Source = bowl(Stone) | tray(Int)

pub type PressRefusal = off_the_bed | overlaps

pub type Work { pub readonly floor: Floor, pub readonly tray: List<Piece> }

pub fn Work.new(take floor: Floor = Floor(), take tray: List<Piece> = []) -> Work {
  Work { floor, tray }
}

pub fn Work.has(self, source: Source) -> Bool {
  match source {
    :bowl(_) => true
    :tray(index) => 0 <= index < @tray.size
  }
}

pub fn Work.piece(self, source: Source) -> Piece {
  require @has(source)

  claim if source is :bowl(stone) { result == square(stone) }
  claim if source is :tray(index) { result == @tray[index] }

  match source {
    :bowl(stone) => square(stone)
    :tray(index) => @tray[index]
  }
}

spec fn Work.holds(self, source: Source, loose: Piece) -> Bool {
  source is :tray(index) and @tray.get(index) == loose
}

spec fn without(tray: [Piece], source: Source) -> [Piece] {
  match source {
    :tray(index) if 0 <= index < tray.size => tray[..index] + tray[index + 1..]
    else => tray
  }
}

// Where the two parts of a nip now are.
pub data Parts { larger: Source, smaller: Source }

// The two parts go at the end of the tray, the larger first.
pub fn Work.nip(edit self, source: Source, cut: Segment) -> ignorable Parts {
  require @has(source)

  claim @floor == old @floor
  claim if fails { @tray == old @tray }
  claim if succeeds { (old self).piece(source).nipped(cut) returns _ }
  claim if succeeds { @tray.size == without(old @tray, source).size + 2 }
  claim if (old self).piece(source).nipped(cut) returns (larger, smaller) {
    succeeds and @tray == without(old @tray, source) + [larger, smaller]
  }

  claim if succeeds and (old self).piece(source).nipped(cut) returns (larger, smaller) {
    @holds(result.larger, larger) and @holds(result.smaller, smaller)
  }

  (larger, smaller) = @piece(source).nipped(cut)
  @use_up(source)
  Parts { larger: @put_in_tray(larger), smaller: @put_in_tray(smaller) }
}

// The offcuts go at the end of the tray, and then the trimmed piece. This returns where that is.
pub fn Work.trim(edit self, source: Source, pose: Pose, flow: Flow) -> ignorable Source {
  require @has(source)

  claim @floor == old @floor
  claim if fails { @tray == old @tray }
  claim if succeeds { trimmed((old self).piece(source), pose, flow) returns _ }
  claim if trimmed((old self).piece(source), pose, flow) returns parts {
    succeeds and @tray == without(old @tray, source) + parts.offcuts + [parts.kept]
  }

  claim if succeeds {
    @tray.last() is some(kept) and is_well_trimmed((old self).piece(source), pose, kept, flow)
  }

  claim if succeeds { @tray.last() is some(kept) and @holds(result, kept) }

  parts = trimmed(@piece(source), pose, flow)
  @use_up(source)
  @tray.extend(parts.offcuts)
  @put_in_tray(parts.kept)
}

pub fn Work.press(edit self, source: Source, pose: Pose) {
  require @has(source)

  spec held = (old self).piece(source).placed(pose)
  claim succeeds == (held is some(lying) and (old @floor).has_room_for(lying.shape))
  claim if fails { self == old self }
  claim if succeeds and held is some(lying) {
    @floor.tiles == old @floor.tiles + [Tile { piece: lying, laid_by: :hand }]
      and @tray == without(old @tray, source)
  }

  placed = @piece(source).placed(pose) else fail PressRefusal.off_the_bed
  if not floor.is_in_frame(placed.shape) { fail PressRefusal.off_the_bed }
  if not @floor.lay(Tile { piece: placed, laid_by: :hand }) { fail PressRefusal.overlaps }
  @use_up(source)
}

// This returns where the piece now is.
pub fn Work.lift(edit self, index: Int) -> ignorable Source {
  require 0 <= index < @floor.tiles.size

  claim @tray == old @tray + [old @floor.tiles[index].piece]
  claim @floor.tiles == old @floor.tiles[..index] + old @floor.tiles[index + 1..]
  claim @holds(result, old @floor.tiles[index].piece)

  lifted = @floor.lift(index)
  @put_in_tray(lifted.piece)
}

// The page's tiles come ready shaped from a stock of its own, so the tray isn't touched.
pub fn Work.lay_for_page(edit self, pieces: [Piece]) {
  claim @tray == old @tray
  claim adds_page_tiles(old @floor, @floor)
  claim every index, tile in old @floor.tiles { @floor.tiles.get(index) == tile }
  claim every added in old @floor.tiles.size..@floor.tiles.size {
    every tile in old @floor.tiles {
      shape.are_apart(tile.piece.shape, @floor.tiles[added].piece.shape)
    }
  }

  // Laying nothing would keep those rules too, so a piece is left out only if it has no room.
  claim every offered in pieces {
    @floor.tiles.has(Tile { piece: offered, laid_by: :page })
      or not @floor.has_room_for(offered.shape)
  }

  @floor.lay_for_page(pieces)
}

fn Work.put_in_tray(edit self, take loose: Piece) -> Source {
  @tray.push(loose)
  :tray(@tray.size - 1)
}

fn Work.use_up(edit self, source: Source) {
  if source is :tray(index) { _ = @tray.remove(index) }
}
