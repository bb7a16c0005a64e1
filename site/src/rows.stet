// Recognizes a well-started row, and says what it's ready for.
import ./continuation { continuation }
import ./cutter { is_sound }
import ./dolphin { Dolphin }
import ./eye { place_of_eye }
import ./floor { Floor, Tile }
import ./flow { Flow }
import ./joints { tightly_joined_to }
import ./piece { Piece }
import ./plane { Segment }
import ./shape { are_apart }

pub const shortest_start = 3

// How much nearer to the outline, or farther from it, a tile may be than the one that the row is
// traced from.
pub const most_drift = 6.0

// The cosine of 53 degrees. A tile that's farther round than that is beside another, and not ahead.
const least_headway = 0.6

// What the row of the last hand-laid tile is ready for.
pub type Outlook = unstarted | crooked | astride | short(tiles: Size) | blocked | ready(List<Piece>)

pub fn outlook(laid: Floor, dolphin: Dolphin) -> Outlook {
  // The coach calls the latest tile crooked, or else astride, just when the judge does.
  claim (result is :crooked)
    == (laid.tiles.last_where(tile => tile.laid_by == :hand) is some(latest)
      and dolphin.flow.is_crooked(latest.piece.shape))
  claim (result is :astride)
    == (laid.tiles.last_where(tile => tile.laid_by == :hand) is some(latest)
      and dolphin.flow.is_astride(latest.piece.shape)
      and not dolphin.flow.is_crooked(latest.piece.shape))
  claim if result is :ready(offered) {
    every next in offered {
      laid.has_room_for(next.shape) and is_sound(next.shape, dolphin.flow)
    }
  }

  // No row that the page continues takes any of the eye's place.
  claim if result is :ready(offered) {
    every next in offered { are_apart(next.shape, place_of_eye(dolphin)) }
  }

  flow = dolphin.flow
  last = laid.last_by_hand() else return :unstarted
  if flow.is_crooked(laid.tiles[last].piece.shape) { return :crooked }
  if flow.is_astride(laid.tiles[last].piece.shape) { return :astride }

  indexes = followers(laid, flow, last, -1.0).reversed() + [last] + followers(laid, flow, last, 1.0)
  if indexes.size < shortest_start { return :short(indexes.size) }

  row = indexes.map(index => laid.tiles[index].piece)
  pieces = continuation(laid, flow, place_of_eye(dolphin), row)
  if pieces.is_empty() { :blocked } else { :ready(pieces) }
}

// The hand-laid tiles that carry on from one, with the flow if `way` is 1 or against it if it's -1.
fn followers(laid: Floor, flow: Flow, first: Int, way: F64) -> List<Int> {
  level = flow.at(laid.tiles[first].piece.shape.center()).level
  var found = List<Int>()
  loop {
    current = found.last() else first
    center = laid.tiles[current].piece.shape.center()
    ahead = flow.at(center).direction * way
    next = tightly_joined_to(laid, current).first_where(index => {
      step = Segment { from: center, to: laid.tiles[index].piece.shape.center() }
      step.direction().dot(ahead) > least_headway and belongs_in_row(laid.tiles[index], flow, level)
    }) else break

    if next == first or found.has(next) { break }
    found.push(next)
  }

  found
}

fn belongs_in_row(tile: Tile, flow: Flow, level: F64) -> Bool {
  tile.laid_by == :hand
    and not flow.is_crooked(tile.piece.shape)
    and not flow.is_astride(tile.piece.shape)
    and flow.at(tile.piece.shape.center()).level.is_near(level, most_drift)
}
