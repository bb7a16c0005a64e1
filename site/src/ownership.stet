// Says whose joint is whose. A tile's turn is its place among the floor's tiles, and:
// - A joint belongs to whoever laid the later of its two tiles, or the tile that meets the frame.
// - A joint of the player's is judged without the tiles that the page laid after its turn.
import ./floor { Floor, Maker, Tile }
import ./joints {
  Joint, Neighbor, Side, joint_along, jointed_edges, lies_between, neighbors_of, reach_of,
}
import ./plane { Segment }

fn turn_of(index: Int, across: Side) -> Int {
  if across is :tile(other) { max(index, other) } else { index }
}

// The player's later tiles do count, so that they can mend a gap.
fn counts_as_of(tiles: [Tile], index: Int, turn: Int) -> Bool {
  index <= turn or tiles[index].laid_by == :hand
}

// What the page has laid since the player's last tile bears on none of their joints.
pub fn as_player_left(laid: Floor) -> [Tile] { laid.tiles[..(laid.last_by_hand() else -1) + 1] }

// The tight joints and the wide gaps are the player's.
pub data Gaps {
  tight: Size,
  wide: List<Segment>,
  left_by_page: List<Segment>,  // These are wide too. They're marked, but cost nothing.
}

pub fn survey(laid: Floor) -> Gaps {
  own = own_joints(as_player_left(laid))
  others = tiles_around(laid.tiles, :page).flat_map(index => gaps_left_by_page(laid.tiles, index))
  Gaps {
    tight: own.tight,
    wide: own.wide.map(gap => gap.joint.span),
    // A gap that's already the player's isn't marked as the page's too.
    left_by_page: new_gaps(others, own.wide, laid.tiles).map(gap => gap.joint.span),
  }
}

// A joint as it's seen from one side, and the turn as of which it's judged.
pub data Sighting { joint: Joint, turn: Int }

// How many of the player's joints are tight, and a sighting of each of their wide gaps.
pub data OwnJoints { tight: Size, wide: List<Sighting> }

pub fn own_joints(tiles: [Tile]) -> OwnJoints {
  var tight = Set<(Int, Side)>(), wide = List<Sighting>()
  for index in tiles_around(tiles, :hand) {
    spells = spells_around(tiles, index, neighbors_of(tiles, index))
    for seen in jointed_edges(tiles[index]).flat_map(edge => by_hand_along(edge, index, spells)) {
      if seen.joint.is_wide() {
        wide.push(seen)
      } else {
        tight.add(pair_of(index, seen.joint.across))
      }
    }
  }

  OwnJoints { tight: tight.size, wide: new_gaps(wide, [], tiles) }
}

// This is the same from both sides of a joint.
fn pair_of(index: Int, across: Side) -> (Int, Side) {
  if across is :tile(other) and other > index { (other, :tile(index)) } else { (index, across) }
}

// The tiles that this maker laid, and their neighbors.
fn tiles_around(tiles: [Tile], maker: Maker) -> List<Int> {
  reaches =
    tiles.filter_map(tile => if tile.laid_by == maker { some(reach_of(tile)) } else { none })
  List.filled_by(tiles.size, index => index).filter(index => {
    tile = tiles[index]
    tile.laid_by == maker or reaches.any(reach => not reach.misses(tile.piece.shape.bounds))
  })
}

// A run of the player's turns around a tile, with none of the page's there between them. The same
// neighbors count on all of those turns, so an edge is measured once for the whole spell.
data Spell { turns: List<Int>, neighbors: List<Neighbor> }

// A tile's joints are made on its own turn, or on that of a later neighbor.
fn spells_around(tiles: [Tile], index: Int, neighbors: [Neighbor]) -> List<Spell> {
  turns = [index] + neighbors.map(it => it.index).filter(other => other > index)
  turns.split_where(turn => tiles[turn].laid_by == :page).filter_map(run => {
    first = try run.first()
    some(Spell {
      turns: run,
      neighbors: neighbors.filter(it => counts_as_of(tiles, it.index, first)),
    })
  })
}

// The player's joints on an edge of a tile, whoever laid it. There can be several, if the player
// came back to it after the page had laid more.
fn by_hand_along(edge: Segment, index: Int, spells: [Spell]) -> List<Sighting> {
  spells.filter_map(spell => {
    joint = try joint_along(edge, spell.neighbors)
    turn = turn_of(index, joint.across)
    if spell.turns.has(turn) { some(Sighting { joint, turn }) } else { none }
  })
}

// A tile's wide joints as the floor lies now, on those edges where the player has left none.
fn gaps_left_by_page(tiles: [Tile], index: Int) -> List<Sighting> {
  neighbors = neighbors_of(tiles, index)
  jointed_edges(tiles[index]).filter_map(edge => {
    joint = try joint_along(edge, neighbors)
    if not joint.is_wide() { return none }
    own = by_hand_along(edge, index, spells_around(tiles, index, neighbors))
    if own.any(seen => seen.joint.is_wide()) { return none }
    some(Sighting { joint, turn: tiles.size - 1 })
  })
}

// The first sighting of each gap that isn't among those that are known.
fn new_gaps(sightings: [Sighting], known: [Sighting], tiles: [Tile]) -> List<Sighting> {
  var found = List<Sighting>()
  for seen in sightings {
    if known.any(gap => are_same_gap(gap, seen, tiles)) { continue }
    if not found.any(gap => are_same_gap(gap, seen, tiles)) { found.push(seen) }
  }

  found
}

// A gap is seen from the tiles on each side of it. Sightings as close as this are of the same one,
// unless there's a tile between them.
const same_gap = 11.5

// A tile of the page's parts two spots only if it was there when the later of them was left.
fn are_same_gap(one: Sighting, other: Sighting, tiles: [Tile]) -> Bool {
  between = Segment { from: one.joint.span.at(0.5), to: other.joint.span.at(0.5) }
  if between.length() > same_gap { return false }
  turn = max(one.turn, other.turn)
  for index, tile in tiles {
    if counts_as_of(tiles, index, turn) and lies_between(tile, between) { return false }
  }

  true
}
