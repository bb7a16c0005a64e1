// Judges a floor on the flow of its rows and the width of its gaps.
import ./floor { Floor, Tile, adds_page_tiles }
import ./flow { Flow }
import ./ownership { Gaps, as_player_left, own_joints, survey }
import ./shape { Shape }

// In square millimeters.
pub const largest_fine_tile = 300.0

pub data Report {
  by_hand: Size,
  crooked: List<Shape>,
  astride: List<Shape>,
  faulty: Size,  // A tile that's both crooked and astride counts once here.
  fine: Size,
  gaps: Gaps,
} where max(crooked.size, astride.size) <= faulty <= min(by_hand, crooked.size + astride.size)

pub fn judge(laid: Floor, flow: Flow) -> Report {
  claim result.by_hand == laid.tiles.count(tile => tile.laid_by == :hand)

  // The player is charged for just the tiles that they laid, and once for each. The page's tiles in
  // an old save may be astride, and they go unmarked and uncounted.
  claim result.crooked == crooked_by_hand(laid.tiles, flow)
  claim result.astride == astride_by_hand(laid.tiles, flow)
  claim result.faulty == laid.tiles.count(tile => {
    tile.laid_by == :hand
      and (flow.is_crooked(tile.piece.shape) or flow.is_astride(tile.piece.shape))
  })

  claim result.fine == laid.tiles.count(tile => is_fine(tile, flow))
  claim result.gaps.tight == own_joints(as_player_left(laid)).tight
  claim result.gaps.wide.size == own_joints(as_player_left(laid)).wide.size

  var by_hand: Size = 0, faulty: Size = 0, fine: Size = 0
  var crooked = List<Shape>(), astride = List<Shape>()
  for at, tile in laid.tiles {
    invariant fine == laid.tiles[..at].count(done => is_fine(done, flow))
    invariant crooked == crooked_by_hand(laid.tiles[..at], flow)
    invariant astride == astride_by_hand(laid.tiles[..at], flow)

    if tile.laid_by != :hand { continue }
    shape = tile.piece.shape
    (is_crooked, is_astride) = (flow.is_crooked(shape), flow.is_astride(shape))
    by_hand += 1
    if is_crooked { crooked.push(shape) }
    if is_astride { astride.push(shape) }
    if is_crooked or is_astride { faulty += 1 } else if is_small(shape) { fine += 1 }
  }

  Report { by_hand, crooked, astride, faulty, fine, gaps: survey(laid) }
}

spec fn crooked_by_hand(tiles: [Tile], flow: Flow) -> [Shape] {
  tiles
    .filter(tile => tile.laid_by == :hand and flow.is_crooked(tile.piece.shape))
    .map(tile => tile.piece.shape)
}

spec fn astride_by_hand(tiles: [Tile], flow: Flow) -> [Shape] {
  tiles
    .filter(tile => tile.laid_by == :hand and flow.is_astride(tile.piece.shape))
    .map(tile => tile.piece.shape)
}

pub spec fn is_fine(tile: Tile, flow: Flow) -> Bool {
  shape = tile.piece.shape
  tile.laid_by == :hand
    and shape.polygon().area() < 300.5
    and not flow.is_crooked(shape)
    and not flow.is_astride(shape)
}

// This goes by the whole number that the tray shows, since turning a piece rounds its corners.
fn is_small(shape: Shape) -> Bool { shape.polygon().area() < largest_fine_tile + 0.5 }

pub proof fn the_page_changes_no_count(before: Floor, after: Floor, flow: Flow) {
  require adds_page_tiles(before, after)

  claim if judge(before, flow) returns was and judge(after, flow) returns now {
    now.by_hand == was.by_hand
      and now.crooked.size == was.crooked.size
      and now.astride.size == was.astride.size
      and now.faulty == was.faulty
      and now.fine == was.fine
      and now.gaps.tight == was.gaps.tight
      and now.gaps.wide.size == was.gaps.wide.size
  }

  spec added = after.tiles[before.tiles.size..]
  prove after.tiles == before.tiles + added
  prove crooked_by_hand(added, flow).is_empty() and astride_by_hand(added, flow).is_empty()
  prove crooked_by_hand(after.tiles, flow) == crooked_by_hand(before.tiles, flow)
  prove astride_by_hand(after.tiles, flow) == astride_by_hand(before.tiles, flow)
  prove as_player_left(after) == as_player_left(before)
}

// A score rounds down, and there's none while there's nothing to judge.
pub spec fn is_share(score: Int?, good: Int, all: Int) -> Bool {
  match score {
    some(share) => share * all <= 100 * good < (share + 1) * all
    none => all == 0
  }
}

fn percent(good: Int, all: Int) -> Int? {
  if all <= 0 { none } else { 100 * good / all }
}

pub fn Report.flow_score(self) -> Int? {
  claim is_share(result, @by_hand - @faulty, @by_hand)
  claim if result is some(score) {
    0 <= score <= 100 and (score == 100) == (@crooked.is_empty() and @astride.is_empty())
  }

  percent(@by_hand - @faulty, @by_hand)
}

pub fn Report.joint_score(self) -> Int? {
  claim is_share(result, @gaps.tight, @gaps.tight + @gaps.wide.size)
  claim if result is some(score) {
    0 <= score <= 100 and (score == 100) == @gaps.wide.is_empty()
  }

  percent(@gaps.tight, @gaps.tight + @gaps.wide.size)
}
