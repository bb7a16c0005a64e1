import random
import ./joints { joints_of }
import ./judge { Report, judge }
import ./piece { Piece }
import ./plane { distance, heading, point, rectangle }
import ./samples { floor_of, gap_widths, piece_of, shore, tile_at }

test "a gap between the page's tiles is found, but only one that the player left costs them" {
  var laid = floor_of([72.0, 122.0, 152.0].map(x => tile_at(x, 100.0)), laid_by: :page)
  expect laid.lay(Tile { piece: tile_at(100.0, 100.0), laid_by: :hand })
  report = judge(laid, shore())
  expect gap_widths(report) == [8.0] and report.joint_score() == 50
  expect report.gaps.left_by_page.map(gap => gap.length()) == [10.0]
}

test "a chip that's laid wide of one of the page's tiles is charged for the gap" {
  var laid = floor_of([tile_at(115.9, 100.0, length: 10.0, width: 10.0)], laid_by: :page)
  expect laid.lay(Tile { piece: tile_at(100.0, 100.0, length: 5.8, width: 5.8), laid_by: :hand })
  expect gap_widths(judge(laid, shore())) == [8.0]
}

fn strewn_in_corner(seed: u16) -> List<Piece> {
  var rng = random.new(seed)
  List.filled_by(60, _ => {
    (at, along) = (point(rng.float(), rng.float()) * 100.0, heading(90.0 * rng.float()))
    piece_of(rectangle(at, along, 20.0, 3.0 + 17.0 * rng.float()))
  })
}

// These are small enough to fall into the gaps.
fn chips_in_corner(seed: u16) -> List<Piece> {
  var rng = random.new(Int(seed) + 1)
  List.filled_by(
    60,
    _ => tile_at(100.0 * rng.float(), 100.0 * rng.float(), length: 4.0, width: 4.0),
  )
}

test "nothing that the page lays gives a faultless player a wide gap" (seed: u16) {
  pieces = strewn_in_corner(seed)
  var laid = Floor()
  for piece in pieces[..20] {
    if not laid.lay(Tile { piece, laid_by: :hand }) { continue }
    if not judge(laid, shore()).gaps.wide.is_empty() { _ = laid.lift(laid.tiles.size - 1) }
  }

  laid.lay_for_page(pieces[20..])
  expect judge(laid, shore()).gaps.wide.is_empty()
}

// The player lays about two thirds of the pieces that have room, and the page the others.
fn laid_by_turns(pieces: [Piece], seed: u16) -> Floor {
  var rng = random.new(seed)
  Floor.relaid(pieces.map(piece => Tile {
    piece,
    laid_by: if rng.below(3) == 0 { :page } else { :hand },
  }))
}

test "the player's joints stay as they are, whatever the page lays, and after a tile elsewhere" (
  seed: u16,
) {
  pieces = strewn_in_corner(seed)
  var laid = laid_by_turns(pieces[..20], seed)
  before = judge(laid, shore()).gaps
  laid.lay_for_page(pieces[20..] + chips_in_corner(seed))
  covered = judge(laid, shore()).gaps
  expect (covered.tight, covered.wide) == (before.tight, before.wide)
  expect laid.lay(Tile { piece: tile_at(300.0, 100.0), laid_by: :hand })
  resumed = judge(laid, shore()).gaps
  expect (resumed.tight, resumed.wide) == (before.tight, before.wide)
}

test "the player answers for a wide gap beside the tile that they've just laid" (seed: u16) {
  pieces = strewn_in_corner(seed)
  var laid = Floor()
  laid.lay_for_page(pieces[..10])
  piece = pieces.first_where(it => laid.has_room_for(it.shape)) else panic("the corner is full")
  expect laid.lay(Tile { piece, laid_by: :hand })
  charged = judge(laid, shore()).gaps.wide
  for joint in joints_of(laid, laid.tiles.size - 1).filter(it => it.is_wide()) {
    expect charged.any(gap => distance(gap.at(0.5), joint.span.at(0.5)) <= 11.5)
  }
}

test "the player is charged for a gap that only the page's tile sees" {
  var laid = floor_of([tile_at(128.0, 108.0, width: 4.0)], laid_by: :page)
  expect laid.lay(Tile { piece: tile_at(100.0, 100.0), laid_by: :hand })
  expect joints_of(laid, 1).is_empty() and gap_widths(judge(laid, shore())) == [8.0]
}

fn judge_in_order(steps: [(Maker, Piece)]) -> Report {
  var laid = Floor()
  for (laid_by, piece) in steps {
    if not laid.lay(Tile { piece, laid_by }) { panic("a sample tile has no room") }
  }

  judge(laid, shore())
}

test "a gap that the page has covered stays, when the player goes on beside it" {
  report = judge_in_order([
    (:hand, tile_at(100.0, 100.0)),
    (:hand, tile_at(134.0, 100.0)),
    (:page, tile_at(117.0, 100.0, length: 10.0)),
    (:hand, tile_at(100.0, 122.0)),
    (:hand, tile_at(134.0, 78.0)),
  ])
  expect gap_widths(report) == [14.0] and report.gaps.left_by_page.is_empty()
}

test "a gap that the page has narrowed is the player's, until they lay a piece in it or lift a tile" {
  var laid = floor_of([tile_at(100.0, 100.0), tile_at(138.0, 100.0)])
  laid.lay_for_page([tile_at(114.0, 100.0, length: 4.0)])
  narrowed = judge(laid, shore())
  expect gap_widths(narrowed) == [18.0] and narrowed.gaps.left_by_page.is_empty()

  if each(false, true) {
    _ = laid.lift(1)
  } else {
    expect laid.lay(Tile { piece: tile_at(122.0, 100.0, length: 8.0), laid_by: :hand })
  }

  expect judge(laid, shore()).gaps.wide.is_empty()
}

test "a strip across a gap makes it two, unless the page laid it after both parts" {
  (laid_by, turn, gaps) =
    each((Maker.page, 4, 1), (Maker.page, 2, 2), (Maker.page, 0, 2), (Maker.hand, 4, 2))
  spots = [(100.0, 100.0), (100.0, 118.0), (111.0, 100.0), (111.0, 118.0), (300.0, 100.0)]
  var steps = spots.map(((x, y)) => (Maker.hand, tile_at(x, y, length: 7.0, width: 10.0)))
  steps.insert(turn, (laid_by, tile_at(105.5, 109.0, length: 3.0, width: 7.0)))
  expect gap_widths(judge_in_order(steps)) == List.filled(gaps, 8.0)
}

test "a tile of the page's that covers one wide spot doesn't part it from the next" {
  (first, second) = each((100.0, 111.0), (111.0, 100.0))
  report = judge_in_order([
    (:hand, tile_at(100.0, 100.0, length: 7.0, width: 10.0)),
    (:hand, tile_at(111.0, 100.0, length: 7.0, width: 10.0)),
    (:hand, tile_at(first, 118.0, length: 7.0, width: 10.0)),
    (:page, tile_at(first, 109.0, length: 4.0, width: 4.0)),
    (:hand, tile_at(second, 118.0, length: 7.0, width: 10.0)),
  ])
  expect gap_widths(report) == [8.0]
}

test "a tight joint belongs to whoever laid the later of its tiles" {
  own = (Maker.hand, tile_at(100.0, 100.0))
  other = (Maker.page, tile_at(122.0, 100.0))
  expect judge_in_order([other, own]).joint_score() == 100
  expect judge_in_order([own, other]).joint_score() is none
  expect judge_in_order([own, other, (:hand, tile_at(300.0, 100.0))]).joint_score() is none
}

test "a joint with the frame belongs to whoever laid the tile" {
  report = judge_in_order([(:page, tile_at(12.0, 18.0)), (:hand, tile_at(12.0, 40.0))])
  expect report.gaps.tight == 2 and report.gaps.wide.is_empty()
  expect report.gaps.left_by_page.map(gap => gap.length()) == [8.0]
}

test "a strip between two squares closes the gap, unless the page laid it last" {
  (laid_by, turn, tight, wide, score) =
    each((Maker.page, 1, 1, 0, 100), (Maker.page, 2, 0, 1, 0), (Maker.hand, 2, 2, 0, 100))
  var steps = [100.0, 134.0].map(x => (Maker.hand, tile_at(x, 100.0)))
  steps.insert(turn, (laid_by, tile_at(117.0, 100.0, length: 10.0)))
  report = judge_in_order(steps)
  expect report.gaps.tight == tight and report.gaps.wide.size == wide
  expect report.joint_score() == score
}

// The rule, word for word: each turn of the player's gets a floor without the page's later tiles.
test "the player's joints are those found by taking up the page's later tiles" (seed: u16) {
  laid = laid_by_turns(strewn_in_corner(seed) + chips_in_corner(seed)[..20], seed)
  var tight = Set<(Int, Side)>(), wide = List<Segment>()
  for turn, latest in laid.tiles {
    if latest.laid_by == :page { continue }
    bared = Floor.relaid(laid.tiles[..turn] + laid.tiles[turn..].filter(it => it.laid_by == :hand))
    for index in 0..=turn {
      for joint in joints_of(bared, index) {
        if joint.across is :tile(other) and other > turn { continue }
        if index != turn and joint.across != :tile(turn) { continue }
        earlier = if index == turn { joint.across } else { Side.tile(index) }
        if joint.is_wide() { wide.push(joint.span) } else { tight.add((turn, earlier)) }
      }
    }
  }

  gaps = judge(laid, shore()).gaps
  expect gaps.tight == tight.size and gaps.wide.all(gap => wide.has(gap))
  expect wide.all(spot => gaps.wide.any(gap => distance(gap.at(0.5), spot.at(0.5)) <= 11.5))
}
