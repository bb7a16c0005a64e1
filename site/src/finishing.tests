import ./dolphin { Posture }
import ./floor { Tile }
import ./flow { Extent }
import ./judge { judge }
import ./samples {
  continued, edging, finished, floor_of, is_on_back, leaping, reach_across, row_from_nape, tile_at,
  tiles_at,
}

fn has_tile_astride(laid: Floor, dolphin: Dolphin) -> Bool {
  laid.tiles.map(tile => tile.piece.shape).any(shape => {
    dolphin.flow.at(shape.center()).level.abs() < pitch and reach_across(dolphin.flow, shape) > 3.0
  })
}

test "each dolphin's floor can be covered from nothing, with no tile crooked or astride" {
  set_time_limit(120s)
  dolphin = Dolphin(Posture.all[each(0..3)])
  laid = finished(Floor(), dolphin)

  // Perfect squares with 2 mm joints would cover 82.6% of the bed.
  expect laid.tiles.sum(tile => tile.piece.shape.polygon().area()) > 0.8 * 1056.0 * 704.0
  expect not laid.tiles.any(tile => dolphin.flow.is_crooked(tile.piece.shape))
  expect not has_tile_astride(laid, dolphin)
  expect judge(laid, dolphin.flow).gaps.left_by_page.size < laid.tiles.size / 50
  expect laid.index_at(dolphin.eye).map(index => laid.tiles[index].piece.stone) == :basalt
  expect laid.is_covered() and not Floor.relaid(laid.tiles[100..]).is_covered()
}

test "finishing leaves the player's wide gap open" {
  set_time_limit(120s)
  dolphin = Dolphin(:leaping)
  var laid = floor_of([tile_at(580.0, 290.0), tile_at(612.0, 290.0)])
  laid.lay_for_page(rest_of(laid, dolphin, judge(laid, dolphin.flow).gaps.wide))
  expect laid.index_at(point(596.0, 290.0)) is none
  expect judge(laid, dolphin.flow).gaps.wide.size == 1
}

test "finishing hides no wide gap between turned squares" {
  set_time_limit(120s)
  (places, gaps) = each(
    ([(340.0, 400.0, 0.0), (375.0, 389.0, 30.0), (342.0, 425.0, 30.0)], 1),
    ([(210.0, 70.0, 0.0), (236.0, 79.0, 30.0), (228.0, 105.0, 45.0)], 2),
  )

  dolphin = Dolphin(:leaping)
  var laid = floor_of(tiles_at(places))
  before = judge(laid, dolphin.flow)
  laid.lay_for_page(rest_of(laid, dolphin, before.gaps.wide))
  after = judge(laid, dolphin.flow)
  expect before.gaps.wide.size == gaps and before.joint_score() == 0
  expect after.gaps.wide.size == gaps and after.joint_score() == 0
}

test "the page colors the back, the flank, the belly, the outline and the halo as they're drawn" {
  dolphin = Dolphin(:leaping)
  stones =
    [165.0, 235.0, 300.0, 337.0, 370.0, 403.0].map(y => design.stone_at(dolphin, point(580.0, y)))
  expect stones == [:lapis, :slate, :marble, :basalt, :sand, :foam]
}

fn row_at(level: F64, length: F64, width: F64, count: Size = 3) -> List<Piece> {
  row_from_nape(leaping, level, length, width, count: count)
}

// The tiles on the back whose centers are between two levels, from left to right.
fn back_between(laid: Floor, low: F64, high: F64) -> List<Piece> {
  pieces = laid.tiles.map(tile => tile.piece).filter(it => is_on_back(it.shape.center()))
  pieces
    .filter(it => low <= leaping.flow.at(it.shape.center()).level <= high)
    .sorted_by(it => it.shape.center().x)
}

// No tile is a chip, and each is one step from the last.
fn is_even_row(row: [Piece]) -> Bool {
  steps =
    List.filled_by(row.size - 1, i => distance(row[i].shape.center(), row[i + 1].shape.center()))
  row.all(it => leaping.flow.extent_of(it.shape).length >= 15.0)
    and Extent.median(row.map(it => leaping.flow.extent_of(it.shape))).length >= 17.0
    and steps.all(step => 17.0 < step < 26.0)
}

test "finishing lays one even row behind half tiles that edge the back, in the body's colors" {
  set_time_limit(120s)
  laid = finished(continued(floor_of(tiles_at(edging, width: 10.0)), leaping), leaping)
  behind = back_between(laid, -22.0, -12.0)
  expect behind.size >= 10 and is_even_row(behind)
  expect behind.all(it => it.stone == :lapis)

  // All the way round, the only basalt that's deeper than the edging is the eye's.
  deep =
    laid.tiles.map(it => it.piece).filter(it => leaping.flow.at(it.shape.center()).level < -12.0)
  expect deep.count(it => it.stone == :basalt) == 1
  expect laid.index_at(point(580.0, 331.0)).map(index => laid.tiles[index].piece.stone) == :marble
  expect laid.is_covered() and not has_tile_astride(laid, leaping)
}

test "finishing lays an even row wherever a narrow one leaves 8 mm of its lane" {
  set_time_limit(120s)
  (level, length, width, bare) = each(
    (8.0, 10.0, 10.0, (13.0, 22.0)),
    (-7.0, 20.0, 14.0, (-22.0, -14.0)),
    (-34.0, 14.0, 8.0, (-30.0, -22.0)),
    (44.0, 20.0, 10.0, (22.0, 39.0)),
  )

  laid = finished(continued(floor_of(row_at(level, length, width)), leaping), leaping)
  row = back_between(laid, bare.0, bare.1)
  expect row.size >= 9 and is_even_row(row)
}

test "strips that are laid by hand down the middle of a lane get an even row on each side" {
  set_time_limit(120s)
  laid = finished(floor_of(row_at(33.0, 20.0, 5.0, count: 5)), leaping)
  for row in [back_between(laid, 22.0, 30.0), back_between(laid, 36.0, 44.0)] {
    expect row.size == 5 and is_even_row(row)
  }
}

test "a finished floor is covered, however many joints its fine rows have" {
  set_time_limit(120s)
  var laid = Floor()
  for level in [-27.0, -5.0, 5.0, 27.0] {
    for piece in row_at(level, 8.0, 8.0) { expect laid.lay(Tile { piece, laid_by: :hand }) }
    laid = continued(laid, leaping)
  }

  expect not laid.is_covered()
  laid = finished(laid, leaping)
  expect laid.is_covered() and not has_tile_astride(laid, leaping)
}

test "the outline is basalt where no narrow row edges it" {
  set_time_limit(120s)
  (level, count, thin) = each((-6.0, 3, 3), (-6.0, 2, 0), (6.0, 3, 0), (-16.0, 3, 0))
  laid = finished(floor_of(row_at(level, 20.0, 10.0, count: count)), leaping)
  expect back_between(laid, -22.0, 0.0).count(it => it.stone != :basalt) == thin
}

// This is the first thing that finishing does, and the rest is slow. It's for eye.tests, which
// can't see a Job.
pub fn eye_set_in(laid: Floor, dolphin: Dolphin) -> List<Tile> {
  var job = Job { start: proof_only(laid), trial: laid, dolphin, spared: [], narrow: [] }
  job.set_eye()
  job.trial.tiles[laid.tiles.size..]
}
