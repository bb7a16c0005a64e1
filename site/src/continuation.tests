import random
import ./dolphin { Dolphin, Posture }
import ./floor { Tile }
import ./judge { judge }
import ./piece { Pose, square }
import ./plane { Segment, distance, heading, point, rectangle }
import ./samples {
  disk, edging, floor_of, is_on_back, leaping, outlook_on, piece_of, pieces_for, placed_at,
  reach_across, shore, tile_at, tiles_at,
}

// Three squares in the second lane outside the disk.
fn arc() -> List<Piece> {
  [0.0, 9.8, 19.6].map(degrees => {
    at = point(500.0, 350.0) + heading(degrees) * 133.0
    tile_at(at.x, at.y, degrees: degrees)
  })
}

test "a row within 4 mm of its lane goes on in the lane, and any other at its own level" {
  (start, rest) = each((363.1, 367.0), (362.9, 362.9), (370.9, 367.0), (371.1, 371.1))
  pieces = pieces_for(floor_of([495.0, 517.0, 539.0].map(x => tile_at(x, start))), shore())
  expect not pieces.is_empty() and pieces.all(it => it.shape.center().y.is_near(rest, 0.1))
}

test "a row is trimmed to pass a neighbor, unless that would waste over three tenths of a tile" {
  (intrusion, is_laid) = each((4.0, true), (6.0, false))
  wall = tile_at(300.0, 347.0 + intrusion, length: 100.0)
  laid = floor_of([wall] + [11.0, 33.0, 55.0].map(x => tile_at(x, 367.0)))
  pieces = pieces_for(laid, shore())
  beside = pieces.filter(it => it.shape.center().x.is_near(300.0, 25.0))
  expect beside.is_empty() != is_laid and pieces.any(it => it.shape.center().x > 1000.0)

  // What's trimmed still leaves a millimeter of mortar.
  expect beside.all(it => F64(it.shape.bounds.top) >= 100.0 * (358.0 + intrusion))
}

test "a row runs both ways to the frame, in its lane, and keeps its pattern" {
  start = [tile_at(495.0, 365.0), tile_at(517.0, 365.0, stone: :teal), tile_at(539.0, 365.0)]
  pieces = pieces_for(floor_of(start), shore())
  expect pieces.all(it => it.shape.center().y.is_near(367.0, 0.1))

  row = (pieces + start).sorted_by(it => it.shape.center().x)
  expect row[0].shape.bounds.left <= 300 and row[row.size - 1].shape.bounds.right >= 105_300
  expect row.size == 48
  for i in 1..row.size { expect row[i].stone != row[i - 1].stone }
}

test "a row goes right round a disk with no wide gap, and then has nowhere to go" {
  var laid = floor_of(arc())
  laid.lay_for_page(pieces_for(laid, disk()))

  // The outside of the row is 898 mm round, which is 41 tiles and their joints.
  expect laid.tiles.size == 41
  expect judge(laid, disk()).gaps.wide.is_empty()
  expect outlook_on(laid, disk()) == :blocked
}

test "a row stops at a tile that's in its way" {
  laid = floor_of([300.0, 11.0, 33.0, 55.0].map(x => tile_at(x, 367.0)))
  pieces = pieces_for(laid, shore())
  expect pieces.size == 10 and pieces.all(it => it.shape.center().x < 290.0)
}

test "a row keeps off the tiles that are strewn along it" (strays: List<(u8, i8, u8)>) {
  var laid = Floor()
  for (round, out, turn) in strays {
    at = point(500.0, 350.0) + heading(50.0 + F64(round)) * (133.0 + F64(out % 30))
    _ = laid.lay(Tile { piece: tile_at(at.x, at.y, degrees: F64(turn)), laid_by: :hand })
  }

  for start in arc() { expect laid.lay(Tile { piece: start, laid_by: :hand }) }
  pieces = pieces_for(laid, disk())
  expect not pieces.is_empty()
  expect pieces.all(it => laid.has_room_for(it.shape) and not disk().is_crooked(it.shape))
}

test "each dolphin's first three places start a row that goes right round it" {
  dolphin = Dolphin(Posture.all[each(0..3)])
  start = dolphin.first_places().map(place => piece_of(place))
  pieces = pieces_for(floor_of(start), dolphin.flow)
  expect pieces.all(it => dolphin.flow.outline.contains(it.shape.center()))
  for corner in dolphin.flow.outline.corners {
    expect (pieces + start).any(it => distance(it.shape.center(), corner) < 2.0 * pitch)
  }
}

test "a pattern that's left halfway is taken up where it stopped" {
  pattern: List<Stone> = [:gold, :teal, :coral]
  start = List.filled_by(4, i => tile_at(77.0 + 22.0 * F64(i), 367.0, stone: pattern[i % 3]))
  row = (pieces_for(floor_of(start), shore()) + start).sorted_by(it => it.shape.center().x)
  expect row.map(it => it.stone) == List.filled_by(48, i => pattern[i % 3])
}

test "a gap that a continued row leaves beside the player's tiles is ringed, and costs nothing" {
  earlier = [100.0, 122.0, 144.0].map(x => tile_at(x, 339.0))
  var laid = floor_of(earlier + [495.0, 517.0, 539.0].map(x => tile_at(x, 367.0)))
  laid.lay_for_page(pieces_for(laid, shore()))
  report = judge(laid, shore())
  expect report.joint_score() == 100 and report.gaps.left_by_page.size >= 3
}

// How many tiles are added to a row that has to pass a line of others, which stick into its lane.
fn count_past(length: F64, shift: F64, intrusion: F64) -> Int {
  line = List.filled_by(30, i => {
    tile_at(200.0 + shift + (length + 2.0) * F64(i), 347.0 + intrusion, length: length)
  })

  pieces_for(floor_of(line + [11.0, 33.0, 55.0].map(x => tile_at(x, 367.0))), shore()).size
}

test "a row is trimmed to pass a line of squares that are half a tile out of step with it" {
  expect count_past(20.0, 12.0, 4.0) == 45
}

test "a row has no hole where it has three quarters of its lane, however its neighbors fall" (
  length: u8,
  shift: u8,
  intrusion: u8,
) {
  expect count_past(F64(20 - length % 18), F64(shift) / 10.0, 4.0 - F64(intrusion % 41) / 10.0)
    == 45
}

test "a row whose tiles would spill over the outline is cut back, and has no hole" {
  way = each(-1.0, 1.0)
  start = [(495.0, 7.5, 20.0), (539.0, 7.5, 20.0), (517.0, 2.0, 8.0)].map(
    ((x, off, width)) => tile_at(x, 400.0 + way * off, width: width)
  )
  pieces = pieces_for(floor_of(start), shore())
  expect pieces.size == 45 and pieces.all(it => reach_across(shore(), it.shape) <= 3.0)
}

fn added_to_back(start: [Piece]) -> List<Piece> {
  pieces_for(floor_of(start), leaping.flow).filter(it => is_on_back(it.shape.center()))
}

fn is_sized(pieces: [Piece], flow: Flow, length: F64, width: F64) -> Bool {
  middle = Extent.median(pieces.map(it => flow.extent_of(it.shape)))
  middle.length.is_near(length, 1.5) and middle.width.is_near(width, 1.5)
}

test "half tiles that edge the back are continued in half tiles, and none is astride" {
  start = tiles_at(edging, width: 10.0)
  expect is_sized(added_to_back(start), leaping.flow, 20.0, 10.0)
  expect added_to_back(start).all(it => -7.0 <= leaping.flow.at(it.shape.center()).level <= -5.0)

  var laid = floor_of(start)
  laid.lay_for_page(pieces_for(laid, leaping.flow))
  gaps = judge(laid, leaping.flow).gaps
  expect not (gaps.wide + gaps.left_by_page).any(gap => is_on_back(gap.at(0.5)))
  expect laid.tiles.size > 120
  expect laid.tiles.all(it => reach_across(leaping.flow, it.piece.shape) <= 3.0)
}

test "quarters are continued in quarters, and aren't drawn to the middle of their lane" {
  start = tiles_at(
    [(727.0, 126.0, 11.0), (738.0, 128.0, 14.0), (750.0, 131.0, 14.0)],
    length: 10.0,
    width: 10.0,
  )
  expect is_sized(added_to_back(start), leaping.flow, 10.0, 10.0)
  expect added_to_back(start).all(it => 7.0 <= leaping.flow.at(it.shape.center()).level <= 9.0)
}

test "a row of mixed lengths goes on in the middle one" {
  (ends, middle) = each((20.0, 10.0), (10.0, 20.0))
  start = [
    tile_at(724.0, 78.0, degrees: 11.0, length: ends),
    tile_at(741.0, 81.0, degrees: 11.0, length: middle),
    tile_at(758.0, 85.0, degrees: 14.0, length: ends),
  ]

  expect is_sized(added_to_back(start), leaping.flow, ends, 20.0)
}

test "strips that are 5 mm wide are continued in 8" {
  expect is_sized(added_to_back(tiles_at(edging, width: 5.0)), leaping.flow, 20.0, 8.0)
}

// Tiles of these lengths and widths, 2 mm apart and centered at this height.
fn line_of(sizes: [(F64, F64)], y: F64) -> Floor {
  floor_of(List.filled_by(sizes.size, i => {
    left = 500.0 + sizes[..i].sum(size => size.0 + 2.0)
    tile_at(left + sizes[i].0 / 2.0, y, length: sizes[i].0, width: sizes[i].1)
  }))
}

test "length and width each take the lower of two middles, from 8 to 20 mm" {
  mixed = line_of([(20.0, 9.0), (12.0, 20.0), (9.0, 18.0), (18.0, 14.0)], 367.0)
  expect is_sized(pieces_for(mixed, shore()), shore(), 12.0, 14.0)
  (laid, continued) = each((4.0, 8.0), (26.0, 20.0))
  pieces = pieces_for(line_of(List.filled(3, (laid, laid)), 367.0), shore())
  expect is_sized(pieces, shore(), continued, continued)
}

test "a row is narrow, and keeps its level, if it's under 18 mm wide" {
  (width, y) = each((17.9, 364.0), (18.0, 367.0))
  pieces = pieces_for(line_of(List.filled(3, (20.0, width)), 364.0), shore())
  expect not pieces.is_empty() and pieces.all(it => it.shape.center().y.is_near(y, 0.1))
}

test "a row of any size is continued in that size, with no wide gap" (length: u8, width: u8) {
  size = (20.0 - F64(length % 25) / 2.0, 20.0 - F64(width % 25) / 2.0)
  var laid = line_of([size, size, size], 367.0)
  pieces = pieces_for(laid, shore())
  laid.lay_for_page(pieces)
  expect is_sized(pieces, shore(), size.0, size.1)
  expect judge(laid, shore()).gaps.left_by_page.is_empty()
}

test "a thin outline takes the tight bends in shorter tiles, and goes right round each dolphin" {
  dolphin = Dolphin(Posture.all[each(0..3)])
  start = dolphin.first_places().map(place => {
    reading = dolphin.flow.at(place.center())
    center = place.center() + reading.outward() * 5.0
    piece_of(rectangle(center, reading.direction, 20.0, 10.0))
  })

  row = (pieces_for(floor_of(start), dolphin.flow) + start).map(it => it.shape.polygon())
  for station in course.stations(dolphin.flow, -6.0) {
    expect row.any(tile => distance(tile.nearest(station.at).0, station.at) < 6.0)
  }
}

// The page measures a rim to a tenth of a millimeter, so the slow walk may find that much more.
test "a row that hugs any dolphin's outline goes round it, and has no tile astride" {
  set_time_limit(120s)
  dolphin = Dolphin(Posture.all[each(0..3)])
  (level, width) = each((-7.6, 20.0), (7.6, 20.0), (-2.6, 10.0), (0.0, 5.0))
  start = dolphin.first_places().map(place => {
    reading = dolphin.flow.at(place.center())
    center = place.center() + reading.outward() * (level - reading.level)
    piece_of(rectangle(center, reading.direction, 20.0, width))
  })

  pieces = pieces_for(floor_of(start), dolphin.flow)
  expect pieces.size > 100 and pieces.all(it => reach_across(dolphin.flow, it.shape) <= 3.1)
}

// How many of these lie on along the flow from a row's end, or against it, one close after another.
fn count_beyond(end: Piece, way: F64, pieces: [Piece], flow: Flow) -> Int {
  var last = end.shape.center(), count = 0
  while count < pieces.size {
    ahead = pieces.map(it => it.shape.center()).filter(center => {
      distance(center, last) < 1.2 * pitch
        and (center - last).dot(flow.at(last).direction) * way > 0.0
    })

    last = ahead.min_by(center => distance(center, last)) else break
    count += 1
  }

  count
}

test "a wobbly row of eighths goes on from both ends" {
  var eighth = square(:basalt)
  for _ in 0..3 { eighth = eighth.nipped(eighth.line_of(:halve)).0 }
  places = [(585.0, 292.0, -177.0), (573.0, 295.0, 167.0), (561.0, 299.0, -172.0)]
  row = places.map(place => placed_at(eighth, place))
  pieces = pieces_for(floor_of(row), leaping.flow)
  expect pieces.size >= 90
  expect count_beyond(row[0], -1.0, pieces, leaping.flow) >= 5
  expect count_beyond(row[2], 1.0, pieces, leaping.flow) >= 5
}

test "a wobbly row of strips goes on from both ends" {
  strip = square(:basalt).nipped(Segment { from: point(5.0, -1.0), to: point(5.0, 1.0) }).1
  places = [(872.0, 71.0, 115.0), (890.0, 83.0, 120.0), (909.0, 96.0, 131.0)]
  row = places.map(place => placed_at(strip, place))
  pieces = pieces_for(floor_of(row), leaping.flow)
  expect count_beyond(row[0], -1.0, pieces, leaping.flow) >= 5
  expect count_beyond(row[2], 1.0, pieces, leaping.flow) >= 5
}

test "a row of strips down the middle of the tail goes on from both ends" {
  row = tiles_at(
    [(244.53, 433.25, -54.3), (253.97, 413.82, -64.7), (264.15, 394.88, -63.3)],
    width: 5.0,
  )

  pieces = pieces_for(floor_of(row), leaping.flow)
  for spot in [point(236.0, 453.0), point(276.0, 376.0)] {
    expect pieces.any(it => distance(it.shape.center(), spot) < 10.0)
  }
}

// Three bricks of any size, most often a thin one, each up to 3 mm out of level and 11.5° off the
// flow. Each is slid along until it's clear of the others, so a thin one may lie partly beside
// them.
fn wobbly_start(seed: u16) -> Floor {
  var rng = random.new(seed), laid = Floor(), x = 500.0
  for _ in 0..3 {
    (any_side, thin_side) = (2.5 + 17.5 * rng.float(), 2.5 + 17.5 * rng.float().pow(4.0))
    (y, degrees) = (364.0 + 6.0 * rng.float(), 23.0 * rng.float() - 11.5)
    turn = if rng.below(4) == 0 { degrees + 90.0 } else { degrees }
    while not laid.has_room_for(
      tile_at(x, y, degrees: turn, length: any_side + 2.0, width: thin_side + 2.0).shape
    ) {
      x += 0.5
    }

    _ = laid.lay(Tile {
      piece: tile_at(x, y, degrees: turn, length: any_side, width: thin_side),
      laid_by: :hand,
    })
  }

  laid
}

test "any well-started row goes on from hard by both its ends, right to the frame" (seed: u16) {
  laid = wobbly_start(seed)
  if outlook_on(laid, shore()) is :short(_) { return }
  added = pieces_for(laid, shore()).map(it => it.shape.bounds)
  expect added.any(it => it.left < 500) and added.any(it => it.right > 105_100)

  // Seen from the side, no more than 5 mm of the whole row is bare at a stretch.
  var reached: Int = 0
  for bounds in (added + laid.tiles.map(it => it.piece.shape.bounds)).sorted_by(it => it.left) {
    expect bounds.left - reached <= 500
    reached = max(reached, bounds.right)
  }
}
