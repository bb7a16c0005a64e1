import random
import ./dolphin { Dolphin }
import ./piece { Piece }
import ./plane { Point, heading, point, rectangle }
import ./samples { floor_of, gap_widths, piece_of, shore, tile_at, tiles_at }

test "a gap is wide from over 5 mm until a whole square would fit" {
  for (gap, tight, is_wide) in [
    (0.1, 1, false), (5.0, 1, false), (5.01, 0, true), (5.1, 0, true), (19.9, 0, true),
    (20.1, 0, false),
  ] {
    report = judge(floor_of([tile_at(100.0, 100.0), tile_at(120.0 + gap, 100.0)]), shore())
    expect report.gaps.tight == tight
    expect gap_widths(report) == if is_wide { [gap] } else { [] }
  }
}

test "staggered rows have no wide gaps" {
  rows = [tile_at(100.0, 100.0), tile_at(122.0, 100.0), tile_at(111.0, 122.0)]
  report = judge(floor_of(rows), shore())
  expect report.gaps.wide.is_empty() and report.joint_score() == 100
}

test "the gaps on two sides of a small tile are two gaps" {
  quarters = [(100.0, 100.0), (116.0, 100.0), (100.0, 116.0)].map(
    ((x, y)) => tile_at(x, y, length: 10.0, width: 10.0)
  )
  expect gap_widths(judge(floor_of(quarters), shore())) == [6.0, 6.0]

  row = [tile_at(82.0, 100.0), tile_at(100.0, 100.0, length: 4.0), tile_at(119.0, 100.0)]
  expect gap_widths(judge(floor_of(row), shore())) == [6.0, 7.0]
  expect judge(floor_of(row, laid_by: :page), shore()).gaps.left_by_page.size == 2
}

test "sightings along one channel are the same gap if they're within 11.5 mm" {
  for (apart, gaps) in [(11.4, 1), (11.6, 2)] {
    spots = [(100.0, 100.0), (100.0, 118.0), (100.0 + apart, 100.0), (100.0 + apart, 118.0)]
    quarters = spots.map(((x, y)) => tile_at(x, y, length: 10.0, width: 10.0))
    expect judge(floor_of(quarters), shore()).gaps.wide.size == gaps
  }
}

test "a gap against the frame counts" {
  report = judge(floor_of([tile_at(18.0, 100.0), tile_at(1044.0, 100.0)]), shore())
  expect gap_widths(report) == [8.0] and report.gaps.tight == 1
}

test "the scores are the shares of straight tiles and of tight joints" {
  row = [100.0, 122.0, 144.0, 174.0].map(x => tile_at(x, 100.0))
  report = judge(floor_of(row + [tile_at(400.0, 100.0, degrees: 30.0)]), shore())
  expect report.flow_score() == 80 and report.joint_score() == 66
}

test "straight squares across the outline cost the Flow score, and not the Joints score" {
  row = tiles_at([(725.0, 133.0, 11.0), (747.0, 137.0, 14.0), (769.0, 143.0, 17.0)])
  report = judge(floor_of(row), Dolphin(:leaping).flow)
  expect report.crooked.is_empty() and report.astride == row.map(it => it.shape)
  expect report.flow_score() == 0 and report.joint_score() == 100
  expect judge(floor_of(row, laid_by: :page), Dolphin(:leaping).flow).astride.is_empty()
}

test "a tile that's both crooked and astride costs the Flow score once" {
  places = [(724.0, 133.0, 45.0), (769.0, 143.0, 17.0), (724.0, 78.0, 11.0), (758.0, 85.0, 14.0)]
  report = judge(floor_of(tiles_at(places)), Dolphin(:leaping).flow)
  expect report.crooked.size == 1 and report.astride.size == 2 and report.flow_score() == 50
}

test "a fine tile is the player's, 300 mm² or less however it's turned, straight and not astride" {
  degrees = F64(each(-11..12))
  small = tile_at(500.0, 300.0, degrees: degrees, width: 15.0)
  expect judge(floor_of([small]), shore()).fine == 1
  expect judge(floor_of([small], laid_by: :page), shore()).fine == 0
  others = [
    tile_at(100.0, 300.0, degrees: degrees, width: 15.05),
    tile_at(200.0, 300.0, degrees: degrees + 45.0, width: 10.0),
    tile_at(300.0, 400.0, degrees: degrees, width: 10.0),
  ]

  expect judge(floor_of(others), shore()).fine == 0
}

test "the page's tiles earn no score" {
  report = judge(floor_of([tile_at(100.0, 100.0), tile_at(122.0, 100.0)], laid_by: :page), shore())
  expect report.flow_score() is none and report.joint_score() is none
}

test "a tile in a corner has a tight joint with each side of the frame" {
  report = judge(floor_of([tile_at(12.0, 12.0), tile_at(40.0, 12.0)]), shore())
  expect report.gaps.tight == 3 and report.joint_score() == 75
}

test "a block in any corner has each of its joints counted once" (
  across: u8,
  down: u8,
  is_right: Bool,
  is_bottom: Bool,
) {
  (columns, rows) = (1 + Int(across % 5), 1 + Int(down % 5))
  block = List.filled_by(columns * rows, i => {
    (x, y) = (12.0 + 22.0 * F64(i % columns), 12.0 + 22.0 * F64(i / columns))
    tile_at(if is_right { 1056.0 - x } else { x }, if is_bottom { 704.0 - y } else { y })
  })

  // Each tile has a joint on both of the sides that face the corner.
  expect judge(floor_of(block), shore()).gaps.tight == 2 * block.size
}

test "staggered quarters with 3 mm joints have no wide gap" {
  spots = [(100.0, 100.0), (94.7, 113.0), (107.7, 113.0), (100.0, 126.0)]
  report = judge(floor_of(spots.map(((x, y)) => tile_at(x, y, length: 10.0, width: 10.0))), shore())
  expect gap_widths(report) == [] and report.joint_score() == 100
}

// Four rows that are flush at both ends, of tiles from 3 to 20 mm, with joints of up to 4.9 mm.
fn tight_wall(seed: u16, along: Point) -> List<Piece> {
  var rng = random.new(seed), bricks = List<Piece>(), top = 0.0
  for _ in 0..4 {
    height = 3.0 + 17.0 * rng.float()
    var left = 0.0
    while left < 80.0 {
      drawn = 3.0 + 17.0 * rng.float()
      length = if left + drawn > 72.0 { 80.0 - left } else { drawn }
      center = point(500.0, 300.0) + point(left + length / 2.0, top + height / 2.0).rotate(along)
      bricks.push(piece_of(rectangle(center, along, length, height)))
      left += length + 0.2 + 4.7 * rng.float()
    }

    top += height + 0.2 + 4.7 * rng.float()
  }

  bricks
}

test "a wall whose joints are all tight has no wide gap, whatever its bond" (seed: u16, turn: u8) {
  laid = floor_of(tight_wall(seed, heading(F64(turn))))
  expect judge(laid, shore()).joint_score() == 100
}

test "a joint in a thin row isn't a way through to the row beyond" {
  strips = [92.0, 110.0].map(x => tile_at(x, 107.0, length: 14.0, width: 3.0))
  quarters = [100.0, 116.0].map(y => tile_at(100.0, y, length: 10.0, width: 10.0))
  expect judge(floor_of(strips + quarters), shore()).joint_score() == 100
}

test "a gap between the ends of two narrow strips is wide" {
  strips = [100.0, 135.0].map(x => tile_at(x, 100.0, width: 5.0))
  expect gap_widths(judge(floor_of(strips), shore())) == [15.0]
}

test "the gap between two tiles that face each other is judged, whatever their size" (
  length: u8,
  width: u8,
  apart: u8,
  turn: u8,
) {
  (long, wide) = (2.5 + F64(length % 176) / 10.0, 2.5 + F64(width % 176) / 10.0)
  (gap, along) = (0.25 + F64(apart % 197) / 10.0, heading(F64(turn)))
  pair =
    [0.0, long + gap].map(far => rectangle(point(500.0, 300.0) + along * far, along, long, wide))
  gaps = judge(floor_of(pair.map(it => piece_of(it))), shore()).gaps
  expect (gaps.tight, gaps.wide.size) == if gap > 5.0 { (0, 1) } else { (1, 0) }
}
