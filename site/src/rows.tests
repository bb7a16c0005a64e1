import random
import ./judge { judge }
import ./piece { Pose, square }
import ./plane { Polygon, heading, point }
import ./samples { floor_of, outlook_on, piece_of, pieces_for, shore, tile_at }

test "a row needs three straight, close, level tiles that were laid by hand" {
  (first, second) = (tile_at(100.0, 367.0), tile_at(123.0, 367.0))
  expect outlook_on(Floor(), shore()) == :unstarted
  expect outlook_on(floor_of([first, second]), shore()) == :short(2)
  expect outlook_on(floor_of([first, second, tile_at(146.0, 367.0)]), shore()) is :ready(_)
  expect outlook_on(floor_of([first, tile_at(146.0, 367.0), second]), shore()) is :ready(_)

  for stray in [tile_at(149.0, 367.0), tile_at(146.0, 360.0), tile_at(123.0, 345.0)] {
    expect outlook_on(floor_of([first, second, stray]), shore()) == :short(1)
  }

  askew = tile_at(147.0, 367.0, degrees: 15.0)
  expect outlook_on(floor_of([first, second, askew]), shore()) == :crooked
  expect outlook_on(floor_of([askew, first, second]), shore()) == :short(2)

  var mixed = floor_of([first, second])
  mixed.lay_for_page([tile_at(146.0, 367.0)])
  expect outlook_on(mixed, shore()) == :short(2)
}

test "a row's tiles may be up to 6 mm out of level" {
  way = each(-1.0, 1.0)
  pair = [tile_at(100.0, 367.0), tile_at(123.0, 367.0)]
  for (drift, is_row) in [(5.9, true), (6.1, false)] {
    // The last tile is narrow, so that it faces its neighbor squarely either way.
    laid = floor_of(pair + [tile_at(146.0, 367.0 + way * drift, width: 8.0)])
    expect (outlook_on(laid, shore()) is :ready(_)) == is_row
  }
}

test "a strip between two squares is part of their row" {
  strip = tile_at(122.0, 367.0, width: 8.0)
  expect outlook_on(floor_of([tile_at(100.0, 367.0), strip, tile_at(144.0, 367.0)]), shore())
    is :ready(_)
}

test "a tile that faces another with two edges doesn't count it twice" {
  corners = [point(495.0, 364.0), point(505.0, 364.0), point(500.0, 368.0)]
  chip = piece_of(Polygon { corners })
  expect outlook_on(floor_of([tile_at(500.0, 370.3, width: 2.6), chip]), shore()) is :short(_)
}

// Three parts of squares, each 1.5 mm beyond the last, and up to 4 mm out of level.
fn nipped_start(seed: u16) -> Floor {
  var rng = random.new(seed), row = List<Piece>(), left = 500.0
  while row.size < 3 {
    from = point(rng.float(), rng.float()) * 16.0 - 8.0
    cut = Segment { from, to: from + heading(360.0 * rng.float()) }
    (larger, smaller) = square(:gold).nipped(cut) catch _ { continue }
    part = if rng.below(4) == 0 { smaller } else { larger }
    level = part.outline_at(Pose { at: point(0.0, 365.0 + 4.0 * rng.float()), degrees: 0.0 })
    outline = level.moved(point(left + level.reach(point(-1.0, 0.0)), 0.0))
    left = outline.reach(point(1.0, 0.0)) + 1.5
    row.push(piece_of(outline))
  }

  floor_of(row)
}

test "any three pieces in line that the judge finds straight and tight are continued" (seed: u16) {
  laid = nipped_start(seed)
  report = judge(laid, shore())
  if report.crooked.is_empty() and report.gaps.wide.is_empty() and report.gaps.tight >= 2 {
    centers = pieces_for(laid, shore()).map(it => it.shape.center().x)
    expect centers.any(x => x < 22.0) and centers.any(x => x > 1034.0)
  }

  expect outlook_on(Floor.relaid(laid.tiles[..2]), shore()) is :short(_) | :crooked
}

test "a tile that's astride is no part of a row" {
  (first, second) = (tile_at(100.0, 392.0), tile_at(123.0, 392.0))
  expect outlook_on(floor_of([first, second, tile_at(146.0, 392.9)]), shore()) is :ready(_)

  astride = tile_at(146.0, 393.1)
  expect outlook_on(floor_of([first, second, astride]), shore()) == :astride
  expect outlook_on(floor_of([astride, first, second]), shore()) == :short(2)
  expect outlook_on(floor_of([tile_at(146.0, 400.0, degrees: 30.0)]), shore()) == :crooked
}
