import random
import ./dolphin { Dolphin, Posture }
import ./piece { square }
import ./plane { Point, Segment, heading, point }
import ./samples { area, corners_at, disk, is_on_back, piece_around, reach_across, shore, triangle }
import ./shape { Shape }

fn held_at(x: F64, y: F64, degrees: F64) -> Pose { Pose { at: point(x, y), degrees } }

fn strip() -> Piece {
  piece_around(corners_at([(0, 0), (2000, 2000), (1600, 2000), (0, 400)]))
}

fn splinter() -> Piece { piece_around(corners_at([(0, 0), (2000, 0), (2000, 270)])) }

fn lying(whole: Piece, pose: Pose, part: Piece) -> Shape {
  (part.placed(whole.pose_of_part(pose, part)) else panic("not a shape")).shape
}

fn is_astride(whole: Piece, pose: Pose, flow: Flow) -> Bool {
  whole.placed(pose) is some(held) and flow.is_astride(held.shape)
}

// Trims a piece, and expects all that has to hold wherever it lies.
fn sound_trim(whole: Piece, pose: Pose, flow: Flow) -> Trimmed {
  trim = trimmed(whole, pose, flow)
  (before, after) = (whole.outline_at(pose), lying(whole, pose, trim.kept))
  expect not flow.is_astride(after) and reach_across(flow, after) <= 3.1
  expect (flow.at(after.center()).level > 0.0) == (flow.at(pose.at).level > 0.01)

  parts = trim.offcuts + [trim.kept]
  expect parts.size >= 2 and parts.sum(area).is_near(area(whole), 0.25 * F64(trim.offcuts.size))
  for part in parts {
    rim = lying(whole, pose, part).polygon()
    expect part.stone == whole.stone
    expect before.edges().all(it => rim.reach(it.normal()) < it.from.dot(it.normal()) + 0.025)
    expect parts.count(other => other.shape.polygon().contains(part.shape.center())) == 1
  }

  trim
}

// How far the edge that a single nip made gets from the outline.
fn new_edge_stray(whole: Piece, pose: Pose, flow: Flow, trim: Trimmed) -> F64 {
  ends = trim.kept.shape.polygon().corners
    .filter(it => { trim.offcuts[0].shape.polygon().corners.has(it) })

  expect ends.size == 2
  spots = List.filled_by(21, i => ends[0].mix(ends[1], F64(i) / 20.0) - whole.shape.center())
  spots.map(spot => flow.at(pose.at + spot.rotate(heading(pose.degrees))).level.abs()).max()
    else panic("there are spots")
}

test "a square is trimmed to the side that its center is on" {
  (posture, pose, size, center) = each(
    (Posture.leaping, held_at(724.0, 135.0, 12.0), 230.0, point(723.2, 139.2)),
    (Posture.leaping, held_at(724.0, 132.0, 12.0), 228.0, point(724.8, 127.8)),
    (Posture.diving, held_at(300.0, 188.0, 0.0), 242.0, point(300.0, 192.0)),
    (Posture.leaping, held_at(724.0, 136.0, 45.0), 258.0, point(723.1, 139.3)),
  )

  flow = Dolphin(posture).flow
  trim = sound_trim(square(:basalt), pose, flow)
  tile = lying(square(:basalt), pose, trim.kept)
  expect trim.offcuts.size == 1 and not flow.is_crooked(tile)
  expect area(trim.kept).is_near(size, 20.0) and distance(tile.center(), center) <= 1.0
}

test "a center that's on the line keeps the dolphin's side" {
  (y, is_inside) = each((400.0, true), (399.995, true), (399.98, false))
  pose = held_at(500.0, y, each(0.0, 30.0, 180.0))
  trim = sound_trim(square(:gold), pose, shore())
  expect (lying(square(:gold), pose, trim.kept).center().y > 400.0) == is_inside
  expect area(trim.kept).is_near(200.0, 3.0)
}

test "a piece that isn't astride can't be trimmed" {
  y = each(100.0, 393.0, 407.0, 1e9)
  expect trimmed(square(:gold), held_at(500.0, y, 0.0), shore()) fails TrimRefusal.not_astride
}

test "all along the back, one nip leaves an edge within 1 mm of the outline" {
  set_time_limit(120s)
  (whole, flow) = (each(square(:basalt), triangle(), strip()), Dolphin(:leaping).flow)
  var count = 0
  for edge in flow.outline.edges().filter(it => is_on_back(it.from) and is_on_back(it.to)) {
    for i in 0..12 {
      at = edge.at(F64(i % 3) / 3.0) + edge.normal() * (1.5 * F64(i) - 8.0)
      pose = Pose { at, degrees: F64(37 * count + 11 * i) }
      if not is_astride(whole, pose, flow) { continue }
      trim = sound_trim(whole, pose, flow)
      expect trim.offcuts.size == 1 and new_edge_stray(whole, pose, flow, trim) <= 1.0
      count += 1
    }
  }

  expect count > 40
}

test "the new edge is within 1 mm where the outline bends a little, too" {
  (posture, pose) = each(
    (Posture.diving, held_at(601.88, 531.81, 275.0)),
    (Posture.rising, held_at(728.63, 470.55, 177.0)),
  )

  flow = Dolphin(posture).flow
  expect new_edge_stray(square(:gold), pose, flow, sound_trim(square(:gold), pose, flow)) <= 1.0
}

// The spots of a grid that fall in the tile.
fn spots_in(tile: Polygon, per_mm: Int) -> List<Point> {
  (center, side) = (tile.center(), 40 * per_mm)
  grid = List.filled_by(side * side, i => {
    center + (point(F64(i % side), F64(i / side)) - F64(side - 1) / 2.0) / F64(per_mm)
  })

  grid.filter(spot => tile.contains(spot))
}

// How many square millimeters of a tile lie on the same side as the center of the held piece.
fn on_own_side(tile: Polygon, pose: Pose, flow: Flow, per_mm: Int = 4) -> F64 {
  is_inside = keeps_inside(pose, flow)
  count = spots_in(tile, per_mm).count(spot => flow.outline.contains(spot) == is_inside)
  F64(count) / F64(per_mm * per_mm)
}

fn keeps_inside(pose: Pose, flow: Flow) -> Bool { flow.at(pose.at).level < 0.01 }

// The outline's corners are closest together on its tightest bends.
test "all round every dolphin, a square takes one nip and leaves no sliver" {
  set_time_limit(120s)
  flow = Dolphin(each(Posture.all)).flow
  for i, edge in flow.outline.edges() {
    for level in [-6.0, 0.0, 4.0] {
      pose = Pose { at: edge.from + edge.normal() * level, degrees: F64(29 * i) }
      if not is_astride(square(:teal), pose, flow) { continue }
      trim = sound_trim(square(:teal), pose, flow)
      own = on_own_side(square(:teal).outline_at(pose), pose, flow, per_mm: 1)
      expect trim.offcuts.size == 1 and area(trim.kept) > 0.55 * own
      expect [trim.kept, trim.offcuts[0]].all(part => part.shape.polygon().thickness() >= 2.5)
    }
  }
}

test "one trim is enough for any piece, wherever it lies" (
  posture: Posture,
  cuts: List<(u8, i8)>,
  along: u16,
  level: i8,
  degrees: i16,
) {
  set_time_limit(120s)
  var whole = square(:coral)
  for (turn, offset) in cuts {
    from = whole.shape.center() + heading(F64(turn)).perpendicular() * F64(offset % 8)
    whole = (whole.nipped(Segment { from, to: from + heading(F64(turn)) }) catch _ { continue }).0
  }

  flow = Dolphin(posture).flow
  edge = flow.outline.edges()[Int(along) % flow.outline.corners.size]
  at = edge.at(F64(along % 7) / 7.0) + edge.normal() * (F64(level) / 12.0)
  pose = Pose { at, degrees: F64(degrees) }
  if is_astride(whole, pose, flow) {
    _ = sound_trim(whole, pose, flow)
  } else {
    expect trimmed(whole, pose, flow) fails TrimRefusal.not_astride
  }
}

test "a long piece with both ends over a tip takes two nips, each with its offcut" {
  (whole, pose) =
    each((triangle(), held_at(50.6, 521.7, 216.0)), (strip(), held_at(641.8, 446.9, 351.0)))

  flow = Dolphin(:leaping).flow
  trim = sound_trim(whole, pose, flow)
  expect trim.offcuts.size == 2
    and area(trim.kept) > 0.7 * on_own_side(whole.outline_at(pose), pose, flow)
}

// Only a save that's been tampered with has a piece like this.
test "a slab that's wider than the figure is trimmed all round" {
  slab = piece_around(corners_at([(0, 0), (40_000, 0), (40_000, 3000), (0, 3000)]))
  trim = trimmed(slab, held_at(500.0, 350.0, 0.0), disk())
  expect trim.offcuts.size == 2 and area(trim.kept).is_near(6000.0, 60.0)
}

// Cut on the line, this corner would be a chip 2.3 mm thick.
test "a trim cuts a little deeper sooner than leave a sliver" {
  pose = held_at(500.0, 410.08, 180.0)
  trim = sound_trim(triangle(), pose, shore())
  expect trim.offcuts[0].shape.polygon().thickness() >= 2.5
  expect new_edge_stray(triangle(), pose, shore(), trim) <= 1.0
}

test "a piece too slender for any other nip is still trimmed, and its sliver is kept" {
  trim = sound_trim(splinter(), held_at(500.0, 401.0, 90.0), shore())
  expect trim.offcuts.size == 1 and trim.offcuts[0].shape.polygon().thickness() < 2.5
}

test "over a fin's tip, a trim keeps most of the stone on the center's side" {
  (posture, whole, pose, least) = each(
    (Posture.diving, triangle(), held_at(96.0, 359.0, 175.0), 70.0),
    (Posture.rising, square(:basalt), held_at(700.0, 480.0, 173.0), 228.0),
  )

  flow = Dolphin(posture).flow
  kept = lying(whole, pose, sound_trim(whole, pose, flow).kept)
  expect keeps_inside(pose, flow) and on_own_side(kept.polygon(), pose, flow) >= least
}

// The slow way: from each direction, a part grows until it's over 3 mm deep on both sides.
fn most_kept_by_any_nip(tile: Polygon, flow: Flow, is_inside: Bool) -> F64 {
  rim = tile.edges().flat_map(edge => List.filled_by(100, i => edge.at(F64(i) / 100.0)))
  inner = spots_in(tile, 4)
  levels = (inner + rim).map(spot => (spot, flow.at(spot).level))
  deep = [-1.0, 1.0].map(side => Polygon {
    corners: levels.filter(it => side * it.1 > 3.0).map(it => it.0),
  })

  own = inner.filter(spot => flow.outline.contains(spot) == is_inside)
  var most = 0
  for degrees in 0..360 by 3 {
    over = heading(F64(degrees))
    limit = max(-deep[0].reach(-over), -deep[1].reach(-over))
    most = max(most, own.count(spot => spot.dot(over) < limit))
  }

  F64(most) / 16.0
}

fn expect_thrifty_trim(whole: Piece, pose: Pose, flow: Flow) {
  kept = lying(whole, pose, sound_trim(whole, pose, flow).kept).polygon()
  best = most_kept_by_any_nip(whole.outline_at(pose), flow, keeps_inside(pose, flow))
  expect on_own_side(kept, pose, flow) >= 2.0 / 3.0 * best
}

test "where the best nip leaves a part that's mostly across, further nips keep the center's side" {
  whole = piece_around(corners_at([(0, -1000), (1000, -1000), (0, 1000)]))
  pose = held_at(558.79, 564.66, 315.6)
  expect_thrifty_trim(whole, pose, Dolphin(:diving).flow)
}

// Cut deep enough to leave no sliver, this chip would lose over a third of its own side.
test "on a gentle curve, a chip keeps its two thirds, with its new edge still within 1 mm" {
  whole = piece_around(corners_at([(82, 1000), (-575, 1000), (-26, 424)]))
  pose = held_at(253.87, 440.58, 252.7)
  flow = Dolphin(:rising).flow
  expect_thrifty_trim(whole, pose, flow)
  expect new_edge_stray(whole, pose, flow, trimmed(whole, pose, flow)) <= 1.0
}

// Fins' tips and the notches beside them are where the outline turns by over 40° in two edges.
fn tight_edges(flow: Flow) -> List<Segment> {
  edges = flow.outline.edges()
  tight = List.filled_by(edges.size, i => i).filter(i => {
    edges[(i + edges.size - 1) % edges.size].direction()
        .dot(edges[(i + 1) % edges.size].direction())
      < 0.77
  })

  tight.map(i => edges[i])
}

test "on any tight bend, a trim keeps two thirds as much of its own side as the best nip" (
  seed: u16,
) {
  set_time_limit(120s)
  var rng = random.new(seed), whole = square(:coral)
  for _ in 0..rng.below(3) {
    from = whole.shape.center()
    whole = (whole.nipped(Segment { from, to: from + heading(360.0 * rng.float()) }) catch _ {
      continue
    }).0
  }

  flow = Dolphin(Posture.all[rng.below(3)]).flow
  edges = tight_edges(flow)
  edge = edges[rng.below(edges.size)]
  for _ in 0..6 {
    at = edge.at(rng.float()) + edge.normal() * (12.0 * rng.float() - 6.0)
    pose = Pose { at, degrees: 360.0 * rng.float() }
    if is_astride(whole, pose, flow) { expect_thrifty_trim(whole, pose, flow) }
  }
}
