// Works out the tiles that would cover the rest of the floor.
import ./course { pitch }
import ./cutter { adds_sound_tiles, is_sound }
import ./design
import ./dolphin { Dolphin }
import ./eye { Eye }
import ./floor { Floor }
import ./flow { side_of }
import ./narrow_rows { Seat }
import ./piece { Piece, Stone, square_side }
import ./plane { Point, Polygon, Segment, distance, point, rectangle }

// A hole gets a piece if some spot in it is this far from every tile.
const smallest_hole = 1.7
const soundings_per_pitch = 9

type Job {
  start: ProofOnly<Floor>,
  trial: Floor,
  dolphin: Dolphin,
  spared: List<Segment>,
  narrow: List<Seat>,
}
  claim adds_sound_tiles(@start, @trial, @dolphin.flow)

// The spared gaps stay open, so that finishing doesn't hide the player's own faults.
pub fn rest_of(laid: Floor, dolphin: Dolphin, spared: [Segment]) -> List<Piece> {
  claim every next in result {
    laid.has_room_for(next.shape) and is_sound(next.shape, dolphin.flow)
  }

  narrow = narrow_rows.seats(laid, dolphin.flow)
  var job = Job { start: proof_only(laid), trial: laid, dolphin, spared, narrow }
  job.set_eye()
  for lane in dolphin.lanes() { job.fill_lane(lane) }
  for top in 0..floor.height by pitch.to_int_clamped() {
    for left in 0..floor.width by pitch.to_int_clamped() {
      job.plug_holes(point(F64(left), F64(top)))
    }
  }

  job.trial.tiles[laid.tiles.size..].map(tile => tile.piece)
}

fn Job.set_eye(edit self) {
  Eye { pupil, rim } = Eye(@dolphin)
  @lay(@fitted(pupil), stone: :basalt)
  for whole in rim { @lay(@fitted(whole), stone: :marble) }
}

fn Job.fill_lane(edit self, lane: Int) {
  for route in narrow_rows.routes_along(lane, @narrow, @dolphin.flow) {
    bare = route.filter(station => @trial.index_at(station.at) is none)
    for stretch in course.stretches(bare) {
      for whole in cutter.keystones(stretch, @dolphin.flow) { @lay(@fitted(whole)) }
    }
  }
}

// Fills what the rows have left of one small square of the bed, starting with its widest hole.
fn Job.plug_holes(edit self, top_left: Point) {
  (middle, reach) = (top_left + pitch / 2.0, pitch / 2.0 + smallest_hole)
  var obstacles = @obstacles_near(middle, reach)
  open = soundings_in(top_left).filter(spot => is_in_hole(spot, obstacles))
  for spot in open.sorted_by(spot => -room_at(spot, obstacles)) {
    if not is_in_hole(spot, obstacles) { continue }
    whole = rectangle(spot, @dolphin.flow.at(spot).direction, square_side, square_side)
    @lay(@fitted(whole, keep: spot))
    obstacles = @obstacles_near(middle, reach)
  }
}

fn soundings_in(top_left: Point) -> List<Point> {
  step = pitch / F64(soundings_per_pitch)
  List.filled_by(soundings_per_pitch * soundings_per_pitch, i => {
    top_left + (point(F64(i % soundings_per_pitch), F64(i / soundings_per_pitch)) + 0.5) * step
  })
}

// Most spots are under a tile, which is the quicker thing to find out.
fn is_in_hole(spot: Point, obstacles: [Polygon]) -> Bool {
  not obstacles.any(obstacle => obstacle.contains(spot))
    and room_at(spot, obstacles) >= smallest_hole
}

fn room_at(spot: Point, obstacles: [Polygon]) -> F64 {
  var least = F64.infinity()
  for obstacle in obstacles { least = min(least, distance(obstacle.nearest(spot).0, spot)) }
  least
}

fn Job.obstacles_near(self, spot: Point, reach: F64) -> List<Polygon> {
  gaps = @spared.filter(gap => distance(gap.at(0.5), spot) < 2.0 * reach + square_side)
  @trial.outlines_near(spot, reach)
    + gaps.map(gap => rectangle(gap.at(0.5), gap.direction(), gap.length(), square_side))
}

// Cuts a tile clear of its neighbors, and back to its own side of the dolphin's outline.
fn Job.fitted(self, whole: Polygon, keep: Point? = none) -> Polygon {
  spot = keep else whole.center()
  clear = cutter.cut_clear(whole, @obstacles_near(spot, pitch), keep: keep)
  cutter.cut_back(clear, @dolphin.flow, side_of(@dolphin.flow.at(spot).level))
}

fn Job.lay(edit self, outline: Polygon, stone: Stone? = none) {
  is_behind_edging = narrow_rows.is_behind_edging(outline, @narrow, @dolphin.flow)
  color = stone else design.stone_at(@dolphin, outline.center(), is_behind_edging: is_behind_edging)
  @trial.lay_for_page([cutter.sound_piece(outline, color, @dolphin.flow) else return])
}
