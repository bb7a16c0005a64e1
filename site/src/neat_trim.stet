// The usual way to trim, which keeps the new edge as close to the outline as it can.
import ./piece { Piece }
import ./plane { Point, Polygon }
import ./trim_job { Cut, Job, directions, spots_along }

// A cut is tried for each of these overhangs, which is how far it may leave stone over the outline.
const overhangs = [to_thicken_the_offcut, to_follow_a_straight_outline] + to_save_stone_on_a_bend
const to_thicken_the_offcut = -0.7
const to_follow_a_straight_outline = -0.1
const to_save_stone_on_a_bend: List<F64> = [0.5, 1.2, 2.0, 2.7]

// This is none if no cut that it tries would end the job.
pub fn neatest_cut(job: Job, part: Piece) -> Cut? {
  candidates = job.candidates(part, cuts_along_outline(job, job.rim(part)))
  candidates.min_by(it => (it.flaws, it.stray))?.cut
}

fn cuts_along_outline(job: Job, rim: Polygon) -> List<Cut> {
  spots =
    rim.edges().flat_map(spots_along) + job.flow.outline.corners.filter(it => rim.contains(it))
  depths = spots.map(spot => (spot, job.depth(spot)))
  overhangs.map(overhang => {
    cut_taking_off(depths.filter(((_, depth)) => depth > overhang).map(((spot, _)) => spot), rim)
  })
}

// The cut that takes off all these spots, and as little else as it can.
fn cut_taking_off(spots: List<Point>, rim: Polygon) -> Cut {
  cloud = Polygon { corners: spots }
  cuts = directions().map(over => Cut { over, limit: -cloud.reach(-over) })
  cuts.max_by(cut => cut.remainder(rim).area()) else panic("there are cuts")
}
