// Of the stone on the center's side, a trim keeps two thirds as much as the best single nip would.
// This is the way to trim where following the outline would keep less, as it can on a tight bend.
import ./piece { Piece }
import ./plane { Polygon }
import ./shape { Shape }
import ./trim_job { Cut, Job, directions }

// This is a little over two thirds, since the search for the best nip isn't exact.
const share_of_best = 0.7

// How much of the center's side a trim has to keep, if this part has less.
pub fn area_owed(job: Job, kept: Piece) -> F64? {
  (rim, area) = (job.rim(job.whole), own_area(job, job.rim(kept)))

  // No nip keeps more than there is, which is the quicker thing to find out.
  if area >= share_of_best * own_area(job, rim) { return none }
  best = shallowest_cuts(job, rim).map(cut => own_area(job, cut.remainder(rim))).max()
    else panic("there are cuts")
  if area >= share_of_best * best { none } else { share_of_best * best }
}

// How much deeper than it has to a cut may go, to follow the outline or to leave no sliver.
const setbacks = [0.05, 0.5, 1.0, 1.5, 2.0, 2.5, 3.0, 3.5]

// This is none if no cut that it tries would end the job and keep this much of the center's side.
pub fn thriftiest_cut(job: Job, part: Piece, area: F64) -> Cut? {
  rim = job.rim(part)
  cuts = shallowest_cuts(job, rim)
    .flat_map(cut => setbacks.map(setback => Cut { ..cut, limit: cut.limit - setback }))
    .filter(cut => own_area(job, cut.remainder(rim)) >= area)
  job.candidates(part, cuts).min_by(it => (it.flaws, -net_area(job, it.cut.remainder(rim))))?.cut
}

// Each of these halves the doubt about how deep a cut has to go.
const halvings = 10

// In each direction, the cut that takes off just enough to leave a part that isn't astride.
fn shallowest_cuts(job: Job, rim: Polygon) -> List<Cut> {
  directions().map(over => {
    var clear = -rim.reach(-over), astride = rim.reach(over)
    for _ in 0..halvings {
      limit = (clear + astride) / 2.0
      is_astride =
        Shape.nearest(rim.clipped(over, limit)) is some(left) and job.flow.is_astride(left)
      if is_astride { astride = limit } else { clear = limit }
    }

    Cut { over, limit: clear }
  })
}

// How much of a part lies on the side to keep. A cut may leave nothing, or a mere point.
fn own_area(job: Job, part: Polygon) -> F64 {
  shape = Shape.nearest(part) else return 0.0
  rim = shape.polygon()
  var inside = job.flow.outline
  for edge in rim.edges() {
    inside = inside.clipped(edge.normal(), edge.from.dot(edge.normal()))
  }

  if job.side < 0.0 { inside.area() } else { rim.area() - inside.area() }
}

// The same, less what lies across.
fn net_area(job: Job, part: Polygon) -> F64 { 2.0 * own_area(job, part) - part.area() }
