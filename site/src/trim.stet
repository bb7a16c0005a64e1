// Nips a held piece back to the outline, so that it no longer lies astride.
import ./flow { Flow, side_of }
import ./piece { NipRefusal, Piece, Pose, least_thickness }
import ./plane { Point, Polygon, Segment, distance, heading }

// A center that's this close to the outline is on it, since corners are no more exact.
const on_the_line = 0.01

// Cutting a piece and placing it each round its corners, which together moves none this far.
const rounding = 0.05

// How far a cut may leave stone over the outline. Where that's straight, the second follows it. The
// first can make an offcut thick enough, and the rest save stone on a tight bend.
const overhangs = [-0.7, -0.1, 0.5, 1.2, 2.0, 2.7]
const degrees_between_cuts = 2
const mm_between_spots = 0.2

// A new edge this close to the outline is as good as on it.
const close_enough = 1.0

// No cut is worth making that keeps less of the piece than this.
const least_share = 0.15

// There's one offcut for each nip. The kept part is held in `whole.pose_of_part(pose, kept)`.
pub data Trimmed { kept: Piece, offcuts: List<Piece> }

// This is one nip wherever one will do. A long piece with both ends over a fin's tip takes more.
pub fn trimmed(whole: Piece, pose: Pose, flow: Flow) -> Trimmed {
  claim if succeeds {
    whole.placed(pose) is some(held) and flow.is_astride(held.shape)
  }

  claim if succeeds { is_well_trimmed(whole, pose, result.kept, flow) }
  claim if succeeds { result.kept.stone == whole.stone }
  claim if succeeds {
    every offcut in result.offcuts { offcut.stone == whole.stone }
  }

  before = whole.placed(pose) else fail NipRefusal.not_astride
  if not flow.is_astride(before.shape) { fail NipRefusal.not_astride }

  side = side_of(flow.at(pose.at).level - on_the_line)
  job = Job { whole, pose, flow, side }
  var kept = whole, offcuts = List<Piece>()
  while job.overhang(kept) is some(spot) {
    nip = job.closest_nip(kept) else job.nip(kept, job.tangent_by(spot))
    offcuts.push(nip.offcut)
    kept = nip.kept
  }

  if not lies_within(job.rim(kept), before.shape.polygon()) { panic("a trim only takes stone off") }
  Trimmed { kept, offcuts }
}

// The kept part isn't astride where it lies, and is within the space that the whole took up.
pub spec fn is_well_trimmed(whole: Piece, pose: Pose, kept: Piece, flow: Flow) -> Bool {
  whole.placed(pose) is some(before)
    and kept.placed(whole.pose_of_part(pose, kept)) is some(after)
    and not flow.is_astride(after.shape)
    and lies_within(after.shape.polygon(), before.shape.polygon())
}

// The space is convex, so a rim is in it if its corners are.
fn lies_within(rim: Polygon, space: Polygon) -> Bool {
  rim.corners.all(spot => space.contains(spot) or distance(space.nearest(spot).0, spot) <= rounding)
}

// `side` is the one to keep: 1 for the sea's, or -1 for the dolphin's.
data Job { whole: Piece, pose: Pose, flow: Flow, side: F64 }

// This takes off whatever reaches past `limit` along the unit vector `over`.
data Cut { over: Point, limit: F64 }

data Nip { cut: Cut, kept: Piece, offcut: Piece }

// A part's rim on the floor, rounded as the close view will judge it.
fn Job.rim(self, part: Piece) -> Polygon {
  lying = part.placed(@whole.pose_of_part(@pose, part)) else fail NipRefusal.too_thin
  lying.shape.polygon()
}

fn Job.overhang(self, part: Piece) -> Point? { @flow.overhang(@rim(part), -@side) }

// How far a spot lies across the outline, which is negative on the side to keep.
fn Job.depth(self, spot: Point) -> F64 { -@side * @flow.at(spot).level }

// The cut that follows the outline where it's nearest to a spot.
fn Job.tangent_by(self, spot: Point) -> Cut {
  over = @flow.at(spot).outward() * -@side
  Cut { over, limit: spot.dot(over) - @depth(spot) }
}

fn Job.nip(self, part: Piece, cut: Cut) -> Nip {
  from = @whole.point_under(@pose, cut.over * cut.limit)
  to = @whole.point_under(@pose, cut.over * cut.limit + cut.over.perpendicular())
  (kept, offcut) = part.parted(Segment { from, to })
  Nip { cut, kept, offcut }
}

// Of the nips that finish the job, the one that best follows the outline. It leaves a sliver only
// if the others do too, or stray from the outline where it doesn't.
fn Job.closest_nip(self, part: Piece) -> Nip? {
  rim = @rim(part)
  spots = rim.edges().flat_map(spots_along) + @flow.outline.corners.filter(it => rim.contains(it))
  depths = spots.map(spot => (spot, @depth(spot)))

  var best: Nip? = none, least = (true, true, F64.infinity())
  for overhang in overhangs {
    across = depths.filter(((_, depth)) => depth > overhang).map(((spot, _)) => spot)
    cut = thriftiest_cut(rim, across)
    nip = @nip(part, cut) catch _ { continue }
    if not @is_finished_by(nip, rim) { continue }
    stray = @stray(nip)
    faults = (stray > close_enough, is_sliver(nip.kept) or is_sliver(nip.offcut), stray)
    if faults < least { (best, least) = (nip, faults) }
  }

  best
}

// The cut that takes off all these spots, and as little else as it can.
fn thriftiest_cut(rim: Polygon, spots: List<Point>) -> Cut {
  cloud = Polygon { corners: spots }
  cuts = List.filled_by(360 / degrees_between_cuts, i => {
    over = heading(F64(i * degrees_between_cuts))
    Cut { over, limit: -cloud.reach(-over) }
  })

  cuts.max_by(cut => rim.clipped(cut.over, cut.limit).area()) else panic("there are cuts")
}

fn Job.is_finished_by(self, nip: Nip, before: Polygon) -> Bool {
  rim = @rim(nip.kept) catch _ { return false }
  rim.area() >= least_share * before.area()
    and @depth(rim.center()) < 0.0
    and @flow.overhang(rim, -@side) is none
}

// How far the new edge gets from the outline.
fn Job.stray(self, nip: Nip) -> F64 {
  edges = @rim(nip.kept).edges()
  new_edge = edges.max_by(edge => edge.normal().dot(nip.cut.over)) else panic("a shape has edges")
  spots_along(new_edge).map(spot => @depth(spot).abs()).max() else panic("an edge has a length")
}

fn is_sliver(part: Piece) -> Bool { part.shape.polygon().thickness() < least_thickness }

fn spots_along(edge: Segment) -> List<Point> {
  count = (edge.length() / mm_between_spots).ceil().to_int_clamped()
  List.filled_by(count, i => edge.at(F64(i) / F64(count)))
}
