// Nips a held piece back to the outline, so that it no longer lies astride.
import ./flow { Flow, side_of }
import ./piece { NipRefusal, Piece, Pose, least_thickness }
import ./plane { Point, Polygon, Segment, distance, heading }
import ./shape { Shape }

// A trim is also refused if one of its nips is.
pub type TrimRefusal = not_astride

// A center that's this close to the outline is on it, since corners are no more exact.
const on_the_line = 0.01

// Cutting a piece and placing it each round its corners, which together moves none this far.
const rounding = 0.05

// How far a cut may leave stone over the outline. Where that's straight, the second follows it. The
// first can make an offcut thick enough, and the rest save stone on a tight bend.
const overhangs = [-0.7, -0.1, 0.5, 1.2, 2.0, 2.7]
const degrees_between_cuts = 2
const mm_between_spots = 0.2

// A new edge this close to the outline is as good as on it.
const close_enough = 1.0

// No cut is worth making that keeps less of the piece than this.
const least_share = 0.15

// A trim keeps two thirds as much of the stone on its side as the best single nip would. This asks
// a little more, since that nip is only looked for in so many directions, and to so many halvings.
const share_of_best = 0.7
const halvings = 10

// How much deeper than it has to a cut may go, to follow the outline or to leave no sliver.
const setbacks = [0.05, 0.5, 1.0, 1.5, 2.0, 2.5, 3.0, 3.5]

// There's one offcut for each nip. The kept part is held in `whole.pose_of_part(pose, kept)`.
pub data Trimmed { kept: Piece, offcuts: List<Piece> }

// This is one nip wherever one will do. A long piece with both ends over a fin's tip takes more.
pub fn trimmed(whole: Piece, pose: Pose, flow: Flow) -> Trimmed {
  claim if succeeds {
    whole.placed(pose) is some(held) and flow.is_astride(held.shape)
  }

  claim if succeeds { is_well_trimmed(whole, pose, result.kept, flow) }
  claim if succeeds { result.kept.stone == whole.stone }
  claim if succeeds {
    every offcut in result.offcuts { offcut.stone == whole.stone }
  }

  before = whole.placed(pose) else fail TrimRefusal.not_astride
  if not flow.is_astride(before.shape) { fail TrimRefusal.not_astride }

  side = side_of(flow.at(pose.at).level - on_the_line)
  job = Job { whole, pose, flow, side }
  var trim = job.trim(:neatness)
  if job.area_owed(trim.kept) is some(area) { trim = job.trim(:keeping(area)) }
  if not lies_within(job.rim(trim.kept), before.shape.polygon()) {
    panic("a trim only takes stone off")
  }

  trim
}

// The kept part isn't astride where it lies, and is within the space that the whole took up.
pub spec fn is_well_trimmed(whole: Piece, pose: Pose, kept: Piece, flow: Flow) -> Bool {
  whole.placed(pose) is some(before)
    and kept.placed(whole.pose_of_part(pose, kept)) is some(after)
    and not flow.is_astride(after.shape)
    and lies_within(after.shape.polygon(), before.shape.polygon())
}

// The space is convex, so a rim is in it if its corners are.
fn lies_within(rim: Polygon, space: Polygon) -> Bool {
  rim.corners.all(spot => space.contains(spot) or distance(space.nearest(spot).0, spot) <= rounding)
}

// `side` is the one to keep: 1 for the sea's, or -1 for the dolphin's.
data Job { whole: Piece, pose: Pose, flow: Flow, side: F64 }

// This takes off whatever reaches past `limit` along the unit vector `over`.
data Cut { over: Point, limit: F64 }

fn Cut.remainder(self, rim: Polygon) -> Polygon { rim.clipped(@over, @limit) }

fn directions() -> List<Point> {
  List.filled_by(360 / degrees_between_cuts, i => heading(F64(i * degrees_between_cuts)))
}

data Nip { cut: Cut, kept: Piece, offcut: Piece }

// Following the outline can waste stone on a tight bend, and then the aim is to keep so many square
// millimeters of the center's side.
type Aim = neatness | keeping(F64)

fn Job.trim(self, aim: Aim) -> Trimmed {
  var kept = @whole, offcuts = List<Piece>()
  while @overhang(kept) is some(spot) {
    nip = @last_nip(kept, aim) else @nip(kept, @tangent_by(spot))
    offcuts.push(nip.offcut)
    kept = nip.kept
  }

  Trimmed { kept, offcuts }
}

// How much of the center's side a trim has to keep, if this part has less.
fn Job.area_owed(self, kept: Piece) -> F64? {
  (rim, area) = (@rim(@whole), @own_area(@rim(kept)))

  // No nip keeps more than there is, which is the quicker thing to find out.
  if area >= share_of_best * @own_area(rim) { return none }
  best = @shallowest_cuts(rim).map(cut => @own_area(cut.remainder(rim))).max()
    else panic("there are cuts")
  if area >= share_of_best * best { none } else { share_of_best * best }
}

// How much of a part lies on the side to keep. A cut may leave nothing, or a mere point.
fn Job.own_area(self, part: Polygon) -> F64 {
  shape = Shape.nearest(part) else return 0.0
  rim = shape.polygon()
  var inside = @flow.outline
  for edge in rim.edges() {
    inside = inside.clipped(edge.normal(), edge.from.dot(edge.normal()))
  }

  if @side < 0.0 { inside.area() } else { rim.area() - inside.area() }
}

// The same, less what lies across.
fn Job.net_area(self, part: Polygon) -> F64 { 2.0 * @own_area(part) - part.area() }

// A part's rim on the floor, rounded as the close view will judge it.
fn Job.rim(self, part: Piece) -> Polygon {
  lying = part.placed(@whole.pose_of_part(@pose, part)) else fail NipRefusal.too_thin
  lying.shape.polygon()
}

fn Job.overhang(self, part: Piece) -> Point? { @flow.overhang(@rim(part), -@side) }

// How far a spot lies across the outline, which is negative on the side to keep.
fn Job.depth(self, spot: Point) -> F64 { -@side * @flow.at(spot).level }

// The cut that follows the outline where it's nearest to a spot.
fn Job.tangent_by(self, spot: Point) -> Cut {
  over = @flow.at(spot).outward() * -@side
  Cut { over, limit: spot.dot(over) - @depth(spot) }
}

fn Job.nip(self, part: Piece, cut: Cut) -> Nip {
  from = @whole.point_under(@pose, cut.over * cut.limit)
  to = @whole.point_under(@pose, cut.over * cut.limit + cut.over.perpendicular())
  (kept, offcut) = part.parted(Segment { from, to })
  Nip { cut, kept, offcut }
}

// Of the nips that finish the job, the one that best meets the aim. It leaves a sliver only if the
// others do too, or stray from the outline where it doesn't.
fn Job.last_nip(self, part: Piece, aim: Aim) -> Nip? {
  rim = @rim(part)
  cuts = if aim is :keeping(area) { @cuts_keeping(rim, area) } else { @neat_cuts(rim) }
  var best: Nip? = none, least = (true, true, F64.infinity())
  for cut in cuts {
    nip = @nip(part, cut) catch _ { continue }
    if not @is_finished_by(nip, rim) { continue }
    stray = @stray(nip)
    miss = if aim is :keeping(_) { -@net_area(cut.remainder(rim)) } else { stray }
    faults = (stray > close_enough, is_sliver(nip.kept) or is_sliver(nip.offcut), miss)
    if faults < least { (best, least) = (nip, faults) }
  }

  best
}

fn Job.neat_cuts(self, rim: Polygon) -> List<Cut> {
  spots = rim.edges().flat_map(spots_along) + @flow.outline.corners.filter(it => rim.contains(it))
  depths = spots.map(spot => (spot, @depth(spot)))
  overhangs.map(overhang => {
    thriftiest_cut(rim, depths.filter(((_, depth)) => depth > overhang).map(((spot, _)) => spot))
  })
}

fn Job.cuts_keeping(self, rim: Polygon, area: F64) -> List<Cut> {
  @shallowest_cuts(rim)
    .flat_map(cut => setbacks.map(setback => Cut { ..cut, limit: cut.limit - setback }))
    .filter(cut => @own_area(cut.remainder(rim)) >= area)
}

// In each direction, the cut that takes off just enough to leave a part that isn't astride.
fn Job.shallowest_cuts(self, rim: Polygon) -> List<Cut> {
  directions().map(over => {
    var clear = -rim.reach(-over), astride = rim.reach(over)
    for _ in 0..halvings {
      limit = (clear + astride) / 2.0
      is_astride = Shape.nearest(rim.clipped(over, limit)) is some(left) and @flow.is_astride(left)
      if is_astride { astride = limit } else { clear = limit }
    }

    Cut { over, limit: clear }
  })
}

// The cut that takes off all these spots, and as little else as it can.
fn thriftiest_cut(rim: Polygon, spots: List<Point>) -> Cut {
  cloud = Polygon { corners: spots }
  cuts = directions().map(over => Cut { over, limit: -cloud.reach(-over) })
  cuts.max_by(cut => cut.remainder(rim).area()) else panic("there are cuts")
}

fn Job.is_finished_by(self, nip: Nip, before: Polygon) -> Bool {
  rim = @rim(nip.kept) catch _ { return false }
  rim.area() >= least_share * before.area()
    and @depth(rim.center()) < 0.0
    and @flow.overhang(rim, -@side) is none
}

// How far the new edge gets from the outline.
fn Job.stray(self, nip: Nip) -> F64 {
  edges = @rim(nip.kept).edges()
  new_edge = edges.max_by(edge => edge.normal().dot(nip.cut.over)) else panic("a shape has edges")
  spots_along(new_edge).map(spot => @depth(spot).abs()).max() else panic("an edge has a length")
}

fn is_sliver(part: Piece) -> Bool { part.shape.polygon().thickness() < least_thickness }

fn spots_along(edge: Segment) -> List<Point> {
  count = (edge.length() / mm_between_spots).ceil().to_int_clamped()
  List.filled_by(count, i => edge.at(F64(i) / F64(count)))
}
