// A piece that's being trimmed, and how both ways of trimming make a cut and judge it.
import ./flow { Flow, side_of }
import ./piece { NipRefusal, Piece, Pose, least_thickness }
import ./plane { Point, Polygon, Segment, heading }

// `side` is the one to keep: 1 for the sea's, or -1 for the dolphin's.
pub data Job { whole: Piece, pose: Pose, flow: Flow, side: F64 }

// A center that's this close to the outline is on it, since corners are no more exact.
const on_the_line = 0.01

pub fn Job.new(whole: Piece, pose: Pose, flow: Flow) -> Job {
  Job { whole, pose, flow, side: side_of(flow.at(pose.at).level - on_the_line) }
}

// A part's rim on the floor, rounded as the close view will judge it.
pub fn Job.rim(self, part: Piece) -> Polygon {
  lying = part.placed(@whole.pose_of_part(@pose, part)) else fail NipRefusal.too_thin
  lying.shape.polygon()
}

pub fn Job.overhang(self, part: Piece) -> Point? { @flow.overhang(@rim(part), -@side) }

// How far a spot lies across the outline, which is negative on the side to keep.
pub fn Job.depth(self, spot: Point) -> F64 { -@side * @flow.at(spot).level }

// This takes off whatever reaches past `limit` along the unit vector `over`.
pub data Cut { over: Point, limit: F64 }

pub fn Cut.remainder(self, rim: Polygon) -> Polygon { rim.clipped(@over, @limit) }

const degrees_between_cuts = 2

pub fn directions() -> List<Point> {
  List.filled_by(360 / degrees_between_cuts, i => heading(F64(i * degrees_between_cuts)))
}

// The cut that follows the outline where it's nearest to a spot.
pub fn Job.tangent_by(self, spot: Point) -> Cut {
  over = @flow.at(spot).outward() * -@side
  Cut { over, limit: spot.dot(over) - @depth(spot) }
}

// The offcut comes second.
pub fn Job.nip(self, part: Piece, cut: Cut) -> (Piece, Piece) {
  from = @whole.point_under(@pose, cut.over * cut.limit)
  to = @whole.point_under(@pose, cut.over * cut.limit + cut.over.perpendicular())
  part.parted(Segment { from, to })
}

// A cut that needs no other after it. `stray` is how far its new edge gets from the outline.
pub data Candidate { cut: Cut, stray: F64, flaws: Flaws }

// What a trim avoids if it can. These compare in order, so it leaves a sliver sooner than stray.
pub data Flaws is Ordered { strays: Bool, leaves_sliver: Bool }

// A new edge this close to the outline is as good as on it.
const close_enough = 1.0

// No cut is worth making that keeps less of the piece than this.
const least_share = 0.15

// Those of the cuts that would end the job.
pub fn Job.candidates(self, part: Piece, cuts: [Cut]) -> List<Candidate> {
  least_area = least_share * @rim(part).area()
  cuts.filter_map(cut => {
    (kept, offcut) = @nip(part, cut) catch _ { return none }
    rim = @rim(kept) catch _ { return none }
    if rim.area() < least_area or not @is_on_its_side(rim) { return none }

    stray = @stray(rim, cut)
    flaws = Flaws {
      strays: stray > close_enough,
      leaves_sliver: is_sliver(kept) or is_sliver(offcut),
    }

    some(Candidate { cut, stray, flaws })
  })
}

fn Job.is_on_its_side(self, rim: Polygon) -> Bool {
  @depth(rim.center()) < 0.0 and @flow.overhang(rim, -@side) is none
}

fn is_sliver(part: Piece) -> Bool { part.shape.polygon().thickness() < least_thickness }

fn Job.stray(self, kept: Polygon, cut: Cut) -> F64 {
  edges = kept.edges()
  new_edge = edges.max_by(edge => edge.normal().dot(cut.over)) else panic("a shape has edges")
  spots_along(new_edge).map(spot => @depth(spot).abs()).max() else panic("an edge has a length")
}

const mm_between_spots = 0.2

pub fn spots_along(edge: Segment) -> List<Point> {
  count = (edge.length() / mm_between_spots).ceil().to_int_clamped()
  List.filled_by(count, i => edge.at(F64(i) / F64(count)))
}
