// Nips a held piece back to the outline, so that it no longer lies astride.
import ./flow { Flow }
import ./neat_trim { neatest_cut }
import ./piece { Piece, Pose }
import ./plane { Polygon, distance }
import ./thrifty_trim { area_owed, thriftiest_cut }
import ./trim_job { Cut, Job }

// A trim is also refused if one of its nips is.
pub type TrimRefusal = not_astride

// There's one offcut for each nip. The kept part is held in `whole.pose_of_part(pose, kept)`.
pub data Trimmed { kept: Piece, offcuts: List<Piece> }

// This is one nip wherever one will do. It takes more if a long piece has both ends over a fin's
// tip, or if each nip that would clear the outline leaves too little of the piece, too little of
// the center's side, or a part whose center is across.
pub fn trimmed(whole: Piece, pose: Pose, flow: Flow) -> Trimmed {
  claim if succeeds {
    whole.placed(pose) is some(held) and flow.is_astride(held.shape)
  }

  claim if succeeds { is_well_trimmed(whole, pose, result.kept, flow) }
  claim if succeeds { result.kept.stone == whole.stone }
  claim if succeeds {
    every offcut in result.offcuts { offcut.stone == whole.stone }
  }

  before = whole.placed(pose) else fail TrimRefusal.not_astride
  if not flow.is_astride(before.shape) { fail TrimRefusal.not_astride }

  job = Job(whole, pose, flow)
  trim = neat_or_thrifty(job)
  if not lies_within(job.rim(trim.kept), before.shape.polygon()) {
    panic("a trim only takes stone off")
  }

  trim
}

// A trim follows the outline, unless that wastes too much stone. What it wastes is known only after
// its last nip, so the neat trim always has to be worked out.
fn neat_or_thrifty(job: Job) -> Trimmed {
  neat = nipped_clear(job, part => neatest_cut(job, part))
  area = area_owed(job, neat.kept) else return neat
  nipped_clear(job, part => thriftiest_cut(job, part, area))
}

// Until the search finds a cut that ends the job, each nip takes off a spot that overhangs.
fn nipped_clear<E>(job: Job, search: fn(Piece) -> Cut? fails E) -> Trimmed {
  var kept = job.whole, offcuts = List<Piece>()
  while job.overhang(kept) is some(spot) {
    (rest, offcut) = job.nip(kept, search(kept) else job.tangent_by(spot))
    offcuts.push(offcut)
    kept = rest
  }

  Trimmed { kept, offcuts }
}

// The kept part isn't astride where it lies, and is within the space that the whole took up.
pub spec fn is_well_trimmed(whole: Piece, pose: Pose, kept: Piece, flow: Flow) -> Bool {
  whole.placed(pose) is some(before)
    and kept.placed(whole.pose_of_part(pose, kept)) is some(after)
    and not flow.is_astride(after.shape)
    and lies_within(after.shape.polygon(), before.shape.polygon())
}

// Cutting a piece and placing it each round its corners, which together moves none this far.
const rounding = 0.05

// The space is convex, so a rim is in it if its corners are.
fn lies_within(rim: Polygon, space: Polygon) -> Bool {
  rim.corners.all(spot => space.contains(spot) or distance(space.nearest(spot).0, spot) <= rounding)
}
