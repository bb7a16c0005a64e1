// What the close view and the needle tell the player about a piece that isn't yet pressed in.
import ./flow { Flow }
import ./judge { judge }
import ./piece { Piece, Pose }
import ./plane { Point }
import ./work { Source, Work }

pub type Needle {
  pub readonly at: Point,
  pub readonly direction: Point,
  pub readonly degrees_off: Int,
  pub readonly is_straight: Bool,
  pub readonly is_astride: Bool,
}
  // The number that's shown never belies the word beside it.
  claim @is_straight == (@degrees_off <= 12)

// This reads the tile that a press would lay, since rounding its corners can change the verdict.
pub fn Needle.over(held: Piece, pose: Pose, flow: Flow) -> Needle? {
  shape = (try held.placed(pose)).shape
  at = shape.center()
  Needle {
    at,
    direction: flow.at(at).direction,
    degrees_off: rounded_up(flow.skew_of(shape)),
    is_straight: not flow.is_crooked(shape),
    is_astride: flow.is_astride(shape),
  }
}

fn rounded_up(degrees: F64) -> Int {
  claim (result > 12) == (degrees > 12.0)

  degrees.ceil().to_int_clamped(0, 45)
}

// The page never calls this. It's a function and not a lemma because a press edits the work.
pub fn foretells_the_judge(take work: Work, source: Source, pose: Pose, flow: Flow) -> Bool {
  require work.has(source)

  claim result

  shown = Needle.over(work.piece(source), pose, flow)
  before = judge(work.floor, flow)
  work.press(source, pose) catch _ { return true }
  needle = shown else return false
  after = judge(work.floor, flow)
  after.crooked.size - before.crooked.size == (if needle.is_straight { 0 } else { 1 })
    and after.astride.size - before.astride.size == (if needle.is_astride { 1 } else { 0 })
}
