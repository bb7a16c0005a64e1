// The piece that the player is holding, and what they can do with it.
import ./fitting
import ./floor
import ./grip { Grip }
import ./needle { Needle }
import ./piece { NipRefusal, Piece, Pose, QuickCut }
import ./plane { Point, Segment, point }
import ./session
import ./trim { TrimRefusal }
import ./work { Parts, PressRefusal, Source }

pub var source = Source.bowl(:basalt)
var grip = Grip()

// Whether the next click on the floor takes a tile up.
pub var is_lifting = false

// Why the last thing that the player tried didn't work.
pub var complaint: Text? = none

pub live piece = session.work.piece(@source)

pub live degrees = @grip.degrees
pub live aim = @grip.aim()

// A lifted or trimmed piece doesn't slide while it's held just as it lay, since that could spoil a
// tile that lay well, or push a trimmed piece back over the outline.
live is_unmoved = @grip.is_at_origin(@piece)

live fit = match @aim {
  none => none
  some(aim) if @is_unmoved => if fitting.fits(session.laid, @piece, aim) { aim } else { none }
  some(aim) => settled(@piece, aim)
}

// This is none while the piece isn't over the floor.
pub live pose = @fit else @aim
pub live has_room = @fit is not none
pub live can_press = not @grip.is_carried() and @has_room

// How the piece lies under the nippers, whether or not it's over the floor.
pub live bench_pose = @pose else Pose { at: point(0.0, 0.0), degrees: F64(@degrees) }

pub live needle = if @pose is some(pose) {
  Needle.over(@piece, pose, session.dolphin.flow)
} else {
  none
}

pub live can_trim = @needle is some(needle) and needle.is_astride

pub fn pick_up(chosen: Source) {
  @source = chosen
  @complaint = none
  @is_lifting = false
}

// This has to come before anything that replaces the tray, since the held piece may be in it.
pub fn take_fresh_square() {
  pick_up(:bowl(@piece.stone))
  withdraw()
}

pub fn undo() {
  if not session.can_undo { return }
  take_fresh_square()
  session.step_back()
}

pub fn redo() {
  if not session.can_redo { return }
  take_fresh_square()
  session.step_forward()
}

pub fn toggle_lifting() {
  withdraw()
  @is_lifting = not @is_lifting
}

// The tile stays over its place, as it lay, ready to be turned or nipped.
pub fn lift_at(spot: Point) {
  index = session.laid.index_at(spot) else {
    @complaint = "There's no tile there to lift."
    return
  }

  pick_up(session.lift(index) else return)
  @grip.turn_to(0)
  @grip.leave_lying(@piece, @piece.shape.center())
}

// Takes the piece away from the floor.
pub fn withdraw() {
  @grip.withdraw()
  @complaint = none
}

pub fn continue_row() {
  :ready(pieces) = session.outlook else return
  withdraw()
  _ = session.lay_for_page(pieces)
}

// A piece that's been lifted or trimmed under the pointer stays put until that moves, so a click
// lays it there.
pub fn follow_pointer(spot: Point, has_moved: Bool) {
  if has_moved or not @is_unmoved { @grip.carry_to(spot) }
}

pub fn stop_following() { @grip.stop_carrying() }

// A piece that isn't over the floor starts from the player's last tile, or the first white frame.
pub fn starting_spot() -> Point {
  last = session.laid.last_by_hand() else return session.dolphin.first_places()[0].center()
  session.laid.tiles[last].piece.shape.center()
}

pub fn nudge(by: Point) {
  from = @aim?.at else starting_spot()
  @grip.nudge_to((from + by).max(point(0.0, 0.0)).min(floor.size))
  (@complaint, @is_lifting) = (none, false)
}

pub fn turn_to(angle: Int) { @grip.turn_to(angle) }
pub fn turn_by(angle: Int) { turn_to(@degrees + angle) }

pub fn press() {
  place = @pose else return
  stone = @piece.stone
  _ = session.press(@source, place) catch refusal {
    @grip.rest_at(place.at)
    @complaint = why_not_pressed(refusal)
    return
  }

  pick_up(:bowl(stone))
  withdraw()
}

pub fn nip_quickly(cut: QuickCut) { nip(@piece.line_of(cut)) }

// Here the cut is drawn over the piece as it lies under the nippers.
pub fn nip_as_seen(cut: Segment) {
  from = @piece.point_under(@bench_pose, cut.from)
  nip(Segment { from, to: @piece.point_under(@bench_pose, cut.to) })
}

// The larger part stays in hand, unless only the smaller one fits where the piece was lying.
fn nip(cut: Segment) {
  (whole, place) = (@piece, @pose)
  outcome = session.nip(@source, cut) catch refusal {
    @complaint = why_not_nipped(refusal)
    return
  }

  Parts { larger, smaller } = outcome else return
  pick_up(larger)
  lying = place else return
  if not would_fit(whole, lying, larger) and would_fit(whole, lying, smaller) { pick_up(smaller) }
  @grip.rest_at(whole.pose_of_part(lying, @piece).at)
}

// The piece that's left stays in hand, where it lay. One that's off the floor lies astride nothing.
pub fn trim() {
  whole = @piece
  lying = @pose else {
    @complaint = why_not_trimmed(:not_astride)
    return
  }

  outcome = session.trim(@source, lying) catch refusal {
    @complaint = match refusal {
      TrimRefusal(reason) => why_not_trimmed(reason)
      NipRefusal(reason) => why_not_nipped(reason)
    }

    return
  }

  pick_up(outcome else return)
  @grip.leave_lying(@piece, whole.pose_of_part(lying, @piece).at)
}

fn would_fit(whole: Piece, lying: Pose, part: Source) -> Bool {
  loose = session.work.piece(part)
  settled(loose, whole.pose_of_part(lying, loose)) is not none
}

fn settled(loose: Piece, wanted: Pose) -> Pose? {
  fitting.settled(session.laid, session.dolphin.flow, loose, wanted)
}

table why_not_nipped(refusal: NipRefusal) -> Str {
  :missed   => "That line misses the piece. Drag right across it."
  :too_thin => "A sliver that thin would crumble, so the piece is still whole."
}

table why_not_trimmed(refusal: TrimRefusal) -> Str {
  :not_astride => "Only a piece that's astride the outline can be trimmed."
}

table why_not_pressed(refusal: PressRefusal) -> Str {
  :overlaps    => "It doesn't fit there. Move it along, or nip it to shape."
  :off_the_bed => "That's over the border. Move it in, or nip it to shape."
}
