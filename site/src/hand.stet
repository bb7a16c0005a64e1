// The piece that the player is holding, and what they can do with it.
import ./fitting
import ./piece { Pose, Stone }
import ./plane { Point }
import ./session
import ./work { PressRefusal, Source }

pub var source = Source.bowl(:basalt)
pub var degrees = 0

// The piece follows the pointer over the floor. When that leaves, the piece goes back to where it
// was last set down, if anywhere, so that it can be nipped to fit there.
var hover: Point? = none
var resting: Point? = none

// Why the last thing that the player tried didn't work.
pub var complaint: Text? = none

pub live piece = session.work.piece(@source)

live aim = (@hover else @resting).map(at => Pose { at, degrees: F64(@degrees) })
live fit = if @aim is some(aim) { fitting.settled(session.work.floor, @piece, aim) } else { none }

// This is none while the piece isn't over the floor.
pub live pose = @fit else @aim
pub live has_room = @fit is not none

pub fn pick_up(chosen: Source) {
  @source = chosen
  @complaint = none
}

pub fn hover_at(spot: Point?) { @hover = spot }

pub fn turn_to(angle: Int) { @degrees = (angle + 180).floor_mod(360) - 180 }
pub fn turn_by(angle: Int) { turn_to(@degrees + angle) }

pub fn press() {
  place = @pose else return
  stone = @piece.stone
  session.press(@source, place) catch refusal {
    @resting = place.at
    @complaint = why_not_pressed(refusal)
    return
  }

  pick_up(:bowl(stone))
  (@hover, @resting) = (none, none)
}

table why_not_pressed(refusal: PressRefusal) -> Str {
  :overlaps    => "It doesn't fit there. Move it along, or nip it to shape."
  :off_the_bed => "That's over the border. Move it in, or nip it to shape."
}
