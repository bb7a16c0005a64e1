// Where the held piece is, and how it's turned.
import ./piece { Piece, Pose }
import ./plane { Point }

// The piece follows the pointer over the floor. When that leaves, the piece goes back to its rest,
// so that it can be nipped to fit there. With neither, it's off the floor.
pub type Grip { pub readonly degrees: Int = 0, carried_to: Point? = none, rest: Rest? = none }

// Where the piece was last set down. A lift or a trim also gives it an origin, which lasts until
// it's nudged, turned or taken off the floor.
data Rest { at: Point, origin: Origin? = none }

// A piece that was lifted or trimmed, and where it lay.
data Origin { piece: Piece, at: Point }

pub fn Grip.new() -> Grip { Grip {} }

// This is none while the piece is off the floor.
pub fn Grip.aim(self) -> Pose? {
  Pose { at: try (@carried_to else @rest?.at), degrees: F64(@degrees) }
}

pub fn Grip.is_carried(self) -> Bool { @carried_to is not none }

// Whether this is the piece that was lifted or trimmed, held just as it lay.
pub fn Grip.is_at_origin(self, held: Piece) -> Bool {
  @rest?.origin is some(origin) and origin.piece == held and @aim()?.at == origin.at
}

pub fn Grip.carry_to(edit self, spot: Point) { @carried_to = spot }
pub fn Grip.stop_carrying(edit self) { @carried_to = none }

// The pointer may still be carrying the piece, which then goes here when that leaves.
pub fn Grip.rest_at(edit self, spot: Point) { @rest = Rest { at: spot, origin: @rest?.origin } }

pub fn Grip.turn_to(edit self, angle: Int) {
  degrees = (angle + 180).floor_mod(360) - 180
  if degrees == @degrees { return }
  @degrees = degrees
  if edit @rest is some(rest) { rest.origin = none }
}

// The next three start afresh, and keep only the turn.
pub fn Grip.withdraw(edit self) { self = Grip { degrees: @degrees } }

pub fn Grip.nudge_to(edit self, spot: Point) {
  self = Grip { degrees: @degrees, rest: Rest { at: spot } }
}

pub fn Grip.leave_lying(edit self, piece: Piece, at: Point) {
  self = Grip { degrees: @degrees, rest: Rest { at, origin: Origin { piece, at } } }
}
