import ./piece { square }
import ./plane { point }

const home = point(100.0, 100.0)
const elsewhere = point(300.0, 100.0)

fn lifted() -> Grip {
  var grip = Grip()
  grip.leave_lying(square(:gold), home)
  grip
}

test "a piece follows the pointer, and then goes back to its rest or off the floor" {
  var grip = Grip()
  grip.carry_to(elsewhere)
  expect grip.is_carried() and grip.aim()?.at == elsewhere
  has_rest = each(false, true)
  if has_rest { grip.rest_at(home) }
  expect grip.aim()?.at == elsewhere
  grip.stop_carrying()
  expect not grip.is_carried() and grip.aim()?.at == if has_rest { some(home) } else { none }
}

test "only the piece that was lifted is at its origin, and only while it's held there" {
  var grip = lifted()
  expect grip.is_at_origin(square(:gold)) and not grip.is_at_origin(square(:teal))
  grip.carry_to(elsewhere)
  expect not grip.is_at_origin(square(:gold))
  grip.stop_carrying()
  grip.turn_to(360)
  expect grip.is_at_origin(square(:gold))

  // This is what a refused press does.
  grip.rest_at(elsewhere)
  expect not grip.is_at_origin(square(:gold))
  grip.carry_to(home)
  expect grip.is_at_origin(square(:gold))
}

test "a nudge, a turn or leaving the floor ends the origin, even if the piece is put back" {
  var grip = lifted()
  match each("nudge", "turn", "withdraw") {
    "nudge" => grip.nudge_to(elsewhere)
    "turn" => grip.turn_to(3)
    else => grip.withdraw()
  }

  grip.turn_to(0)
  grip.rest_at(home)
  expect grip.aim() == lifted().aim() and not grip.is_at_origin(square(:gold))
}

test "a turn goes from -180° to 179°, and is kept off the floor" {
  var grip = lifted()
  grip.turn_to(180)
  grip.withdraw()
  expect grip.aim() is none and grip.degrees == -180
}
