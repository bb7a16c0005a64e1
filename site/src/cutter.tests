import ./plane { point }
import ./samples { shore }

fn is_sound(thickness: F64, degrees: F64) -> Bool {
  outline = rectangle(point(500.0, 300.0), heading(degrees), 20.0, thickness)
  sound_piece(outline, :gold, shore()) is not none
}

test "the page's own tiles are held to the player's limits" {
  expect is_sound(2.5, 0.0) and not is_sound(2.49, 0.0)
  expect is_sound(20.0, 11.9) and not is_sound(20.0, 12.1)
}
