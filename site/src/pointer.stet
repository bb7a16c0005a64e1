// What a mouse, a pen or a finger does on the floor.
import ./hand
import ./plane { Point, degrees_of, point }
import ./viewpoint

// A drag has to go this many pixels before it turns the piece, so that a shaky click doesn't.
const shortest_lever = 14.0

// A press holds the piece at `pivot`, dragging turns it, and letting go presses it in.
type Gesture = idle | laying(pointer: Int, pivot: Point)

var gesture = Gesture.idle

pub fn down(event: PointerEvent) {
  if event.button != 0 or @gesture != :idle { return }
  @gesture = :laying(event.id, point(event.x, event.y))
  hand.hover_at(viewpoint.spot_under(event))
}

pub fn move(event: PointerEvent) {
  match @gesture {
    :idle => hand.hover_at(viewpoint.spot_under(event))
    :laying(pointer, pivot) => {
      lever = point(event.x, event.y) - pivot
      if event.id == pointer and lever.length() >= shortest_lever {
        hand.turn_to(degrees_of(lever).round().to_int_clamped())
      }
    }
  }
}

pub fn up(event: PointerEvent) {
  :laying(pointer, _) = @gesture else return
  if event.id != pointer { return }
  hand.press()
  cancel()
}

pub fn cancel() {
  @gesture = :idle
  hand.hover_at(none)
}

pub fn leave() {
  if @gesture == :idle { hand.hover_at(none) }
}

pub fn wheel(event: PointerEvent) {
  event.prevent_default()
  if event.dy == 0.0 { return }

  // A notch of a mouse's wheel is five degrees, and a trackpad's small steps are one each.
  step = (event.dy.abs() / 20.0).to_int_clamped(1, 5)
  hand.turn_by(if event.dy > 0.0 { step } else { -step })
}
