// What a mouse, a pen or a finger does on the floor.
import extra/gestures
import ./hand
import ./plane { Point, degrees_of, point }
import ./viewpoint

// A drag has to go this many pixels before it turns the piece, so that a shaky click doesn't.
const shortest_lever = 14.0

// In `laying`, a press holds the piece at `pivot`, dragging turns it, and letting go presses it in.
// `lifting` takes up a tile if the press ends as a click, and pans the view if it's dragged.
type Gesture = idle | laying(pivot: Point) | lifting | panning

var gesture = Gesture.idle
var pointers = gestures.Pointers.new()

// Where the pointer was last seen over the floor, in pixels.
var last_seen: Point? = none

// Returns false if the pointer is just where it was last seen.
fn track(event: PointerEvent) -> Bool {
  pixel = point(event.x, event.y)
  has_moved = @last_seen != pixel
  @last_seen = pixel
  has_moved
}

pub fn down(event: PointerEvent) {
  @pointers.press(event)
  @gesture = if @pointers.count() > 1 or event.shift or event.button is not 0 | 2 {
    :panning
  } else if event.button == 2 or hand.is_lifting {
    :lifting
  } else {
    :laying(point(event.x, event.y))
  }

  has_moved = track(event)
  if @gesture is :laying(_) {
    hand.follow_pointer(viewpoint.spot_under(event), has_moved)
  } else {
    hand.stop_following()
  }
}

pub fn move(event: PointerEvent) {
  (motion, has_moved) = (@pointers.move(event), track(event))
  match @gesture {
    :idle => if not hand.is_lifting { hand.follow_pointer(viewpoint.spot_under(event), has_moved) }
    :laying(pivot) => {
      lever = point(event.x, event.y) - pivot
      if lever.length() >= shortest_lever {
        hand.turn_to(degrees_of(lever).round().to_int_clamped())
      }
    }
    :lifting | :panning => if motion is some(step) { viewpoint.follow(step) }
  }
}

pub fn up(event: PointerEvent) {
  is_click = @pointers.lift(event)
  match @gesture {
    :laying(_) => hand.press()
    :lifting => if is_click { hand.lift_at(viewpoint.spot_under(event)) }
    :idle | :panning => {}
  }

  if @pointers.count() == 0 { abandon() }
}

pub fn cancel(event: PointerEvent) {
  @pointers.cancel(event)
  abandon()
}

pub fn abandon() {
  @gesture = :idle
  hand.stop_following()
}

pub fn leave() {
  @last_seen = none
  if @gesture == :idle { hand.stop_following() }
}

pub fn wheel(event: PointerEvent) {
  event.prevent_default()
  if event.ctrl or event.meta { return viewpoint.follow(gestures.wheel(event)) }
  if event.dy == 0.0 { return }

  // A notch of a mouse's wheel is five degrees, and a trackpad's small steps are one each.
  step = (event.dy.abs() / 20.0).to_int_clamped(1, 5)
  hand.turn_by(if event.dy > 0.0 { step } else { -step })
}
