// The line under the floor that says what to do next.
import ./hand

pub view Coach() {
  <p class="coach" class.warning={hand.complaint is not none} role="status">
    {hand.complaint else advice()}
  </p>
}

fn advice() -> Text {
  "Press on the mortar, drag to turn the tile along the chalk lines, and let go."
}
