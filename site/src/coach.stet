// The line under the floor that says what to do next.
import ./ending
import ./hand
import ./rows
import ./session

pub view Coach() {
  <p class="coach" class.warning={warning() is not none} role="status">{warning() else advice()}</p>
}

// A step that's refused leaves the floor new, so the player is told both things.
fn warning() -> Text? {
  if not session.is_stand_in { return hand.complaint }
  unread = "Your saved floor couldn't be read, so this is a new one."
  if hand.complaint is some(complaint) { "{unread} {complaint}" } else { unread }
}

fn advice() -> Text {
  match ending.phase {
    :working if hand.is_lifting => "Choose a tile to lift, or drag to move the view."
    :working if session.laid.is_covered() =>
      "The floor is covered. Mend what you like, and then flood it."
    :working => row_advice()
    :finishing => "The page is laying the rest, lane by lane…"
    :flooded => "Touch the water to ripple it."
  }
}

fn row_advice() -> Text {
  match session.outlook {
    :unstarted if not session.laid.tiles.is_empty() =>
      "Lay three tiles along a lane to start a row."
    :unstarted =>
      "Start in the three white frames. Press in one, drag the way the back runs, and let go."
    :crooked =>
      "That tile is crooked. Lift it, and turn it until an edge runs along the chalk lines."
    :astride => "That tile is astride the outline. Lift it, and move it to one side or trim it."
    :short(tiles) => "Lay {rows.shortest_start - tiles} more close beside it in the same lane, and the page can continue the row."
    :ready(pieces) => "A well-started row. The page can add {pieces.size.with_noun("tile", "tiles")} to it, in your pattern of colors."
    :blocked if session.report.gaps.left_by_page.is_empty() =>
      "That row can go no farther. Start another in any lane."
    :blocked =>
      "That row can go no farther. Start another, or click a white ring and nip a piece to fit it."
  }
}
