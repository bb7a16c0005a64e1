// Finishing the floor, flooding it, and going back to work.
import widgets/dialog
import ./finishing
import ./hand
import ./session
import ./stage
import ./viewpoint

// The page asks before it lays this many tiles.
const many_tiles = 25

pub type Phase = working | finishing | flooded

pub var phase = Phase.working

pub action finish() {
  skip if running

  pieces = finishing.rest_of(session.laid, session.dolphin, session.report.gaps.wide)
  if pieces.size >= many_tiles {
    before = (session.posture, session.laid)
    if not await dialog.confirm(
      "Let the page lay the rest?",
      detail: warning(pieces.size),
      accept: "Lay the rest",
    ) {
      return
    }

    // Another tab may have changed the floor while the question was open.
    if (session.posture, session.laid) != before { return }
  }

  hand.withdraw()
  if not session.lay_for_page(pieces) { return }
  viewpoint.show_all()
  @phase = :finishing
  await until not stage.is_laying or @phase != :finishing
  if @phase == :finishing { @phase = :flooded }
}

fn warning(tiles: Int) -> Text {
  gaps = session.report.gaps.wide.size
  faults = if gaps == 0 {
    ""
  } else {
    " Your {gaps.with_noun("wide gap", "wide gaps")} will stay open."
  }

  "It will add {tiles.with_commas()} tiles round yours, and then let the water in. You're judged on those that you laid by hand.{faults}"
}

pub fn drain() { @phase = :working }
