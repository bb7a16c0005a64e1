// What the guild calls the maker of a floor.
import ./floor { Floor, adds_page_tiles }
import ./flow { Flow }
import ./judge { Report, is_fine, judge, the_page_changes_no_count }

// A rank takes this many tiles laid by hand, this many tight joints of the player's own, this many
// fine tiles, and this percentage for both scores.
pub table Rank | title: Str   | tiles: Int | joints: Int | fine: Int | score: Int | remark: Str {
  patron       | "Patron"     | 0          | 0           | 0         | 0          | "You have a fine floor, and clean hands."
  apprentice   | "Apprentice" | 3          | 0           | 0         | 0          | "There's mortar under your nails, and a dolphin to show for it."
  journeyman   | "Journeyman" | 15         | 10          | 0         | 75         | "Your rows swim with the dolphin, and your joints hold."
  master       | "Master"     | 45         | 30          | 10        | 95         | "They'll dig this up in two thousand years, and stare."
}

// This goes by the counts themselves, so that no rounding can earn a rank or cost one.
spec fn reaches(report: Report, tiles: Int, tight: Int, percent: Int) -> Bool {
  joints = report.gaps.tight + report.gaps.wide.size
  report.by_hand >= tiles
    and 100 * (report.by_hand - report.faulty) >= percent * report.by_hand
    and report.gaps.tight >= tight
    and 100 * report.gaps.tight >= percent * joints
}

pub fn rank_of(report: Report) -> Rank {
  claim (result == :master) == (reaches(report, 45, 30, 95) and report.fine >= 10)
  claim (result is :journeyman | :master) == reaches(report, 15, 10, 75)
  claim (result == :patron) == (report.by_hand < 3)

  weaker = min(report.flow_score() else 0, report.joint_score() else 0)
  Rank.all.last_where(rank => {
    report.by_hand >= rank.tiles
      and report.gaps.tight >= rank.joints
      and report.fine >= rank.fine
      and weaker >= rank.score
  }) else :patron
}

// Neither whole squares nor the page's tiles make a Master, however many there are.
pub proof fn a_master_has_nipped(laid: Floor, flow: Flow) {
  claim if judge(laid, flow) returns report and rank_of(report) == :master {
    laid.tiles.count(tile => is_fine(tile, flow)) >= 10
  }
}

// Whatever the page lays, to continue a row or to finish, the player stands just as they did.
pub proof fn the_page_neither_costs_nor_earns(before: Floor, after: Floor, flow: Flow) {
  require adds_page_tiles(before, after)

  claim if judge(before, flow) returns was and judge(after, flow) returns now {
    now.flow_score() == was.flow_score()
      and now.joint_score() == was.joint_score()
      and now.gaps.tight == was.gaps.tight
      and now.gaps.wide.size == was.gaps.wide.size
      and now.astride.size == was.astride.size
      and now.fine == was.fine
      and rank_of(now) == rank_of(was)
  }

  the_page_changes_no_count(before, after, flow)
}
