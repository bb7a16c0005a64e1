// The colors that the page uses for whatever the player has left bare.
import ./course
import ./dolphin { Dolphin }
import ./eye { is_within_rim }
import ./piece { Stone }
import ./plane { Point, grain_at }

// Beyond a pale halo, the sea spreads from the dolphin in waves of these lanes.
const wave: List<Stone> = [:foam, :turquoise, :teal, :teal, :turquoise]
const halo_lanes = 2

// The first lane inside is a dark outline, except behind a thinner one that the player has drawn.
pub fn stone_at(dolphin: Dolphin, spot: Point, is_behind_edging: Bool = false) -> Stone {
  lane = course.lane_at(dolphin.flow.at(spot).level)
  if lane == -1 and not is_behind_edging { return :basalt }
  if lane < 0 { body(dolphin, spot) } else { sea(lane, spot) }
}

fn body(dolphin: Dolphin, spot: Point) -> Stone {
  if dolphin.belly.contains(spot) or is_within_rim(dolphin, spot) { return :marble }
  if dolphin.flank.contains(spot) { :slate } else { :lapis }
}

fn sea(lane: Int, spot: Point) -> Stone {
  if lane < halo_lanes { return :sand }
  if grain_at(spot) > 0.96 { :gold } else { wave[(lane - halo_lanes) % wave.size] }
}
