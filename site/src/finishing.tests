import ./dolphin { Posture }
import ./judge { judge }
import ./samples { floor_of, reach_across, square_at }

fn has_tile_astride(laid: Floor, dolphin: Dolphin) -> Bool {
  laid.tiles.map(tile => tile.piece.shape).any(shape => {
    dolphin.flow.at(shape.center()).level.abs() < pitch and reach_across(dolphin.flow, shape) > 3.0
  })
}

test "each dolphin's floor can be covered from nothing, with no tile crooked or astride" {
  set_time_limit(120s)
  dolphin = Dolphin(Posture.all[each(0..3)])
  var laid = Floor()
  laid.lay_for_page(rest_of(laid, dolphin, []))

  // Perfect squares with 2 mm joints would cover 82.6% of the bed.
  expect laid.tiles.sum(tile => tile.piece.shape.polygon().area()) > 0.8 * 1056.0 * 704.0
  expect not laid.tiles.any(tile => dolphin.flow.is_crooked(tile.piece.shape))
  expect not has_tile_astride(laid, dolphin)
  expect judge(laid, dolphin.flow).gaps.left_by_page.size < laid.tiles.size / 50
  expect laid.index_at(dolphin.eye).map(index => laid.tiles[index].piece.stone) == :basalt
  expect laid.is_covered() and not Floor.relaid(laid.tiles[100..]).is_covered()
}

test "finishing leaves the player's wide gap open" {
  set_time_limit(120s)
  dolphin = Dolphin(:leaping)
  var laid = floor_of([square_at(580.0, 290.0), square_at(612.0, 290.0)])
  laid.lay_for_page(rest_of(laid, dolphin, judge(laid, dolphin.flow).gaps.wide))
  expect laid.index_at(point(596.0, 290.0)) is none
  expect judge(laid, dolphin.flow).gaps.wide.size == 1
}

test "finishing hides no wide gap between turned squares" {
  set_time_limit(120s)
  (places, gaps) = each(
    ([(340.0, 400.0, 0.0), (375.0, 389.0, 30.0), (342.0, 425.0, 30.0)], 1),
    ([(210.0, 70.0, 0.0), (236.0, 79.0, 30.0), (228.0, 105.0, 45.0)], 2),
  )

  dolphin = Dolphin(:leaping)
  var laid = floor_of(places.map(((x, y, degrees)) => square_at(x, y, degrees: degrees)))
  before = judge(laid, dolphin.flow)
  laid.lay_for_page(rest_of(laid, dolphin, before.gaps.wide))
  after = judge(laid, dolphin.flow)
  expect before.gaps.wide.size == gaps and before.joint_score() == 0
  expect after.gaps.wide.size == gaps and after.joint_score() == 0
}

test "the page colors the back, the flank, the belly, the outline and the halo as they're drawn" {
  dolphin = Dolphin(:leaping)
  stones =
    [165.0, 235.0, 300.0, 337.0, 370.0, 403.0].map(y => design.stone_at(dolphin, point(580.0, y)))
  expect stones == [:lapis, :slate, :marble, :basalt, :sand, :foam]
}
