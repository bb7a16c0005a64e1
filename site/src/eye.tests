import ./dolphin { Posture }
import ./floor { Floor }
import ./piece { Piece, Stone }
import ./plane { distance }
import ./samples { continued, finished, floor_of, row_from_nape, tile_at, tiles_at }

// The tiles that come within 20 mm of the eye's center.
fn eye_of(laid: Floor, dolphin: Dolphin) -> List<Piece> {
  laid.tiles.map(tile => tile.piece).filter(it => {
    distance(it.shape.polygon().nearest(dolphin.eye).0, dolphin.eye) < 20.0
  })
}

test "after a row is continued past the eye, finishing sets it as on a bare floor" {
  set_time_limit(120s)
  (posture, places) = each(
    (Posture.diving, [(702.0, 356.0, 20.0), (724.0, 363.0, 19.0), (746.0, 371.0, 18.0)]),
    (Posture.leaping, [(701.0, 185.0, 11.0), (723.0, 189.0, 14.0), (746.0, 195.0, 14.0)]),
    (Posture.leaping, [(697.0, 207.0, 11.0), (719.0, 211.0, 14.0), (742.0, 216.0, 14.0)]),
    (Posture.rising, [(704.0, 218.0, -8.0), (727.0, 215.0, -8.0), (749.0, 213.0, -4.0)]),
  )

  dolphin = Dolphin(posture)
  row = continued(floor_of(tiles_at(places)), dolphin)
  eye = eye_of(finished(row, dolphin), dolphin)
  expect eye.map(it => it.stone) == [Stone.basalt] + List.filled(8, Stone.marble)
  expect eye == eye_of(finished(Floor(), dolphin), dolphin)
}

test "a row goes on beyond the eye, even if the player has laid a tile there" {
  dolphin = Dolphin(:leaping)
  level = dolphin.flow.at(dolphin.eye).level
  own = if each(false, true) { [tile_at(dolphin.eye.x, dolphin.eye.y)] } else { List<Piece>() }

  // The row can't come round from its other end, since a tile behind it is in the way.
  [behind, _, a, b, c] =
    row_from_nape(dolphin, level + 5.0, 20.0, 20.0, count: 5) else panic("not five")
  row = continued(floor_of(own + [behind, a, b, c]), dolphin)
  expect eye_of(row, dolphin) == own
  expect row.tiles.count(it => it.piece.shape.center().y > dolphin.eye.y + 10.0) >= 3
}
