import ./dolphin { Posture }
import ./finishing { eye_set_in }
import ./floor { Floor }
import ./joints { joints_of }
import ./piece { Piece, Stone }
import ./plane { distance }
import ./rows { outlook }
import ./samples { area, continued, finished, floor_of, row_from_nape, tile_at, tiles_at }

// The tiles that come within 20 mm of the eye's center.
fn eye_of(laid: Floor, dolphin: Dolphin) -> List<Piece> {
  laid.tiles.map(tile => tile.piece).filter(it => {
    distance(it.shape.polygon().nearest(dolphin.eye).0, dolphin.eye) < 20.0
  })
}

test "each dolphin's eye has an unbroken rim of eight like pieces of marble" {
  set_time_limit(120s)
  dolphin = Dolphin(Posture.all[each(0..3)])
  laid = finished(Floor(), dolphin)
  pupil = laid.index_at(dolphin.eye) else panic("the eye is bare")
  expect not joints_of(laid, pupil).any(joint => joint.is_wide())

  rim = eye_of(laid, dolphin).filter(it => it != laid.tiles[pupil].piece)
  expect rim.size == 8 and rim.all(it => it.stone == :marble)
  expect rim.all(it => area(it).is_near(area(rim[0]), 1.0))
}

test "after a row is continued past the eye, finishing sets it as on a bare floor" {
  set_time_limit(120s)
  (posture, places) = each(
    (Posture.diving, [(702.0, 356.0, 20.0), (724.0, 363.0, 19.0), (746.0, 371.0, 18.0)]),
    (Posture.leaping, [(701.0, 185.0, 11.0), (723.0, 189.0, 14.0), (746.0, 195.0, 14.0)]),
    (Posture.leaping, [(697.0, 207.0, 11.0), (719.0, 211.0, 14.0), (742.0, 216.0, 14.0)]),
    (Posture.rising, [(704.0, 218.0, -8.0), (727.0, 215.0, -8.0), (749.0, 213.0, -4.0)]),
  )

  dolphin = Dolphin(posture)
  row = continued(floor_of(tiles_at(places)), dolphin)
  eye = eye_of(finished(row, dolphin), dolphin)
  expect eye.map(it => it.stone) == [Stone.basalt] + List.filled(8, Stone.marble)
  expect eye == eye_of(finished(Floor(), dolphin), dolphin)
}

test "a row goes on beyond the eye, even if the player has laid a tile there" {
  dolphin = Dolphin(:leaping)
  level = dolphin.flow.at(dolphin.eye).level
  own = if each(false, true) { [tile_at(dolphin.eye.x, dolphin.eye.y)] } else { List<Piece>() }

  // The row can't come round from its other end, since a tile behind it is in the way.
  [behind, _, a, b, c] =
    row_from_nape(dolphin, level + 5.0, 20.0, 20.0, count: 5) else panic("not five")
  row = continued(floor_of(own + [behind, a, b, c]), dolphin)
  expect eye_of(row, dolphin) == own
  expect row.tiles.count(it => it.piece.shape.center().y > dolphin.eye.y + 10.0) >= 3
}

test "a row of any size, at any depth in the head, leaves room for the whole eye" (
  posture: Posture,
  depth: u8,
  length: u8,
  width: u8,
) {
  set_time_limit(120s)
  dolphin = Dolphin(posture)
  level = dolphin.flow.at(dolphin.eye).level + 35.0 - F64(depth) / 4.0
  var laid = floor_of(row_from_nape(dolphin, level, F64(20 - length % 15), F64(20 - width % 15)))
  :ready(pieces) = outlook(laid, dolphin) else return
  laid.lay_for_page(pieces)
  expect eye_set_in(laid, dolphin) == eye_set_in(Floor(), dolphin)
}
