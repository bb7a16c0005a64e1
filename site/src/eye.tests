import ./dolphin { Posture }
import ./finishing { rest_of }
import ./floor { Floor }
import ./piece { Piece, Stone }
import ./plane { distance }
import ./rows { outlook }
import ./samples { basalt_at, floor_of }

// The tiles that come within 20 mm of the eye's center.
pub fn eye_of(laid: Floor, dolphin: Dolphin) -> List<Piece> {
  laid.tiles.map(tile => tile.piece).filter(it => {
    distance(it.shape.polygon().nearest(dolphin.eye).0, dolphin.eye) < 20.0
  })
}

pub fn finished(take laid: Floor, dolphin: Dolphin) -> Floor {
  laid.lay_for_page(rest_of(laid, dolphin, []))
  laid
}

fn continued(take laid: Floor, dolphin: Dolphin) -> Floor {
  :ready(pieces) = outlook(laid, dolphin) else panic("the row can't be continued")
  laid.lay_for_page(pieces)
  laid
}

test "after a row is continued past the eye, finishing sets it as on a bare floor" {
  set_time_limit(120s)
  (posture, places) = each(
    (Posture.diving, [(702.0, 356.0, 20.0), (724.0, 363.0, 19.0), (746.0, 371.0, 18.0)]),
    (Posture.leaping, [(701.0, 185.0, 11.0), (723.0, 189.0, 14.0), (746.0, 195.0, 14.0)]),
    (Posture.leaping, [(697.0, 207.0, 11.0), (719.0, 211.0, 14.0), (742.0, 216.0, 14.0)]),
    (Posture.rising, [(704.0, 218.0, -8.0), (727.0, 215.0, -8.0), (749.0, 213.0, -4.0)]),
  )

  dolphin = Dolphin(posture)
  row = continued(floor_of(places.map(place => basalt_at(place))), dolphin)
  eye = eye_of(finished(row, dolphin), dolphin)
  expect eye.map(it => it.stone) == [Stone.basalt] + List.filled(8, Stone.marble)
  expect eye == eye_of(finished(Floor(), dolphin), dolphin)
}
