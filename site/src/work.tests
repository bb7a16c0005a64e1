import ./piece { NipRefusal }
import ./plane { point }
import ./samples { corners_at, floor_of, piece_around, tile_at }
import ./shape { Corner, Shape }

const down_the_middle = Segment { from: point(0.0, -1.0), to: point(0.0, 1.0) }
const across_the_top = Segment { from: point(-1.0, -5.0), to: point(1.0, -5.0) }

fn upright(x: F64, y: F64) -> Pose { Pose { at: point(x, y), degrees: 0.0 } }
fn areas(work: Work) -> List<F64> { work.tray.map(loose => loose.shape.polygon().area()) }

test "both parts of a nip can be nipped again, or laid" {
  var work = Work()
  work.nip(:bowl(:gold), down_the_middle)
  work.nip(:tray(0), across_the_top)
  expect areas(work) == [200.0, 150.0, 50.0]

  work.press(:tray(1), upright(50.0, 50.0))
  expect areas(work) == [200.0, 50.0]
  expect work.floor.tiles.map(tile => tile.piece.shape.polygon().area()) == [150.0]
  expect work.floor.index_at(point(54.0, 57.0)) == 0
  expect work.floor.index_at(point(56.0, 57.0)) is none

  work.lift(0)
  expect areas(work) == [200.0, 50.0, 150.0] and work.floor.tiles.is_empty()
}

// The triangle's center is its origin, and it has no symmetry to hide a wrong turn or a mirroring.
test "a pressed tile is the held piece, turned and moved" (stone: Stone, x: u8, y: u8, turn: i16) {
  corners = corners_at([(-600, -300), (1200, -300), (-600, 600)])
  held = piece_around(corners, stone: stone)
  var work = Work(tray: [square(:gold), held, square(:teal)])
  pose = Pose { at: point(20.0 + 3.917 * F64(x), 20.0 + 2.583 * F64(y)), degrees: F64(turn) }
  work.press(:tray(1), pose)

  laid = work.floor.tiles[0].piece
  expect laid.stone == stone and laid.shape.corners.size == 3
  (cos, sin) = (pose.degrees.to_radians().cos(), pose.degrees.to_radians().sin())
  for i, corner in laid.shape.corners {
    (right, down) = (F64(corners[i].x), F64(corners[i].y))
    expect F64(corner.x).is_near(100.0 * pose.at.x + right * cos - down * sin, 0.501)
    expect F64(corner.y).is_near(100.0 * pose.at.y + right * sin + down * cos, 0.501)
  }
}

test "a refused nip or press says why" {
  var work = Work()
  work.press(:bowl(:gold), upright(10.0, 10.0))
  expect work.press(:bowl(:gold), upright(29.0, 10.0)) fails PressRefusal.overlaps
  expect work.press(:bowl(:gold), upright(1047.0, 10.0)) fails PressRefusal.off_the_bed
  work.nip(:bowl(:gold), down_the_middle)
  expect work.nip(:tray(0), down_the_middle) fails NipRefusal.missed
}

test "the page lays just those of its pieces that have room" {
  var work = Work()
  work.press(:bowl(:gold), upright(50.0, 50.0))
  free = tile_at(72.0, 50.0)
  work.lay_for_page([tile_at(60.0, 50.0), free, tile_at(80.0, 50.0), tile_at(5.0, 50.0)])
  expect work.floor.tiles[1..] == [Tile { piece: free, laid_by: :page }]
}

test "a lifted tile that's pressed in at its own center, unturned, has the corners that it had" (
  corners: List<(i16, i16)>,
  x: u16,
  y: u16,
) {
  spots = corners.map(((right, down)) => {
    (2000 + Int(x) + Int(right % 1400), 2000 + Int(y) + Int(down % 1400))
  })

  shape = Shape.around(spots.map(((right, down)) => Corner { x: right, y: down })) else return
  before = Work(floor: floor_of([Piece { shape, stone: :gold }]))
  var work = copy before
  work.lift(0)
  work.press(:tray(0), Pose { at: shape.center(), degrees: 0.0 })
  expect work == before
}
