import ./samples { corners_at }

test "a saved square whose corners go the other way halves like any other" {
  corners = corners_at([(-1000, -1000), (-1000, 1000), (1000, 1000), (1000, -1000)])
  var work = Saved { tray: [SavedPiece { stone: :gold, corners }] }.restored()
  work.nip(:tray(0), work.tray[0].line_of(:halve))
  expect work.tray.map(it => it.description()) == List.filled(2, "Gold, 4 corners, 200 mm²")
}

// The page used to lay this tile when it finished the rising dolphin.
test "a saved tile that rounding dented loses the dent, and stays on the floor" {
  corners =
    corners_at([(80586, 38048), (79863, 39123), (79655, 39041), (77963, 38378), (79137, 36633)])
  tile = SavedTile { piece: SavedPiece { stone: :teal, corners }, laid_by: :page }
  [kept] = Saved { tiles: [tile] }.restored().floor.tiles else panic("the tile was lost")
  expect kept.piece.shape.corners == corners[3..] + corners[..2]
}

test "a saved piece with no area is left out, and those after it are kept" {
  outlines = [
    corners_at([(0, 0), (500, 500), (900, 900)]),
    corners_at([(0, 0), (900, 0), (0, 900)]),
  ]
  work = Saved { tray: outlines.map(corners => SavedPiece { stone: :gold, corners }) }.restored()
  expect work.tray.map(it => it.shape.corners) == [outlines[1]]
}
