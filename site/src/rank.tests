import ./judge { judge }
import ./ownership { Gaps }
import ./piece { Piece }
import ./plane { Segment, point }
import ./samples { floor_of, shore, tile_at }

// The first ten tiles of a row are halves, which are as many fine tiles as any rank takes.
fn straight_row(count: Size, left: F64, y: F64, spacing: F64) -> List<Piece> {
  List.filled_by(
    count,
    i => tile_at(left + spacing * F64(i), y, width: if i < 10 { 10.0 } else { 20.0 }),
  )
}

fn rank_for(straight: Size, crooked: Size = 0, spacing: F64 = 22.0) -> Rank {
  row = straight_row(straight, 12.0, 100.0, spacing)
  strays = List.filled_by(crooked, i => tile_at(100.0 + 60.0 * F64(i), 300.0, degrees: 30.0))
  rank_of(judge(floor_of(row + strays), shore()))
}

expect rank_for(2) == :patron and rank_for(3) == :apprentice
expect rank_for(14) == :apprentice and rank_for(15) == :journeyman
expect rank_for(44) == :journeyman and rank_for(45) == :master
expect rank_for(15, crooked: 5) == :journeyman and rank_for(15, crooked: 6) == :apprentice
expect rank_for(43, crooked: 2) == :master and rank_for(43, crooked: 3) == :journeyman
expect rank_for(30, spacing: 28.0) == :apprentice

// The rank for a thousand tiles and a thousand joints, with this many faults.
fn rank_with(crooked: Size, wide: Size) -> Rank {
  gap = Segment { from: point(0.0, 0.0), to: point(8.0, 0.0) }
  rank_of(Report {
    by_hand: 1000,
    crooked: List.filled(crooked, tile_at(0.0, 0.0).shape),
    astride: [],
    faulty: crooked,
    fine: min(10, 1000 - crooked),
    gaps: Gaps { tight: 1000 - wide, wide: List.filled(wide, gap), left_by_page: [] },
  })
}

test rank_with {
  50, 50     => :master
  51, 0      => :journeyman
  0, 51      => :journeyman
  250, 250   => :journeyman
  251, 0     => :apprentice
  0, 251     => :apprentice
  1000, 1000 => :apprentice
}

// The rank for straight tiles, of which some make a row with this many joints and the rest lie
// apart.
fn rank_by_joints(tiles: Size, tight: Size) -> Rank {
  row = straight_row(tight + 1, 50.0, 50.0, 22.0)
  apart = List.filled_by(tiles - row.size, i => {
    tile_at(50.0 + 50.0 * F64(i % 15), 100.0 + 50.0 * F64(i / 15))
  })

  rank_of(judge(floor_of(row + apart), shore()))
}

test rank_by_joints {
  3, 0   => :apprentice
  15, 9  => :apprentice
  15, 10 => :journeyman
  45, 1  => :apprentice
  45, 29 => :journeyman
  45, 30 => :master
}

// Of 45 straight tiles, 31 make a row and the rest lie apart. The last one is at this height.
fn standing_with(halves: Size, y: F64) -> (Int?, Int, Rank) {
  row = List.filled_by(31, i => tile_at(50.0 + 22.0 * F64(i), 50.0))
  apart = List.filled_by(14, i => {
    height = if i >= 14 - halves { 10.0 } else { 20.0 }
    tile_at(50.0 + 50.0 * F64(i), if i == 13 { y } else { 150.0 }, width: height)
  })

  report = judge(floor_of(row + apart), shore())
  if report.gaps.tight != 30 or not report.gaps.wide.is_empty() { panic("the joints are wrong") }
  (report.flow_score(), report.fine, rank_of(report))
}

test standing_with {
  0, 150.0  => (100, 0, :journeyman)
  9, 150.0  => (100, 9, :journeyman)
  10, 150.0 => (100, 10, :master)
  10, 400.0 => (97, 9, :journeyman)
}
