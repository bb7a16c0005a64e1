import ./judge { judge }
import ./samples { floor_of, shore, square_at }

fn rank_for(straight: Size, crooked: Size = 0, spacing: F64 = 22.0) -> Rank {
  row = List.filled_by(straight, i => square_at(12.0 + spacing * F64(i), 100.0))
  strays = List.filled_by(crooked, i => square_at(100.0 + 60.0 * F64(i), 300.0, degrees: 30.0))
  rank_of(judge(floor_of(row + strays), shore()))
}

expect rank_for(2) == :patron and rank_for(3) == :apprentice
expect rank_for(14) == :apprentice and rank_for(15) == :journeyman
expect rank_for(44) == :journeyman and rank_for(45) == :master
expect rank_for(15, crooked: 5) == :journeyman and rank_for(15, crooked: 6) == :apprentice
expect rank_for(43, crooked: 2) == :master and rank_for(43, crooked: 3) == :journeyman
expect rank_for(30, spacing: 28.0) == :apprentice
