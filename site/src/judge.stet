// Judges a floor on the flow of its rows and the width of its gaps.
import ./floor { Floor }
import ./flow { Flow }
import ./joints { joints_of }
import ./plane { Segment, distance }
import ./shape { Shape }

// A gap is seen from the tiles on each side of it. Sightings as close as this are of the same one.
const same_gap = 11.5

pub data Report {
  by_hand: Size,
  crooked: List<Shape>,
  tight_joints: Size,  // Only those that have a hand-laid tile on one side or both.
  wide_gaps: List<Segment>,
}

pub fn judge(laid: Floor, flow: Flow) -> Report {
  claim result.by_hand == laid.tiles.count(tile => tile.laid_by == :hand)
  claim every shape in result.crooked { flow.is_crooked(shape) }
  claim every tile in laid.tiles {
    if tile.laid_by == :hand and flow.is_crooked(tile.piece.shape) {
      result.crooked.has(tile.piece.shape)
    }
  }

  // The page lays no crooked tiles, so only the player's need to be looked at.
  own = laid.tiles.filter(tile => tile.laid_by == :hand).map(tile => tile.piece.shape)
  (tight_joints, wide_gaps) = survey_joints(laid)
  crooked = own.filter(shape => flow.is_crooked(shape))
  Report { by_hand: own.size, crooked, tight_joints, wide_gaps }
}

fn survey_joints(laid: Floor) -> (Size, List<Segment>) {
  var tight = Set<(Int, Int)>(), wide = List<Segment>()
  for index, tile in laid.tiles {
    for joint in joints_of(laid, index) {
      if joint.is_wide() {
        middle = joint.span.at(0.5)
        if wide.all(gap => distance(gap.at(0.5), middle) > same_gap) { wide.push(joint.span) }
      } else if tile.laid_by == :hand {
        other = joint.neighbor else -1
        tight.add((min(index, other), max(index, other)))
      }
    }
  }

  (tight.size, wide)
}

// This rounds down, so that 100 means no faults at all.
fn percent(good: Int, all: Int) -> Int? {
  if all <= 0 { none } else { 100 * good / all }
}

pub fn Report.flow_score(self) -> Int? { percent(@by_hand - @crooked.size, @by_hand) }
pub fn Report.joint_score(self) -> Int? { percent(@tight_joints, @tight_joints + @wide_gaps.size) }
