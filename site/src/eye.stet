// The dolphin's eye: an eight-sided pupil, in a rim of eight keystones.
import ./dolphin { Dolphin }
import ./plane { Point, Polygon, distance, heading }
import ./shape { Shape }

const sides = 8
const degrees_per_side = 45
const pupil_radius = 11.0
const rim_joint = 1.5

// In a thinner rim, the keystones' ends wouldn't be main edges, and some would be crooked.
const rim_radius = 23.0

// The eye's place takes in some mortar, so that a tile beside it never costs the rim a cut.
const place_radius = rim_radius + 1.0

// This is just inside the middle of a keystone's outer edge.
const marble_radius = 21.0

pub data Eye { pupil: Polygon, rim: List<Polygon> }

pub fn Eye.new(dolphin: Dolphin) -> Eye { turned(dolphin.eye, straightest_turn(dolphin)) }

// The part of the floor that a continued row leaves bare. It's exact, as a tile is, so that a row
// keeps off it just as it does off a tile.
pub fn place_of_eye(dolphin: Dolphin) -> Shape {
  Shape.nearest(octagon(dolphin.eye, spokes_at(straightest_turn(dolphin)), place_radius))
    else panic("an eye is a shape")
}

// A piece that plugs a hole here is marble, to match the rim.
pub fn is_within_rim(dolphin: Dolphin, spot: Point) -> Bool {
  distance(spot, dolphin.eye) < marble_radius
}

// The flow swings about here, so the eye is turned until its worst tile is as straight as it can
// be.
fn straightest_turn(dolphin: Dolphin) -> Int {
  turns = List.filled_by(degrees_per_side, degrees => degrees)
  turns.min_by(degrees => turned(dolphin.eye, degrees).worst_skew(dolphin))
    else panic("there's always a turn to choose")
}

fn Eye.worst_skew(self, dolphin: Dolphin) -> F64 {
  shapes = ([@pupil] + @rim).filter_map(outline => Shape.nearest(outline))
  shapes.map(shape => dolphin.flow.skew_of(shape)).max() else panic("an eye has tiles")
}

fn turned(center: Point, degrees: Int) -> Eye {
  spokes = spokes_at(degrees)
  Eye {
    pupil: octagon(center, spokes, pupil_radius),
    rim: List.filled_by(sides, i => keystone(spokes[i], spokes[(i + 1) % sides]).moved(center)),
  }
}

fn spokes_at(degrees: Int) -> List<Point> {
  List.filled_by(sides, i => heading(F64(degrees + degrees_per_side * i)))
}

fn octagon(center: Point, spokes: [Point], radius: F64) -> Polygon {
  Polygon { corners: spokes.map(spoke => center + spoke * radius) }
}

// The part of the rim between two spokes, about the origin.
fn keystone(from: Point, to: Point) -> Polygon {
  inner = pupil_radius + rim_joint
  Polygon { corners: [from * inner, from * rim_radius, to * rim_radius, to * inner] }
    .clipped(-from.perpendicular(), -rim_joint / 2.0)
    .clipped(to.perpendicular(), -rim_joint / 2.0)
}
