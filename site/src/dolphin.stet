// Computes a dolphin, by bending a straight one along a spine and fitting it to the floor.
import json { Json }
import ./course
import ./floor
import ./flow { Flow }
import ./piece { square_side }
import ./plane { Point, Polygon, heading, point, rectangle }

// `tilt` is the spine's heading at its middle, in degrees. `arch` is how far it turns from tail to
// beak, and `flick` is how much more the tail turns by itself.
pub table Posture | label: Str | tilt: F64 | arch: F64 | flick: F64 {
  leaping         | "Leaping"  | -14.0     | 84.0      | -6.0
  diving          | "Diving"   | 28.0      | -46.0     | -62.0
  rising          | "Rising"   | -30.0     | 56.0      | 84.0
}

pub Posture is Json

pub data Dolphin { flow: Flow, belly: Polygon, flank: Polygon, eye: Point, nape: Point }

// A straight dolphin, 100 long, that faces right. Rounding takes the points off these corners.
const profile: List<(F64, F64)> = [
  // The upper fluke and the tail.
  (4.5, 0.0), (1.5, -4.0), (-3.0, -12.0), (-1.0, -13.5), (7.0, -9.5), (11.5, -3.4), (16.0, -3.2),
  // The back and its fin.
  (25.0, -5.4), (36.0, -8.6), (43.0, -9.9), (47.0, -11.0), (47.0, -15.0), (43.5, -19.5),
  (45.0, -21.5), (54.0, -18.0), (59.5, -11.8), (67.0, -11.5), (78.0, -10.6),
  // The forehead and the beak.
  (87.0, -8.2), (91.8, -4.2), (92.4, -0.3), (95.0, 0.4), (102.0, 1.2), (102.5, 5.8), (95.0, 6.2),
  // The throat and the flipper.
  (88.0, 7.2), (81.0, 8.8), (77.0, 9.5), (74.0, 14.5), (66.0, 20.5), (59.5, 21.0), (63.0, 16.5),
  (65.0, 11.5), (62.0, 10.6),
  // The belly and the lower fluke.
  (52.0, 10.5), (38.0, 8.2), (25.0, 5.0), (16.0, 3.2), (11.5, 3.4), (7.0, 9.5), (-1.0, 13.5),
  (-3.0, 12.0), (1.5, 4.0),
]

// These patches of color spill over the outline, and count only inside it.
const belly_patch: List<(F64, F64)> = [
  (20.0, 6.0), (36.0, 2.5), (56.0, 2.2), (76.0, 2.6), (90.0, 1.6), (108.0, 3.4), (108.0, 10.0),
  (76.0, 9.5), (60.0, 11.0), (20.0, 11.0),
]

const flank_patch: List<(F64, F64)> = [
  (10.0, 0.0), (30.0, -2.2), (52.0, -4.6), (76.0, -5.0), (92.0, -6.0), (108.0, 0.0), (108.0, 9.0),
  (76.0, 9.5), (60.0, 11.0), (10.0, 11.0),
]

// This leaves room for two rows between the dolphin and the frame.
const margin = 48.0

// The dolphin is less than twice this many lanes thick.
const deepest_lanes = 6

pub fn Dolphin.new(posture: Posture) -> Dolphin {
  outline = posture.bent(profile)
  fit = Fit.of(outline)
  Dolphin {
    flow: Flow { outline: fit.polygon(outline) },
    belly: fit.polygon(posture.bent(belly_patch)),
    flank: fit.polygon(posture.bent(flank_patch)),
    eye: fit.point(posture.bend(point(85.0, -0.6))),
    nape: fit.point(posture.bend(point(68.0, -10.0))),
  }
}

// Every lane that crosses the bed, starting at the outline: first inward, and then outward.
pub fn Dolphin.lanes(self) -> List<Int> {
  corners = [point(0.0, 0.0), point(floor.size.x, 0.0), floor.size, point(0.0, floor.size.y)]
  outermost = corners.map(corner => course.lane_at(@flow.at(corner).level)).max() else 0
  List.filled_by(deepest_lanes, i => -1 - i) + List.filled_by(outermost + 1, i => i)
}

// The flukes and the head are stiff, so the spine bends only between them.
fn Posture.spine_heading(self, along: F64) -> Point {
  share = ((along - 10.0) / 76.0).clamp(0.0, 1.0)
  tail = max(0.0, 1.0 - 2.0 * share)
  heading(@tilt + @arch * (share - 0.5) + @flick * tail * tail)
}

fn Posture.bend(self, straight: Point) -> Point {
  steps = 40
  step = straight.x / F64(steps)
  var on_spine = point(0.0, 0.0)
  for i in 0..steps { on_spine += @spine_heading((F64(i) + 0.5) * step) * step }
  on_spine + @spine_heading(straight.x).perpendicular() * straight.y
}

fn Posture.bent(self, sketch: [(F64, F64)]) -> Polygon {
  smooth = Polygon { corners: sketch.map(((x, y)) => point(x, y)) }.rounded().rounded()
  Polygon { corners: smooth.corners.map(corner => @bend(corner)) }
}

// The move and the enlargement that center a figure on the floor.
data Fit { middle: Point, scale: F64 }

fn Fit.of(outline: Polygon) -> Fit {
  low = -point(outline.reach(point(-1.0, 0.0)), outline.reach(point(0.0, -1.0)))
  high = point(outline.reach(point(1.0, 0.0)), outline.reach(point(0.0, 1.0)))
  room = (floor.size - 2.0 * margin) / (high - low)
  Fit { middle: low.mix(high, 0.5), scale: min(room.x, room.y) }
}

fn Fit.point(self, spot: Point) -> Point { floor.size / 2.0 + (spot - @middle) * @scale }

fn Fit.polygon(self, figure: Polygon) -> Polygon {
  Polygon { corners: figure.corners.map(corner => @point(corner)) }
}

// Three places for a beginner's first tiles, just inside the outline, on the easy curve of the
// back.
pub fn Dolphin.first_places(self) -> List<Polygon> {
  var places = List<Polygon>(), spot = @nape
  for _ in 0..3 {
    reading = @flow.at(spot)
    spot += reading.direction.perpendicular() * (reading.level - course.lane_level(-1))
    places.push(rectangle(spot, reading.direction, square_side, square_side))
    spot += reading.direction * (course.pitch + 0.5)
  }

  places
}
