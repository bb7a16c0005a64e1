// A course is the line that a row follows. It keeps the same distance from the outline all the way.
import ./floor
import ./flow { Flow }
import ./piece { square_side }
import ./plane { Point, distance }

// The gap that a mason aims for, and so the distance from one row to the next.
pub const joint = 2.0
pub const pitch = square_side + joint

pub fn is_narrow(width: F64) -> Bool { width < 18.0 }

const station_spacing = 2.0

// The outline is made of straight edges, so a smooth course strays from its level a little.
const level_slack = 0.75

// The cosine of 20 degrees. A sharper turn between two stations is a corner.
const sharpest_bend = 0.94

// `width` is how wide a tile should be here.
pub data Station { at: Point, direction: Point, width: F64 = square_side }

// A part of a course that has no corner or break in it.
pub data Stretch { stations: List<Station> }

// The level of the middle of a lane. Lane 0 is just outside the outline, and -1 just inside it.
pub fn lane_level(lane: Int) -> F64 { (F64(lane) + 0.5) * pitch }
pub fn lane_at(level: F64) -> Int { (level / pitch).floor().to_int_clamped(-1000, 1000) }

// Goes clockwise, by pushing the outline out to the level. Where that folds over itself, as it does
// beside a fin, the folded part is too near the outline and is left out.
pub fn stations(flow: Flow, level: F64) -> List<Station> {
  edges = flow.outline.edges()
  var found = List<Station>()
  for i, edge in edges {
    entering = edges[(i + edges.size - 1) % edges.size].direction() + edge.direction()
    leaving = edge.direction() + edges[(i + 1) % edges.size].direction()
    swing = distance(entering.normalize_or_zero(), leaving.normalize_or_zero()) * level.abs()
    steps = ((edge.length() + swing) / station_spacing).ceil().to_int_clamped(1, 100_000)
    for step in 0..steps {
      share = F64(step) / F64(steps)
      direction = entering.mix(leaving, share).normalize_or_zero()
      at = edge.at(share) - direction.perpendicular() * level
      if is_on_course(flow, at, level) { found.push(Station { at, direction }) }
    }
  }

  found
}

pub fn is_on_course(flow: Flow, spot: Point, level: F64) -> Bool {
  floor.is_on_bed(spot) and flow.at(spot).level.is_near(level, level_slack)
}

fn Station.leads_to(self, next: Station) -> Bool {
  distance(@at, next.at) < 2.0 * station_spacing and @direction.dot(next.direction) > sharpest_bend
}

pub fn stretches(route: [Station]) -> List<Stretch> {
  var found = List<Stretch>(), start = 0
  for end in 1..=route.size {
    if end == route.size or not route[end - 1].leads_to(route[end]) {
      found.push(Stretch { stations: route[start..end] })
      start = end
    }
  }

  // A course is a loop, so its last stretch may run on into its first.
  if found.size >= 2 and route[route.size - 1].leads_to(route[0]) {
    first = found.remove(0)
    found[found.size - 1].stations.extend(first.stations)
  }

  found
}
