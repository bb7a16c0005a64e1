// The surface of the pool, and how it bends the light. The picture has a pixel to the millimeter,
// and the water is worked out on a coarser grid of nodes.
import math { tau }
import ./plane { Point, heading }

pub const width = 1140
pub const height = 788

const cell = 4
pub const columns = width / cell + 1
pub const rows = height / cell + 1

// `shift` is the most that a wave moves what's seen through it, in millimeters.
data Swell { length: F64, degrees: F64, shift: F64 }

const swells = [
  Swell { length: 310.0, degrees: 12.0, shift: 1.5 },
  Swell { length: 215.0, degrees: 141.0, shift: 1.2 },
  Swell { length: 168.0, degrees: 258.0, shift: 1.1 },
  Swell { length: 139.0, degrees: 43.0, shift: 0.9 },
  Swell { length: 113.0, degrees: 171.0, shift: 0.75 },
  Swell { length: 97.0, degrees: 291.0, shift: 0.6 },
  Swell { length: 71.0, degrees: 64.0, shift: 0.3 },
]

// A ripple is a ring of waves that spreads from a splash.
pub data Ripple { center: Point, seconds: F64 = 0.0 }

pub const ripple_seconds = 3.5

const ripple_speed = 150.0
const ripple_wavelength = 52.0
const ripple_half_width = 110.0

// How far the water moves what's seen through each node, row by row.
pub data Surface { across: List<F64>, down: List<F64> }

pub fn Surface.still() -> Surface {
  Surface { across: List.filled(columns * rows, 0.0), down: List.filled(columns * rows, 0.0) }
}

pub fn Surface.at(seconds: F64, ripples: [Ripple]) -> Surface {
  var surface = Surface.still()
  for swell in swells { surface.add_swell(swell, seconds) }
  for ripple in ripples { surface.add_ripple(ripple) }
  surface
}

// The sine of a sum splits into a part for the column and one for the row, so no node needs its
// own.
fn Surface.add_swell(edit self, swell: Swell, seconds: F64) {
  step = heading(swell.degrees) * (tau * F64(cell) / swell.length)
  push = heading(swell.degrees) * swell.shift
  sines = List.filled_by(columns, column => (step.x * F64(column)).sin())
  cosines = List.filled_by(columns, column => (step.x * F64(column)).cos())

  // As in deep water, short waves bob faster than long ones.
  phase = (seconds * 16.0 / swell.length.sqrt() + swell.degrees).floor_mod(tau)
  for row in 0..rows {
    angle = step.y * F64(row) - phase
    (sine, cosine) = (angle.sin(), angle.cos())
    for column in 0..columns {
      slope = sines[column] * cosine + cosines[column] * sine
      @across[row * columns + column] += slope * push.x
      @down[row * columns + column] += slope * push.y
    }
  }
}

fn Surface.add_ripple(edit self, ripple: Ripple) {
  strength = 3.4 * max(0.0, 1.0 - ripple.seconds / ripple_seconds).powi(2)
  for row in 0..rows {
    for column in 0..columns {
      (x, y) = (F64(column * cell) - ripple.center.x, F64(row * cell) - ripple.center.y)
      radius = (x * x + y * y + 1.0).sqrt()
      past_crest = radius - ripple.seconds * ripple_speed
      swelling = 1.0 - past_crest.abs() / ripple_half_width
      if swelling <= 0.0 { continue }
      slope = strength * swelling * (past_crest * tau / ripple_wavelength).sin()
      @across[row * columns + column] += slope * x / radius
      @down[row * columns + column] += slope * y / radius
    }
  }
}

// Copies the floor's pixels to where they're seen. Both pictures have four bytes to a pixel.
pub fn Surface.refract(self, dry: [u8], edit wet: [u8]) {
  for y in 0..height {
    share = F64(y % cell) / F64(cell)
    first = y / cell * columns
    var left_x = below(@across, first, share), left_y = below(@down, first, share)
    for column in 0..columns - 1 {
      right_x = below(@across, first + column + 1, share)
      right_y = below(@down, first + column + 1, share)

      // These count 256ths of a pixel, so that the innermost loop needs no floats.
      var seen_x = 256 * cell * column + 128 + left_x, seen_y = 256 * y + 128 + left_y
      (step_x, step_y) = (256 + (right_x - left_x) / cell, (right_y - left_y) / cell)
      for x in column * cell..(column + 1) * cell {
        from = 4 * ((seen_y >> 8).clamp(0, height - 1) * width + (seen_x >> 8).clamp(0, width - 1))
        to = 4 * (y * width + x)
        wet[to] = dry[from]
        wet[to + 1] = dry[from + 1]
        wet[to + 2] = dry[from + 2]
        seen_x += step_x
        seen_y += step_y
      }

      (left_x, left_y) = (right_x, right_y)
    }
  }
}

// The shift, in 256ths, at this share of the way from a node to the one below it.
fn below(shifts: [F64], node: Int, share: F64) -> Int {
  shift = shifts[node] + (shifts[node + columns] - shifts[node]) * share
  (shift * 256.0).to_int_clamped(-65_536, 65_536)
}
