// The net of light that waves throw on the bottom of a pool.
import ./water { Surface, columns, rows }

// How many nodes a ray is bent by, for each millimeter that the view is.
const focus = 3.1

// Fills a picture, with a pixel to each node, that's to be laid over the floor. It's the green of
// the water where little light falls, and white where much does.
pub fn paint_veil(surface: Surface, edit veil: [u8]) {
  for node, light in blurred(blurred(gathered(surface), 1), columns) {
    glare = ((light - 0.7) / 2.2).clamp(0.0, 1.0)
    shade = (1.0 - light).clamp(0.0, 1.0)
    veil[4 * node] = to_byte(225.0 * glare)
    veil[4 * node + 1] = to_byte(195.0 + 120.0 * glare - 90.0 * shade)
    veil[4 * node + 2] = to_byte(225.0 + 40.0 * glare - 60.0 * shade)
    veil[4 * node + 3] = to_byte(34.0 + 85.0 * glare + 26.0 * shade)
  }
}

fn to_byte(level: F64) -> u8 { u8(level.to_int_clamped(0, 255)) }

// Sends a ray through each node, and shares it among the four nodes round where it lands.
fn gathered(surface: Surface) -> List<F64> {
  var light = List.filled(columns * rows, 0.0)
  for row in 0..rows {
    for column in 0..columns {
      x = reflected(F64(column) + focus * surface.across[row * columns + column], F64(columns - 1))
      y = reflected(F64(row) + focus * surface.down[row * columns + column], F64(rows - 1))
      (left, top) = (x.to_int_clamped(0, columns - 2), y.to_int_clamped(0, rows - 2))
      (rightward, downward) = (x - F64(left), y - F64(top))
      node = top * columns + left
      light[node] += (1.0 - rightward) * (1.0 - downward)
      light[node + 1] += rightward * (1.0 - downward)
      light[node + columns] += (1.0 - rightward) * downward
      light[node + columns + 1] += rightward * downward
    }
  }

  light
}

// A ray that would leave the pool bounces off its wall.
fn reflected(place: F64, far_wall: F64) -> F64 { far_wall - (far_wall - place.abs()).abs() }

// Mixes each node with those that are `stride` before and after it, which hides the grid of rays.
fn blurred(light: [F64], stride: Int) -> List<F64> {
  var soft: List<F64> = light
  for node in stride..light.size - stride {
    soft[node] = (light[node - stride] + 2.0 * light[node] + light[node + stride]) / 4.0
  }

  soft
}

test "still water lights the floor evenly, and waves only move the light about" {
  expect gathered(Surface.still()).all(light => light == 1.0)
  dappled = gathered(Surface.at(3.0, []))
  expect dappled.any(light => light > 2.0)
  expect (dappled.sum() / F64(dappled.size)).is_near(1.0, 1e-9)
}
