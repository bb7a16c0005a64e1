import ./camera
import ./floor
import ./plane { point }

expect point(F64(width), F64(height)) == floor.size + 2.0 * camera.border

// Each pixel's red is its x and its green is its y, less any multiple of 256.
fn seen_through(surface: Surface, x: Int, y: Int) -> (u8, u8) {
  dry = List.filled_by(
    4 * width * height,
    i => u8.wrap(if i % 4 == 0 { i / 4 % width } else { i / 4 / width }),
  )
  var wet = List.filled(dry.size, u8(0))
  surface.refract(dry, edit wet)
  (wet[4 * (y * width + x)], wet[4 * (y * width + x) + 1])
}

test "the water shifts the view by as much as its surface says, and no farther than the edge" {
  var surface = Surface.still()
  expect seen_through(surface, 101, 50) == (101, 50)
  surface.across.fill(3.0)
  surface.down.fill(-7.0)
  expect seen_through(surface, 101, 50) == (104, 43)
  expect seen_through(surface, 101, 2) == (104, 0)
}

test "a ripple stirs only the ring that it has reached, and dies away" {
  var surface = Surface.still()
  surface.add_ripple(Ripple { center: point(0.0, 0.0), seconds: ripple_seconds })
  expect surface.across.all(shift => shift == 0.0)

  // After a second, the ring runs from 40 to 260 mm.
  surface.add_ripple(Ripple { center: point(0.0, 0.0), seconds: 1.0 })
  expect surface.across[160 / cell] > 1.0
  expect surface.across[36 / cell] == 0.0 and surface.across[264 / cell] == 0.0
}
