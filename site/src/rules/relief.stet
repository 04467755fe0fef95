// Shaded relief: the ground lit from the northwest, and tinted from green lowland to pale tops.
import vectors { Vec3, vec3 }
import ./ground { Ground, post_position }

// Red, green and blue, each from 0 to 255.
pub type Color = Vec3<F64>

const tints: List<Color> = [
  vec3(160, 198, 152), vec3(206, 218, 166), vec3(238, 224, 176), vec3(236, 200, 154),
  vec3(250, 236, 218),
]

const shadow: Color = vec3(74, 78, 104)
const sunlight: Color = vec3(255, 253, 240)

// The color of ground that's this share of the way from the map's lowest point to its highest.
pub fn tint(share: F64) -> Color {
  place = share.clamp(0.0, 1.0) * F64(tints.size - 1)
  band = place.floor().to_int_clamped(0, tints.size - 2)
  tints[band].mix(tints[band + 1], place - F64(band))
}

// One RGBA pixel for each post, row by row.
pub fn relief_pixels(ground: Ground) -> List<u8> {
  (lowest, highest) = (ground.lowest(), ground.highest())
  var pixels = List<u8>()
  for row in 0..ground.rows {
    for column in 0..ground.columns {
      fall = ground.fall_at(post_position(column, row))
      light = (-1.15 * (fall.x + fall.y)).tanh()
      base = tint((ground.post(column, row) - lowest) / max(1.0, highest - lowest))
      color = if light > 0.0 { base.mix(sunlight, light) } else { base.mix(shadow, -0.62 * light) }
      for channel in [color.x, color.y, color.z, 255.0] {
        pixels.push(u8(channel.to_int_clamped(0, 255)))
      }
    }
  }

  pixels
}

test "a slope that faces northwest is lighter than one of the same height that faces southeast" {
  pixels = relief_pixels(Ground(5, 2, point => -(point.x - 20.0).abs() / 2.0))
  expect pixels.size == 40 and Int(pixels[1 * 4]) > Int(pixels[3 * 4]) + 40
}
