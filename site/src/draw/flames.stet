// The burner's row of gas flames.
import shading { Rgb, Vec2, black, floor, mix, noise, rgb, smoothstep, sqrt, vec2 }
import ./light { Light }
import ./pot { floor_thickness, middle }
import ./room { burner_top }
import ./shapes { spot }

const jet_spacing: F32 = 2.8
const jets_each_side: F32 = 8
const blue = rgb(0.03, 0.14, 1)

// The light that the flames add to this pixel.
pub fn glow_at(at: Vec2, light: Light) -> Rgb {
  if light.flame <= 0 or at.y > 6 { return black }

  from_burner = vec2(max((at.x - middle).abs() - 20, 0) * 0.6, at.y - burner_top - 2)
  var sum = blue * (spot(from_burner.length(), 5.5) * light.flame * 0.09)
  if at.y < burner_top - 0.1 or at.y > -floor_thickness { return sum }

  for neighbor in -1..=1 {
    number = floor((at.x - middle) / jet_spacing + 0.5) + F32(neighbor)
    if number.abs() <= jets_each_side {
      sum += jet(at - vec2(middle + number * jet_spacing, burner_top), number, light)
    }
  }

  sum
}

// A jet is a bright cone inside a fainter mantle, which fans out where it meets the floor.
fn jet(at: Vec2, number: F32, light: Light) -> Rgb {
  flicker = noise(vec2(number * 5.3, light.time * 11 - at.y * 0.5)) - 0.5
  height = mix(1.4, 9, light.flame) * (1 + flicker * 0.3)
  up = max(at.y + 0.1, 0) / height
  across = (at.x - at.y * (number * 0.022 + flicker * 0.12)).abs()

  mantle_width = (0.3 + sqrt(up) * 2.2) * (1 - up) * mix(0.7, 1.1, light.flame)
    + smoothstep(3.5, 6.5, at.y) * light.flame.powi(2) * 1.6
  mantle = smoothstep(0.15, -0.3, across - mantle_width) * smoothstep(1.05, 0.5, up)
  cone_width = (0.3 + sqrt(up) * 0.9) * (1 - up * 2.3)
  cone = smoothstep(0.1, -0.15, across - cone_width)
  tip = smoothstep(0.42, 0.85, up) * light.flame
  (blue * 0.55 + rgb(1, 0.3, 0.02) * tip) * mantle + rgb(0.2, 0.65, 0.7) * cone
}
