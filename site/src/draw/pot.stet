// The copper kettle itself, with its near half cut away.
import shading { Rgb, Vec2, mix, noise, rgb, saturate, smoothstep, vec2 }
import ../water
import ./light { Light, lamplight }
import ./shapes { from_line, rounded_box, spot }

pub const middle = water.width / 2
pub const floor_thickness: F32 = 2.8
pub const rim: F32 = 42
pub const copper = rgb(0.72, 0.24, 0.09)

const wall_thickness: F32 = 0.9
const spout_tip: F32 = 35

// The distance from the space inside the kettle, which goes on upward through its mouth.
pub fn hollow(at: Vec2) -> F32 {
  body = rounded_box(at, vec2(middle, 10), vec2(middle, rim - 12), 9)
  neck = max((at.x - middle).abs() - 21, 20 - at.y)
  max(min(body, neck), -at.y)
}

// The tinned inside of the far wall, which shows the marks of the hammer.
pub fn lining(at: Vec2) -> Rgb {
  dents = noise(at.rotate(vec2(0.8, 0.6)) * 0.75) - 0.5
  around = (at.x - middle) / middle + dents * 0.09
  sheen = spot(around - 0.5, 0.16) * 0.9 + spot(around + 0.6, 0.08) * 0.25 + spot(around - 0.2, 0.7)
  corner = smoothstep(1.5, -5, hollow(at))
  rgb(0.03, 0.025, 0.025) * lamplight * ((0.35 + sheen) * corner)
}

// Paints the spout, the handle and the far half of the rim.
pub fn with_fittings(behind: Rgb, at: Vec2, light: Light) -> Rgb {
  if at.x < 0 { return with_spout(behind, at, light) }
  if at.x > water.width { return with_handle(behind, at, light) }
  light.rod(
    behind,
    from_line(at, vec2(middle - 21.5, rim), vec2(middle + 21.5, rim)),
    0.6,
    copper * 0.5,
  )
}

// Paints the cut edges of the walls.
pub fn with_walls(behind: Rgb, at: Vec2, light: Light) -> Rgb {
  from_hollow = hollow(vec2(at.x, max(at.y, 2)))
  sheet = max(
    (from_hollow - wall_thickness / 2).abs() - wall_thickness / 2,
    max(at.y - rim, -floor_thickness - at.y),
  )
  bead = (vec2((at.x - middle).abs(), at.y) - vec2(21.9, rim)).length() - 0.95
  wall = min(sheet, bead)
  behind.mix(cut_copper(at) * mix(1.5, 0.9, smoothstep(0, -0.25, wall)), light.cover(wall))
}

// A cut face is hatched, as it would be in an engineer's drawing.
pub fn cut_copper(at: Vec2) -> Rgb {
  copper * (0.78 + smoothstep(0.4, 1, ((at.x + at.y) * 7).sin()) * 0.16 - at.x * 0.003)
}

fn with_spout(behind: Rgb, at: Vec2, light: Light) -> Rgb {
  if at.x < -16 or at.y < 2 or at.y > 40 { return behind }

  // This slides along the curve to the point that's nearest.
  var along = saturate((at.y - 4) / 32)
  for _ in 0..6 {
    heading = (along_spout(along + 0.01) - along_spout(along)) * 100
    along =
      saturate(along + (at - along_spout(along)).dot(heading) * 0.8 / heading.length_squared())
  }

  shade = 0.35 + 0.6 * smoothstep(0, -5, at.x)
  spout = light.rod(
    behind,
    at - along_spout(along),
    mix(3.6, 1.3, smoothstep(0, 0.8, along)),
    copper * shade,
  )
  behind.mix(spout, light.cover(at.y - spout_tip))
}

// The spout is a Bézier curve in the shape of a swan's neck.
fn along_spout(t: F32) -> Vec2 {
  rest = 1 - t
  vec2(2, 9) * rest.powi(3)
    + vec2(-13, 9) * (3 * rest * rest * t)
    + vec2(-3, 31) * (3 * rest * t * t)
    + vec2(-13.5, 36) * t.powi(3)
}

fn with_handle(behind: Rgb, at: Vec2, light: Light) -> Rgb {
  from_core = at - vec2(min(at.x, water.width + 4.5), at.y.clamp(13, 24))
  offset = from_core - from_core.normalize_or_zero() * 5.5
  if from_core.length() < 1 { return behind }

  walnut = rgb(0.13, 0.045, 0.018) * (0.6 + noise(at * vec2(5, 0.3)) * 0.8)
  bracket = light.rod(behind, offset, 0.85, copper * 0.9)
  bracket.mix(light.rod(behind, offset, 1.6, walnut), light.cover((at.y - 18.5).abs() - 6.3))
}
