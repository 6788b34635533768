// The brass tap on the wall, and its stream.
import shading { Rgb, Vec2, noise, rgb, smoothstep, vec2 }
import ../tap { nozzle }
import ./light { Light }
import ./shapes { from_line }

const brass = rgb(0.7, 0.46, 0.13)
const bend_radius: F32 = 3.5
const bend = nozzle + vec2(bend_radius, 1.5)
const valve = nozzle + vec2(13, 5)

pub fn with_tap(behind: Rgb, at: Vec2, light: Light, stream: F32) -> Rgb {
  if at.y < nozzle.y or (at - bend).length() > 15 { return behind }

  // The lever swings down as the tap opens.
  lever_end = valve + shading.direction(1.2 - stream * 1.9) * 3.6
  var color = light.rod(behind, at - valve, 2.4, brass * 0.45)
  color = light.rod(color, from_pipe(at), 0.95, brass)
  color = light.rod(color, from_line(at, nozzle, nozzle + vec2(0, 0.3)), 1.25, brass)
  color = light.rod(color, from_line(at, valve, lever_end), 0.5, rgb(0.9, 0.9, 0.85))
  light.rod(color, at - valve, 1.3, brass)
}

// The pipe runs left from the valve, and turns down through a quarter of a circle.
fn from_pipe(at: Vec2) -> Vec2 {
  if at.x > bend.x { return from_line(at, vec2(bend.x, valve.y), valve) }
  if at.y < bend.y { return vec2(at.x - nozzle.x, 0) }
  at - bend - ((at - bend).normalize() else vec2(0, 1)) * bend_radius
}

// The stream narrows and wavers as it falls.
pub fn with_stream(behind: Rgb, at: Vec2, light: Light, stream: F32, surface: F32) -> Rgb {
  fallen = nozzle.y - at.y
  if stream <= 0 or fallen < 0 or (at.x - nozzle.x).abs() > 2 { return behind }

  rush = at.y * 0.25 + light.time * 14
  across = at.x - nozzle.x + (noise(vec2(rush, 0)) - 0.5) * fallen * 0.025
  half_width = stream * (0.5 + 0.4 * (fallen / -5).exp())
  color = rgb(0.04, 0.16, 0.5).mix(rgb(0.7, 0.88, 1), noise(vec2(across * 4, rush)).powi(2))
  behind.mix(color, light.cover(across.abs() - half_width) * smoothstep(-4, 0, at.y - surface))
}
