// The kitchen behind the kettle: a tiled wall, and the stove.
import shading { Rgb, Vec2, floor, fract, modulo, noise, rgb, smoothstep, vec2 }
import ./light { Light, lamplight }
import ./pot { middle }
import ./shapes { from_line, rounded_box, spot }

const stove_top: F32 = -11
pub const burner_top: F32 = -8.4
const tile_size = vec2(13, 6.5)
const iron = rgb(0.035, 0.036, 0.042)

pub fn color_at(at: Vec2, light: Light) -> Rgb {
  room = wall(at).mix(stove(at), light.cover(at.y - stove_top))
  with_grate(with_burner(room, at, light), at, light)
}

fn wall(at: Vec2) -> Rgb {
  course = floor((at.y - stove_top) / tile_size.y)
  on_grid = (at - vec2(0, stove_top)) / tile_size + vec2(modulo(course, 2) * 0.5, 0)
  on_tile = (on_grid.map(fract) - 0.5) * tile_size
  edge = rounded_box(on_tile, Vec2.zero(), tile_size / 2 - 0.14, 0.5)

  glaze = rgb(0.018, 0.036, 0.042)
    * (0.65 + noise(on_grid.map(floor) * 7.3) * 0.5 + noise(at * 0.2) * 0.25)
  bevel = smoothstep(-0.6, 0, edge) * smoothstep(1.5, 3, on_tile.y)
  tiled =
    (glaze + lamplight * bevel * 0.02).mix(rgb(0.006, 0.009, 0.011), smoothstep(-0.08, 0.08, edge))

  pool = 0.22 + spot((at - vec2(2, 38)).length(), 48) * 1.4
  shadow = smoothstep(-4, 9, max(pot.hollow(at - vec2(4, -2)), at.y + 4 - pot.rim))
  tiled * lamplight * (pool * (0.4 + 0.6 * shadow))
}

fn stove(at: Vec2) -> Rgb {
  below = stove_top - at.y
  brushed = 0.85 + noise(at * vec2(0.05, 9)) * 0.3
  sheen = 0.25 + spot(at.x - 14, 45)
  rgb(0.02, 0.021, 0.025)
    * (brushed * sheen * (0.3 + spot(below, 4) * 0.7 + spot(below - 0.25, 0.2) * 5))
}

fn with_burner(behind: Rgb, at: Vec2, light: Light) -> Rgb {
  stand = rounded_box(at, vec2(middle, stove_top + 0.5), vec2(19, 0.5), 0.1)
  pipe = from_line(at, vec2(middle - 24.5, burner_top - 0.9), vec2(middle + 24.5, burner_top - 0.9))
  light.rod(behind.mix(iron * 0.2, light.cover(stand)), pipe, 0.9, iron * 2)
}

// The grate's two sides mirror each other.
fn with_grate(behind: Rgb, at: Vec2, light: Light) -> Rgb {
  mirrored = vec2((at.x - middle).abs(), at.y)
  knee = vec2(31.5, -pot.floor_thickness - 0.7)
  arm = from_line(mirrored, vec2(27.6, knee.y), knee)
  leg = from_line(mirrored, knee, vec2(33.5, stove_top + 0.4))
  light.rod(behind, if arm.length() < leg.length() { arm } else { leg }, 0.7, iron)
}
