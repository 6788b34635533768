// The kettle's floor, cut through so that each cell shows how hot it is.
import gpu
import shading { Rgb, Vec2, fract, rgb, smoothstep }
import ../cells { columns }
import ../finish { Finish }
import ../kettle { Kettle }
import ../metal
import ./light { Light }
import ./pot { floor_thickness, middle }

// What the shaders know of one column.
pub data Strip { temperature: F32, finish: Finish }

pub fn strips(kettle: Kettle) -> List<Strip> {
  List.filled_by(columns, column => Strip {
    temperature: metal.temperature(kettle.books, column),
    finish: kettle.bottom.sites[column].finish,
  })
}

pub fn strip_at(all: gpu.Buffer<Strip>, x: F32) -> Strip {
  all.items()[x.to_int_clamped(0, columns - 1)]
}

pub fn with_floor(behind: Rgb, at: Vec2, light: Light, all: gpu.Buffer<Strip>) -> Rgb {
  slab = max(max(at.y, -floor_thickness - at.y), (at.x - middle).abs() - middle - 0.1)
  if slab > 1 { return behind }

  seam = smoothstep(0.4, 0.5, (fract(at.x) - 0.5).abs())
  strip = strip_at(all, at.x)
  face = hot_copper(at, strip.temperature) * (1 - seam * 0.35)
  behind.mix(
    if strip.finish == :scratched { with_scratch(face, at, light) } else { face },
    light.cover(slab),
  )
}

// A scratch is a dark notch, with bright edges where the metal is fresh.
fn with_scratch(face: Rgb, at: Vec2, light: Light) -> Rgb {
  notch = (fract(at.x) - 0.5).abs() - (at.y + 1.4) * 0.3
  face
    .mix(rgb(1, 0.72, 0.5), light.cover(notch - 0.12))
    .mix(rgb(0.01, 0.02, 0.04), light.cover(notch))
}

// Cool copper is drawn darker, which shows where heat is being drawn out of it. Far past the boil
// it turns a dull red, and then glows.
fn hot_copper(at: Vec2, temperature: F32) -> Rgb {
  warm = pot.copper * (0.3 + smoothstep(95, 135, temperature) * 0.65)
  red = warm.mix(rgb(0.55, 0.02, 0.008), smoothstep(160, 330, temperature))
  red.mix(rgb(2.6, 0.36, 0.03), smoothstep(330, 800, temperature - at.y * 25))
}
