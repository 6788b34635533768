// The kettle's floor, cut through so that each cell shows how hot it is.
import gpu
import shading { Rgb, Vec2, fract, rgb, smoothstep, vec2 }
import ../bubbles { area_of }
import ../cells { columns }
import ../finish { Finish }
import ../kettle { Kettle }
import ../metal
import ./light { Light }
import ./pot { floor_thickness, middle }
import ./shapes { rounded_box }

// What the shaders know of one column. `film` is the thickness of the steam on it, and `surface` is
// the height of the water.
pub data Strip { temperature: F32, surface: F32, film: F32, finish: Finish }

const ridge_height: F32 = 4.2

// A film is drawn thicker by this much, so that even a starved one shows.
const thinnest_film: F32 = 0.25

pub fn strips(kettle: Kettle) -> List<Strip> {
  // A film is drawn as thick as the steam that's in it.
  claim result.size == columns
  claim every column in 0..columns {
    steam = kettle.books.steam[column]
    identical(
      result[column].film,
      if kettle.bottom.film.covers(column) { area_of(steam) + thinnest_film } else { 0 },
    )
  }

  List.filled_by(columns, column => Strip {
    temperature: metal.temperature(kettle.books, column),
    surface: kettle.top.height_at(F32(column) + 0.5),
    film: kettle.bottom.film.thickness(kettle.books, column)
      + (if kettle.bottom.film.covers(column) { thinnest_film } else { 0 }),
    finish: kettle.bottom.sites[column].finish,
  })
}

fn strip_at(all: gpu.Buffer<Strip>, x: F32) -> Strip {
  all.items()[x.to_int_clamped(0, columns - 1)]
}

// The strip at x, with its numbers blended smoothly into its neighbors'.
pub fn blended(all: gpu.Buffer<Strip>, x: F32) -> Strip {
  (left, here, right) = (strip_at(all, x - 1), strip_at(all, x), strip_at(all, x + 1))
  (to_left, to_right) = ((1 - fract(x)).powi(2) / 2, fract(x).powi(2) / 2)
  own = 1 - to_left - to_right
  Strip {
    temperature: left.temperature * to_left + here.temperature * own + right.temperature * to_right,
    surface: left.surface * to_left + here.surface * own + right.surface * to_right,
    film: left.film * to_left + here.film * own + right.film * to_right,
    finish: here.finish,
  }
}

// How strongly the floor's glow lights a place, from 0 to 1.
pub fn glow_at(at: Vec2, all: gpu.Buffer<Strip>) -> F32 {
  distance = max(
    rounded_box(at, vec2(middle, -floor_thickness / 2), vec2(middle, floor_thickness / 2), 0),
    0,
  )
  smoothstep(220, 750, blended(all, at.x).temperature) * (distance / -3.2).exp()
}

pub fn with_floor(behind: Rgb, at: Vec2, light: Light, all: gpu.Buffer<Strip>) -> Rgb {
  slab = max(max(at.y, -floor_thickness - at.y), (at.x - middle).abs() - middle - 0.1)
  if slab > 1 { return behind }

  seam = smoothstep(0.4, 0.5, (fract(at.x) - 0.5).abs())
  strip = strip_at(all, at.x)
  face = hot_copper(at, strip.temperature) * (1 - seam * 0.35)
  behind.mix(
    if strip.finish == :scratched { with_scratch(face, at, light) } else { face },
    light.cover(slab),
  )
}

// A scratch is a dark notch, with bright edges where the metal is fresh.
fn with_scratch(face: Rgb, at: Vec2, light: Light) -> Rgb {
  notch = (fract(at.x) - 0.5).abs() - (at.y + 1.4) * 0.3
  face
    .mix(rgb(1, 0.72, 0.5), light.cover(notch - 0.12))
    .mix(rgb(0.01, 0.02, 0.04), light.cover(notch))
}

// Cool copper is drawn darker, which shows where heat is being drawn out of it. Far past the boil
// it turns a dull red, and then glows.
fn hot_copper(at: Vec2, temperature: F32) -> Rgb {
  warm = pot.copper * (0.3 + smoothstep(95, 135, temperature) * 0.65)
  red = warm.mix(rgb(0.55, 0.02, 0.008), smoothstep(160, 330, temperature))
  red.mix(rgb(2.6, 0.36, 0.03), smoothstep(330, 800, temperature - at.y * 25))
}

// A ridge flares out over the columns on either side.
pub fn with_ridges(behind: Rgb, at: Vec2, light: Light, all: gpu.Buffer<Strip>) -> Rgb {
  if at.y > ridge_height + 1 { return behind }

  var color = behind
  for side in -1..=1 {
    x = at.x + F32(side)
    strip = strip_at(all, x)
    if strip.finish != :ridged or (x - middle).abs() >= middle { continue }
    across = fract(at.x) - 0.5 - F32(side)
    half_width = 0.36 + (at.y * -0.9).exp() * 0.9
    edge = vec2(across, max(at.y - ridge_height, 0)).length() - half_width
    face = hot_copper(at, strip.temperature) * (1 - across / half_width * 0.45)
    color = color.mix(pot.copper * 0.08, light.cover(edge - 0.1)).mix(face, light.cover(edge))
  }

  color
}

// A white frame shows which cell the tool is over.
pub fn with_aim(behind: Rgb, at: Vec2, light: Light, aim: F32) -> Rgb {
  box = rounded_box(at, vec2(aim, -floor_thickness / 2), vec2(0.7, floor_thickness / 2 + 0.2), 0.25)
  behind.mix(shading.white, light.cover(box.abs() - 0.07))
}
