// Steam under the water. Each bubble adds to one field, whose edge is then found for each pixel, so
// bubbles that touch flow into each other.
//
// The field's red grows exponentially toward the inside of a bubble, and is 1 at its edge. Its
// green and blue are the tilt of the bubble's skin, weighted by that red.
import gpu
import graphics as g
import shading {
  Camera2d, Quad, Rgb, Rgba, Vec2, exp, ln, rgb, rgba, smoothstep, transparent, vec2,
}
import ../bubbles { radius_of }
import ../cells { Column, columns }
import ../kettle { Kettle }
import ../ledger { Mass }
import ./light { Light, ember, lamplight }
import ./plate { Strip }
import ./pot { middle }
import ./shapes { spot }

// The larger this is, the less that neighbors melt together.
const sharpness: F32 = 7

// A bubble's field is drawn this far beyond its edge, and stops growing this far inside it.
const reach: F32 = 0.9

data Blob { at: Vec2, radius: F32, wobble: F32 }

// `distance` is from the edge of the steam.
pub data Skin { distance: F32, tilt: Vec2 }

pub fn field(
  edit frame: g.Frame,
  view: Camera2d,
  kettle: Kettle,
  strips: gpu.Buffer<Strip>,
) -> g.Texture {
  frame.render_to_texture(frame.width, frame.height, transparent, (edit pass) => {
    pass.camera = view
    pass.draw_quads(
      gpu.Buffer.of(blobs(kettle)),
      :sum,
      blob => Quad.square(blob.at, blob.radius * 1.3 + reach),
      (pixel, blob) => blob.field_at(pixel.position_2d()),
    )
    pass.draw_quads(
      gpu.Buffer.of([Quad.rectangle(vec2(middle, 2.5), vec2(middle * 2, 6), 0)]),
      :sum,
      quad => quad,
      (pixel, _) => film_field_at(pixel.position_2d(), strips),
    )
  })
}

fn blobs(kettle: Kettle) -> List<Blob> {
  // Each bubble is drawn where it is and at its size, and so is the steam on each wet column.
  claim result.size >= kettle.swarm.bubbles.size
  claim every index, bubble in kettle.swarm.bubbles {
    result[index].shows(kettle.books.steam[bubble.pocket], bubble.at.x)
      and identical(result[index].at, bubble.at)
  }

  claim every column in 0..columns { is_floor_shown(result, kettle, column) }

  var all = kettle.swarm.bubbles.map(bubble => Blob {
    at: bubble.at,
    radius: radius_of(kettle.books.steam[bubble.pocket]),
    wobble: bubble.age * F32(9 + bubble.pocket % 7),
  })

  for column in 0..columns {
    radius = radius_of(kettle.books.steam[column])
    if kettle.books.steam[column] > 0 and not kettle.bottom.film.covers(column) {
      all.push(Blob { at: vec2(F32(column) + 0.5, radius * 0.8), radius, wobble: 0 })
    }
  }

  all
}

spec fn Blob.shows(self, steam: Mass, x: F32) -> Bool {
  identical(@radius, radius_of(steam)) and identical(@at.x, x)
}

// A film's steam is drawn from the strips instead.
spec fn is_floor_shown(all: [Blob], kettle: Kettle, column: Column) -> Bool {
  steam = kettle.books.steam[column]
  steam == 0
    or kettle.bottom.film.covers(column)
    or any blob in all { blob.shows(steam, F32(column) + 0.5) }
}

// A small bubble is round, and a large one flattens and wobbles as it rises.
fn Blob.field_at(self, at: Vec2) -> Rgba {
  softness = smoothstep(0.3, 2.2, @radius) * smoothstep(0, 3, @wobble)
  stretch = 1 + softness * (0.14 + @wobble.sin() * 0.1)
  round = (at - @at) * vec2(1 / stretch, stretch) / @radius
  tilt = round
    + vec2((round.y * 2.5 + @wobble).sin(), (round.x * 2.5 - @wobble * 0.7).sin())
      * (softness * 0.09)
  encode(Skin { distance: (tilt.length() - 1) * @radius, tilt: tilt / max(tilt.length(), 1) })
}

fn film_field_at(at: Vec2, strips: gpu.Buffer<Strip>) -> Rgba? {
  thickness = plate.blended(strips, at.x).film
  if thickness < 0.05 { return none }
  slope = (plate.blended(strips, at.x + 0.2).film - thickness) * 5
  outward = vec2(-slope, 1).normalize_or_zero()
  encode(Skin {
    distance: (at.y - thickness) * outward.y,
    tilt: outward * (at.y / thickness).clamp(0, 1),
  })
}

fn encode(skin: Skin) -> Rgba {
  weight = exp(min(-skin.distance, reach) * sharpness)
  rgba(weight, skin.tilt.x * weight, skin.tilt.y * weight, 0)
}

pub fn decode(sum: Rgba) -> Skin {
  weight = max(sum.r, 0.001)
  Skin { distance: -ln(weight) / sharpness, tilt: sum.gb() / weight }
}

// A bubble is clear in the middle and a mirror at its edge, with a glint of the lamp. It fills
// with the `glow` of the floor.
pub fn Skin.over(self, behind: Rgb, light: Light, glow: F32) -> Rgb {
  slope = @tilt.length()
  mirror = slope.powi(5) * 0.55 + spot(@distance, max(light.pixel, 0.09)) * 0.45
  mirrored =
    rgb(0.1, 0.36, 0.62).mix(rgb(0.75, 0.95, 1), smoothstep(-0.6, 1, @tilt.y - @tilt.x * 0.4))
  glint = spot((@tilt - vec2(-0.36, 0.46)).length(), 0.17)
  gleam = spot((@tilt - vec2(0.3, -0.55)).length(), 0.35) * 0.25
  inside = behind * 0.85 + rgb(0.02, 0.045, 0.06) + mirrored * (mirror + gleam) + lamplight * glint
  behind.mix(inside + ember * (glow * 0.8), light.cover(@distance))
}
