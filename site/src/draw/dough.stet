// The bagels. Each is a thick ring, which is squashed since it's seen from a little above.
import gpu
import graphics as g
import math { tau }
import shading { Quad, Rgb, Rgba, Vec2, direction, floor, fract, noise, rgb, smoothstep, vec2 }
import ../bagels { Bagel, Topping, radius }
import ./light { Light, lamplight, to_lamp }
import ./plate { Strip }
import ./shapes { bulge, spot }

const thickness: F32 = 1.62
const ring = radius - thickness

// The color and the shape of one seed. Its size is a share of the space between seeds.
data Seed { color: Rgb, half_size: Vec2 }

fn seed_of(topping: Topping) -> Seed {
  match topping {
    :sesame => Seed { color: rgb(1, 0.88, 0.6), half_size: vec2(0.3, 0.16) }
    :poppy => Seed { color: rgb(0.015, 0.015, 0.03), half_size: vec2(0.19, 0.17) }
    :salt => Seed { color: rgb(1, 1, 1), half_size: vec2(0.15, 0.12) }
  }
}

pub fn draw_bagels(edit pass: g.RenderPass, all: [Bagel], light: Light, strips: gpu.Buffer<Strip>) {
  pass.draw_quads(
    gpu.Buffer.of(all),
    :alpha,
    bagel => Quad.square(bagel.at, radius + 0.5),
    (pixel, bagel) => {
      at = pixel.position_2d()
      color_at(bagel, at, light, at.y - plate.blended(strips, at.x).surface)
    },
  )
}

fn color_at(bagel: Bagel, at: Vec2, light: Light, above_surface: F32) -> Rgba {
  squash = vec2(1, 0.76 + (bagel.turn * 2).sin() * 0.08)
  level = (at - bagel.at).rotate(direction(-bagel.roll))
  offset = level - ((level / squash).normalize() else vec2(1, 0)) * ring * squash
  on_crust = (level / squash).rotate(direction(bagel.turn)) + F32(Int(bagel.topping)) * 17
  plumpness = thickness * (0.94 + noise(on_crust * 0.4) * 0.12)
  facing = bulge(offset.rotate(direction(bagel.roll)) / plumpness)

  on_top = smoothstep(-0.1, 0.8, offset.y / plumpness * 0.6 + facing.z * 0.8)
  lit = facing.dot(to_lamp)
  gloss = lamplight * (max(lit, 0).powi(24) * 0.16)
  dry = crust(bagel.topping, on_crust, on_top) * (0.3 + smoothstep(-0.4, 1, lit) * 0.8) + gloss
  wet = dry * rgb(0.65, 0.72, 0.7) + rgb(0, 0.02, 0.04)
  color = dry.mix(wet, light.cover(above_surface)) + spot(above_surface, 0.12) * 0.15
  color.with_alpha(light.cover(offset.length() - plumpness))
}

// It's brown and seeded on top, and pale underneath. Each square of a grid has one seed.
fn crust(topping: Topping, at: Vec2, on_top: F32) -> Rgb {
  baked = rgb(0.9, 0.6, 0.25).mix(rgb(0.62, 0.22, 0.035), on_top * (0.75 + noise(at * 0.9) * 0.3))
  on_grid = at * 1.25
  square = on_grid.map(floor)
  scatter = vec2(noise(square), noise(square + 40)) * 0.4 + 0.3
  from_seed = (on_grid.map(fract) - scatter).rotate(direction(noise(square + 80) * tau))
  seed = seed_of(topping)
  on_seed = smoothstep(1.25, 0.75, (from_seed / seed.half_size).length())
  baked.mix(seed.color, on_seed * smoothstep(0.4, 0.7, on_top))
}
