// The bagels. Each is a thick ring, which is squashed since it's seen from a little above.
import gpu
import graphics as g
import math { pi, tau }
import shading {
  Quad, Rgb, Rgba, Vec2, direction, floor, fract, mix, noise, rgb, saturate, smoothstep, sqrt, vec2,
  vec3,
}
import ../bagels { Topping, radius }
import ../cooking { Cooked, steps_until_done, steps_until_overdone }
import ../heat { steps_in_a_second }
import ../kettle { Kettle }
import ./light { Light, lamplight, to_lamp }
import ./plate { Strip }
import ./shapes { bulge, spot }

const thickness: F32 = 1.62
const ring = radius - thickness
const to_water = vec3(-0.3, -0.5, 0.81)

// The color and the shape of one seed. Its size is a share of the space between seeds. A pale one
// has to be darker to show `on_dough`.
data Seed { color: Rgb, on_dough: Rgb, half_size: Vec2 }

fn seed_of(topping: Topping) -> Seed {
  match topping {
    :sesame => Seed {
      color: rgb(1, 0.88, 0.6),
      on_dough: rgb(0.5, 0.24, 0.05),
      half_size: vec2(0.3, 0.16),
    }
    :poppy => Seed {
      color: rgb(0.015, 0.015, 0.03),
      on_dough: rgb(0.015, 0.015, 0.03),
      half_size: vec2(0.19, 0.17),
    }
    :salt => Seed {
      color: rgb(1, 1, 1),
      on_dough: rgb(0.3, 0.38, 0.48),
      half_size: vec2(0.15, 0.12),
    }
  }
}

// How one side looks. Each runs from 0 to 1, as it comes to be done and then as it's overdone.
data Skin { boiled: F32 = 0, wrinkled: F32 = 0 }

// `upright` goes from 1 with the topped side up, through 0 when it's edge on, to -1.
data Look {
  topping: Topping,
  is_raw: Bool,
  at: Vec2,
  roll: F32,
  turn: F32,
  upright: F32,
  topped: Skin,
  plain: Skin,
}

fn skin_after(steps: Size) -> Skin {
  // The first step at which it's overdone counts, so that it already has wrinkles then.
  overdone_steps = steps - steps_until_overdone + 1
  Skin {
    boiled: smoothstep(F32(steps_until_done) / 2, F32(steps_until_done), F32(steps)),
    wrinkled: sqrt(saturate(F32(overdone_steps) / F32(4 * steps_in_a_second))),
  }
}

fn looks(kettle: Kettle) -> List<Look> {
  List.filled_by(kettle.floating.size, piece => {
    bagel = kettle.floating[piece]
    cooked = if kettle.batch is some(batch) { batch.cooked[piece] } else { Cooked {} }
    Look {
      topping: bagel.topping,
      is_raw: bagel.is_raw,
      at: bagel.at,
      roll: bagel.roll + (bagel.tumble * pi).sin() * 0.35,
      turn: bagel.turn,
      upright: (bagel.tumble * pi).cos(),
      topped: skin_after(cooked.topped),
      plain: skin_after(cooked.plain),
    }
  })
}

pub fn draw_bagels(
  edit pass: g.RenderPass,
  kettle: Kettle,
  light: Light,
  strips: gpu.Buffer<Strip>,
) {
  pass.draw_quads(
    gpu.Buffer.of(looks(kettle)),
    :alpha,
    bagel => Quad.square(bagel.at, radius + 0.5),
    (pixel, bagel) => {
      at = pixel.position_2d()
      color_at(bagel, at, light, at.y - plate.blended(strips, at.x).surface)
    },
  )
}

fn color_at(bagel: Look, at: Vec2, light: Light, above_surface: F32) -> Rgba {
  squash = vec2(1, 0.76 + (bagel.turn * 2).sin() * 0.08)
  level = (at - bagel.at).rotate(direction(-bagel.roll))

  // As it flips, the ring closes to a line and opens again the other way up.
  (open, up) = (bagel.upright.abs(), if bagel.upright < 0 { F32(-1) } else { F32(1) })
  on_ring = ((level / squash).normalize() else vec2(1, 0)) * ring * squash
  offset = level - vec2(level.x.clamp(-ring, ring), 0).mix(on_ring, open)
  own = level / squash / vec2(1, mix(0.45, 1, open) * up)
  on_crust = own.rotate(direction(bagel.turn)) + F32(Int(bagel.topping)) * 17

  // The half of the picture that's in the water is the side that's down.
  on_topped = smoothstep(-0.7, 0.7, own.y)
  skin = Skin {
    boiled: mix(bagel.plain.boiled, bagel.topped.boiled, on_topped),
    wrinkled: mix(bagel.plain.wrinkled, bagel.topped.wrinkled, on_topped),
  }

  crease = skin.wrinkled * crease_at(own.rotate(direction(bagel.turn)), on_crust)
  swell = if bagel.is_raw {
    0.8 + skin.boiled * 0.32 - skin.wrinkled * 0.08 - crease * 0.14
  } else {
    1
  }

  plumpness = thickness * (0.94 + noise(on_crust * 0.4) * 0.12) * swell
  facing = bulge(offset.rotate(direction(bagel.roll)) / plumpness)

  on_top = smoothstep(-0.1, 0.8, offset.y * up / plumpness * 0.6 + facing.z * 0.8)
  on_seed = seed_at(bagel.topping, on_crust)
  seed = seed_of(bagel.topping)
  lit = facing.dot(to_lamp)
  (paint, gloss) = if bagel.is_raw {
    // The water throws some light back up, so the side that's down can shine too.
    shine = smoothstep(0.93, 0.98, lit) + smoothstep(0.95, 0.99, facing.dot(to_water)) * 0.7
    glint = shine * skin.boiled * (1 - skin.wrinkled * 0.8)
    (dough(skin, crease).mix(seed.on_dough, on_seed * on_topped), rgb(0.5, 0.6, 0.9) * glint)
  } else {
    seeded = on_seed * smoothstep(0.4, 0.7, on_top)
    (crust(on_crust, on_top).mix(seed.color, seeded), lamplight * (max(lit, 0).powi(24) * 0.16))
  }

  dry = paint * (0.3 + smoothstep(-0.4, 1, lit) * 0.8) + gloss
  wet = dry * rgb(0.65, 0.72, 0.7) + rgb(0, 0.02, 0.04)
  color = dry.mix(wet, light.cover(above_surface)) + spot(above_surface, 0.12) * 0.15
  color.with_alpha(light.cover(offset.length() - plumpness))
}

// Creases run outward from the hole, and wander a little. This is 1 at the bottom of one.
fn crease_at(from_hole: Vec2, on_crust: Vec2) -> F32 {
  outward = from_hole.normalize() else vec2(1, 0)
  spot(noise(outward * 4.5 + noise(on_crust * 0.9) * 0.7 + 30) - 0.5, 0.11)
}

// It's as pale as flour at first, and boils to the color of cream.
fn dough(skin: Skin, crease: F32) -> Rgb {
  rgb(0.76, 0.7, 0.58)
    .mix(rgb(0.85, 0.6, 0.26), skin.boiled)
    .mix(rgb(0.3, 0.19, 0.09), crease * 0.75)
}

// A baked one is brown on top, and pale underneath.
fn crust(at: Vec2, on_top: F32) -> Rgb {
  rgb(0.9, 0.6, 0.25).mix(rgb(0.62, 0.22, 0.035), on_top * (0.75 + noise(at * 0.9) * 0.3))
}

// How much of a pixel is seed. Each square of a grid has one.
fn seed_at(topping: Topping, at: Vec2) -> F32 {
  on_grid = at * 1.25
  square = on_grid.map(floor)
  scatter = vec2(noise(square), noise(square + 40)) * 0.4 + 0.3
  from_seed = (on_grid.map(fract) - scatter).rotate(direction(noise(square + 80) * tau))
  smoothstep(1.25, 0.75, (from_seed / seed_of(topping).half_size).length())
}
