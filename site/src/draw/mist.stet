// Vapor and spray.
import gpu
import graphics as g
import shading { Camera2d, Quad, Rgba, Vec2, noise, rgb, rgba, smoothstep, transparent, vec2 }
import ../spray { Fleck, Spray }
import ./light { Light }
import ./pot
import ./shapes { clouds, spot }

// The puffs are added up in a small picture, whose red says how thick the vapor is.
pub fn thickness(edit frame: g.Frame, view: Camera2d, all: Spray) -> g.Texture {
  frame.render_to_texture(128, 128, transparent, (edit pass) => {
    pass.camera = view
    pass.draw_quads(
      gpu.Buffer.of(all.flecks.filter(fleck => fleck.kind == :puff)),
      :sum,
      puff => Quad.square(puff.at, 3 + puff.age.sqrt() * 13),
      (pixel, puff) => {
        fade = smoothstep(0, 0.15, puff.age) * (1 - puff.age).powi(2)
        rgba(smoothstep(0.5, 0, (pixel.uv - 0.5).length()) * fade, 0, 0, 0)
      },
    )
  })
}

// Rising noise, which other noise twists, tears the vapor into wisps.
pub fn color_at(at: Vec2, light: Light, amount: F32) -> Rgba {
  if amount < 0.01 { return transparent }

  risen = at * vec2(0.13, 0.075) - vec2(0, light.time * 0.7)
  twist = vec2(noise(risen * 1.3 + light.time * 0.25), noise(risen * 1.1 + 31))
  wisps = smoothstep(0.33, 0.85, clouds(risen + twist * 1.5))

  // It can only get outside the kettle by going over the rim.
  escaping = max(smoothstep(0.5, -0.5, pot.hollow(at)), smoothstep(pot.rim - 2, pot.rim + 1, at.y))
  rgb(0.8, 0.83, 0.85)
    .with_alpha((1 - (amount * (wisps.powi(2) + 0.06) * -0.3).exp()) * escaping * 0.7)
}

pub fn draw_flecks(edit pass: g.RenderPass, all: Spray, light: Light) {
  pass.draw_quads(
    gpu.Buffer.of(all.flecks.filter(fleck => fleck.kind != :puff)),
    :alpha,
    fleck => Quad.square(fleck.at, 1.4),
    (pixel, fleck) => fleck_color(fleck, pixel.position_2d(), light),
  )
}

fn fleck_color(fleck: Fleck, at: Vec2, light: Light) -> Rgba? {
  if pot.hollow(at) > 0 { return none }

  distance = (at - fleck.at).length()
  if fleck.kind == :droplet {
    return rgb(0.45, 0.8, 0.9).with_alpha(light.cover(distance - 0.22 * (1 - fleck.age)))
  }

  // A ring is the color of heat, which the bubble has just given back.
  rgb(1, 0.6, 0.25)
    .with_alpha(spot(distance - fleck.age.sqrt() * 1.1, 0.11) * (1 - fleck.age).powi(2))
}
