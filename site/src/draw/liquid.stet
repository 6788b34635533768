// The water, colored by how warm it is.
import gpu
import graphics as g
import shading { Quad, Rgb, Rgba, Vec2, noise, rgb, rgba, smoothstep, transparent, vec2 }
import ../cells { columns, rows }
import ../kettle { Kettle }
import ../specks { Speck }
import ../water
import ./light { Light }
import ./pot
import ./shapes { from_line, spot }

// Each pixel of `warmth` has the degrees by which one cell is above the `mean`.
pub data Liquid { warmth: g.Texture, mean: F32, depth: F32 }

pub fn Liquid.new(edit frame: g.Frame, kettle: Kettle) -> Liquid {
  temperatures = gpu.Buffer.of(water.temperatures(kettle.books))
  mean = water.mean_temperature(kettle.books)
  warmth = frame.render_to_texture(
    columns,
    rows,
    transparent,
    (edit pass) => pass.fill(
      pixel => rgb(temperatures.items()[pixel.row() * columns + pixel.column()] - mean, 0, 0)
    ),
  )

  Liquid { warmth, mean, depth: water.depth(kettle.books) }
}

// Four samples hide the corners of the cells.
fn Liquid.warmth_at(self, at: Vec2) -> F32 {
  var sum: F32 = 0
  for nudge in [vec2(0.4, 0.15), vec2(-0.15, 0.4), vec2(-0.4, -0.15), vec2(0.15, -0.4)] {
    sum += @warmth.sample((at + nudge) / vec2(water.width, @depth)).r
  }

  sum / 4
}

pub fn Liquid.color_at(self, at: Vec2, light: Light) -> Rgb {
  warmth = @warmth_at(at)
  below_surface = max(@depth - at.y, 0)
  slant = at.x - below_surface * 0.3
  beams =
    noise(vec2(slant * 0.3, light.time * 0.5)) * noise(vec2(slant * 0.8, light.time * 0.9 + 9))
  lit = 0.42 + (below_surface / -11).exp() * (0.75 + beams * 1.1)
  walls = 0.4 + 0.6 * smoothstep(-1, 9, min(at.x, water.width - at.x))

  // Warm water bends light, so the far wall wavers behind it.
  far_wall = pot.lining(at + vec2(warmth * 0.7, 0)).g * 9
  tint(@mean + min(warmth, 0) * 2.5) * ((lit + far_wall) * walls) + plume(warmth)
}

// Water that's warmer than the rest is paler, and has faint lines that join equal temperatures.
fn plume(warmth: F32) -> Rgb {
  strength = 1 - (max(warmth, 0) / -9).exp()
  contour = (0.5 - (strength * 42).cos() * 0.5).powi(4) * (1 - strength)
  rgb(0.03, 0.26, 0.24) * (strength + contour * 0.13)
}

// The underside of the surface catches the light.
pub fn sheen(above_surface: F32) -> Rgb {
  rgb(0.45, 0.7, 0.75) * spot(above_surface, 0.2) + rgb(0.02, 0.1, 0.12) * spot(above_surface, 1.2)
}

// Water goes from a deep blue when it's cold to turquoise at the boil.
fn tint(degrees: F32) -> Rgb {
  cool = rgb(0.004, 0.015, 0.13).mix(rgb(0.006, 0.06, 0.22), smoothstep(25, 82, degrees))
  cool.mix(rgb(0.008, 0.17, 0.24), smoothstep(74, 102, degrees))
}

// A speck is drawn as a streak, which is longer where the water is quicker.
pub fn draw_specks(edit pass: g.RenderPass, kettle: Kettle, light: Light) {
  pass.draw_quads(
    gpu.Buffer.of(kettle.flour.filter(speck => speck.at.y < kettle.top.height_at(speck.at.x))),
    :add,
    speck => Quad.stroke(speck.at, tail_of(speck), 0.3),
    (pixel, speck) => speck_color(speck, pixel.position_2d(), light),
  )
}

// In a small picture it has to be drawn too wide, so it's made fainter to match.
fn speck_color(speck: Speck, at: Vec2, light: Light) -> Rgba {
  width = max(light.pixel * 0.7, 0.07)
  strength = spot(from_line(at, speck.at, tail_of(speck)).length(), width) * 0.07 / width
  rgba(0.5, 0.8, 0.9, strength * speck.age * (1 - speck.age) * 0.5)
}

fn tail_of(speck: Speck) -> Vec2 { speck.at - speck.velocity * 0.06 + 0.01 }
