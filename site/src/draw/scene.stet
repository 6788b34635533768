// Draws the kettle from back to front. It keeps nothing from one frame to the next.
import browser
import gpu
import graphics as g
import shading { Camera2d, Rgb, Vec2, black, rgb, vec2 }
import ../heat { step_seconds }
import ../kettle { Kettle }
import ../water
import ./flames
import ./light { Light }
import ./liquid { Liquid }
import ./plate { Strip }
import ./pot
import ./room

// Shows all of the kettle, whatever the picture's shape. Its height is negative, so y runs up.
pub fn camera(aspect: F32) -> Camera2d {
  height = max(70, 86 / aspect)
  size = vec2(height * aspect, -height)
  Camera2d { top_left: vec2(pot.middle - 0.5, 21) - size / 2, size }
}

pub fn draw(canvas: HTMLCanvasElement, kettle: Kettle) {
  var frame = g.Frame.new(canvas)
  view = camera(F32(frame.width) / F32(frame.height))
  light = Light {
    time: F32(F64(kettle.steps) * step_seconds),
    pixel: view.size.x / F32(frame.width),
    flame: F32(kettle.flame) / 100,
  }

  strips = gpu.Buffer.of(plate.strips(kettle))

  pool = Liquid(edit frame, kettle)

  frame.render_to_screen(black, (edit pass) => {
    pass.camera = view
    pass.fill(pixel => backdrop(pixel.position_2d(), light, pool, strips))
    pass.draw_quads(
      gpu.Buffer.of(kettle.flour),
      :add,
      liquid.speck_quad,
      (pixel, speck) => liquid.speck_color(speck, pixel.position_2d(), light),
    )
  })
}

fn backdrop(at: Vec2, light: Light, pool: Liquid, strips: gpu.Buffer<Strip>) -> Rgb {
  is_inside = pot.hollow(at) < 0.3 and at.y < pot.rim
  behind = if not is_inside {
    room.color_at(at, light) + flames.glow_at(at, light)
  } else if at.y < pool.depth {
    pool.color_at(at, light)
  } else {
    pot.lining(at)
  }

  walled = pot.with_walls(pot.with_fittings(behind, at, light), at, light)
  plate.with_floor(walled, at, light, strips)
}
