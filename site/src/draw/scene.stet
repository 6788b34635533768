// Draws the kettle from back to front. It keeps nothing from one frame to the next.
import browser
import gpu
import graphics as g
import shading { Camera2d, Rgb, Vec2, black, rgb, vec2 }
import ../heat { step_seconds }
import ../kettle { Kettle }
import ../water
import ./flames
import ./light { Light }
import ./liquid { Liquid }
import ./plate { Strip }
import ./pot
import ./room
import ./steam { Skin }

// Shows all of the kettle, whatever the picture's shape. Its height is negative, so y runs up.
pub fn camera(aspect: F32) -> Camera2d {
  height = max(70, 86 / aspect)
  size = vec2(height * aspect, -height)
  Camera2d { top_left: vec2(pot.middle - 0.5, 21) - size / 2, size }
}

// All that's needed to paint the room, the kettle and the water in one pass.
data Backdrop { light: Light, pool: Liquid, strips: gpu.Buffer<Strip>, steam_field: g.Texture }

pub fn draw(canvas: HTMLCanvasElement, kettle: Kettle) {
  var frame = g.Frame.new(canvas)
  view = camera(F32(frame.width) / F32(frame.height))
  light = Light {
    time: F32(F64(kettle.steps) * step_seconds),
    pixel: view.size.x / F32(frame.width),
    flame: F32(kettle.flame) / 100,
  }

  backdrop = Backdrop {
    light,
    pool: Liquid(edit frame, kettle),
    strips: gpu.Buffer.of(plate.strips(kettle)),
    steam_field: steam.field(edit frame, view, kettle),
  }

  frame.render_to_screen(black, (edit pass) => {
    pass.camera = view
    pass.fill(pixel => backdrop.color_at(pixel.position_2d(), pixel.uv))
    liquid.draw_specks(edit pass, kettle.flour, light)
  })
}

fn Backdrop.color_at(self, at: Vec2, uv: Vec2) -> Rgb {
  behind = if pot.hollow(at) < 0.3 and at.y < pot.rim {
    @contents(at, uv)
  } else {
    room.color_at(at, @light) + flames.glow_at(at, @light)
  }

  walled = pot.with_walls(pot.with_fittings(behind, at, @light), at, @light)
  plate.with_floor(walled, at, @light, @strips)
}

fn Backdrop.contents(self, at: Vec2, uv: Vec2) -> Rgb {
  if at.y > @pool.depth { return pot.lining(at) }
  steam.decode(@steam_field.sample(uv)).over(@pool.color_at(at, @light), @light)
}
