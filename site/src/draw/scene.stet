// Draws the kettle from back to front. It keeps nothing from one frame to the next.
import browser
import gpu
import graphics as g
import shading { Camera2d, Rgb, Vec2, black, rgb, vec2 }
import ../cells { Column }
import ../heat { step_seconds }
import ../kettle { Kettle }
import ../water
import ./dough
import ./faucet
import ./flames
import ./light { Light, ember }
import ./liquid { Liquid }
import ./mist
import ./plate { Strip }
import ./pot
import ./room
import ./steam { Skin }

// Shows all of the kettle, whatever the picture's shape. Its height is negative, so y runs up.
pub fn camera(aspect: F32) -> Camera2d {
  height = max(70, 86 / aspect)
  size = vec2(height * aspect, -height)
  Camera2d { top_left: vec2(pot.middle - 0.5, 21) - size / 2, size }
}

// All that's needed to paint the room, the kettle and the water in one pass. `aim` is the x of the
// cell that the tool is over.
data Backdrop {
  light: Light,
  aim: F32?,
  stream: F32,
  pool: Liquid,
  strips: gpu.Buffer<Strip>,
  steam_field: g.Texture,
}

pub fn draw(canvas: HTMLCanvasElement, kettle: Kettle, aim: Column?) {
  var frame = g.Frame.new(canvas)
  view = camera(F32(frame.width) / F32(frame.height))
  light = Light {
    time: F32(F64(kettle.steps) * step_seconds),
    pixel: view.size.x / F32(frame.width),
    flame: F32(kettle.flame) / 100,
  }

  strips = gpu.Buffer.of(plate.strips(kettle))
  backdrop = Backdrop {
    light,
    aim: aim.map(column => F32(column) + 0.5),
    stream: kettle.cold_tap.stream,
    pool: Liquid(edit frame, kettle),
    steam_field: steam.field(edit frame, view, kettle, strips),
    strips,
  }

  vapor = mist.thickness(edit frame, view, kettle.splashes)
  frame.render_to_screen(black, (edit pass) => {
    pass.camera = view
    pass.fill(pixel => backdrop.color_at(pixel.position_2d(), pixel.uv))
    liquid.draw_specks(edit pass, kettle, light)
    dough.draw_bagels(edit pass, kettle, light, backdrop.strips)
    mist.draw_flecks(edit pass, kettle.splashes, light)
    pass.fill_with_alpha(
      :alpha,
      pixel => mist.color_at(pixel.position_2d(), light, vapor.sample(pixel.uv).r),
    )
  })
}

fn Backdrop.color_at(self, at: Vec2, uv: Vec2) -> Rgb {
  var color = if pot.hollow(at) < 0.3 and at.y < pot.rim {
    @contents(at, uv)
  } else {
    room.color_at(at, @light)
      + flames.glow_at(at, @light)
      + ember * (plate.glow_at(at, @strips) * 0.2)
  }

  color = pot.with_fittings(color, at, @light)
  color = pot.with_walls(color, at, @light)
  color = plate.with_floor(color, at, @light, @strips)
  color = faucet.with_stream(color, at, @light, @stream, plate.blended(@strips, at.x).surface)
  color = faucet.with_tap(color, at, @light, @stream)
  if @aim is some(x) { plate.with_aim(color, at, @light, x) } else { color }
}

fn Backdrop.contents(self, at: Vec2, uv: Vec2) -> Rgb {
  above_surface = at.y - plate.blended(@strips, at.x).surface
  if above_surface > 6 { return pot.lining(at) }

  glow = plate.glow_at(at, @strips)
  wet = @pool.color_at(at, @light) * (1 - glow.sqrt() * 0.85) + liquid.sheen(above_surface)
  filled = pot.lining(at).mix(wet, @light.cover(above_surface))
  bubbling = steam.decode(@steam_field.sample(uv)).over(filled, @light, glow)
  plate.with_ridges(bubbling, at, @light, @strips)
}
