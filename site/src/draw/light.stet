// The light that everything is seen by, which makes the parts look like one place.
import shading { Rgb, Vec2, Vec3, rgb, saturate, smoothstep, vec3 }
import ./shapes { bulge, spot }

// The kitchen's lamp hangs above and to the left.
pub const to_lamp = vec3(-0.48, 0.62, 0.62)
pub const lamplight = rgb(1, 0.86, 0.68)

// The light from red-hot metal.
pub const ember = rgb(1, 0.13, 0.02)

// The conditions in one frame. `pixel` is the width of one, in the kettle's units, and `flame`
// runs from 0 to 1.
pub data Light { time: F32, pixel: F32, flame: F32 }

// How much of a pixel a shape covers, at this distance from its edge.
pub fn Light.cover(self, distance: F32) -> F32 { saturate(0.5 - distance / (@pixel * 1.3)) }

// Paints a rod of metal over `behind`. `offset` is the way to this pixel from the rod's axis.
pub fn Light.rod(self, behind: Rgb, offset: Vec2, radius: F32, color: Rgb) -> Rgb {
  cover = @cover(offset.length() - radius)
  if cover <= 0 { return behind }
  behind.mix(metal(color, bulge(offset / radius)), cover)
}

pub fn metal(color: Rgb, facing: Vec3) -> Rgb {
  lit = facing.dot(to_lamp)
  color * (0.08 + smoothstep(0, 1, lit).powi(2) * 0.85 + spot(lit + 0.25, 0.2) * 0.2)
    + lamplight * (saturate(lit).powi(40) * 0.5)
}
