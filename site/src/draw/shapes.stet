// Shapes are given by a point's distance from their edge, which is negative inside them.
import shading { Vec2, Vec3, noise, saturate, sqrt, vec2 }

pub fn rounded_box(at: Vec2, center: Vec2, half_size: Vec2, rounding: F32) -> F32 {
  outside = (at - center).abs() - half_size + rounding
  outside.max(Vec2.zero()).length() + min(max(outside.x, outside.y), 0) - rounding
}

// The way to `at` from the nearest point of a straight line.
pub fn from_line(at: Vec2, start: Vec2, end: Vec2) -> Vec2 {
  at - start.mix(end, saturate((at - start).dot(end - start) / (end - start).length_squared()))
}

// The direction that a ball or a tube faces, where `tilt` runs from 0 at its middle to 1 at its
// edge.
pub fn bulge(tilt: Vec2) -> Vec3 { Vec3.of(tilt, sqrt(max(1 - tilt.length_squared(), 0))) }

// A soft spot that's 1 where `distance` is 0, and has mostly faded by `radius`.
pub fn spot(distance: F32, radius: F32) -> F32 { (-(distance / radius).powi(2)).exp() }

// Noise from 0 to 1, with detail at three scales.
pub fn clouds(at: Vec2) -> F32 {
  turned = at.rotate(vec2(0.8, 0.6))
  noise(at) * 0.55 + noise(turned * 2.1 + 7) * 0.3 + noise(at * 4.3 + 19) * 0.15
}
