// Outlines and finishes that the shaders share. A distance is negative inside its shape.
import shading { Rgb, Vec2, rgb, saturate, smoothstep, vec2 }

// What every shader knows. `pixel` is the width of one, in cells.
pub data Look { pixel: F32, time: F32 }

// How much of a pixel at this distance is inside the shape.
pub fn Look.coverage(self, distance: F32) -> F32 { saturate(0.5 - distance / @pixel) }

pub fn box(offset: Vec2, half_size: Vec2, rounding: F32) -> F32 {
  beyond = offset.abs() - half_size + rounding
  beyond.max(Vec2.zero()).length() + min(max(beyond.x, beyond.y), 0.0) - rounding
}

pub fn line(at: Vec2, from: Vec2, to: Vec2) -> F32 {
  along = saturate((at - from).dot(to - from) / max((to - from).length_squared(), 0.0001))
  (at - from.mix(to, along)).length()
}

// The lamp is above and to the left.
pub const toward_lamp: Vec2 = vec2(-0.55, -0.83)

// Polished metal. `facing` runs from -1.0 where it slopes away from the lamp to 1.0 toward it.
pub fn metal(tint: Rgb, facing: F32) -> Rgb {
  body = tint * (0.2 + 0.8 * smoothstep(-1.0, 0.8, facing))
  body + rgb(0.5, 0.4, 0.3) * (smoothstep(0.35, 0.95, facing) * 0.7)
}

pub const copper: Rgb = rgb(0.52, 0.19, 0.075)
pub const brass: Rgb = rgb(0.6, 0.38, 0.11)
pub const steel: Rgb = rgb(0.4, 0.44, 0.47)
