// Shows the bean that's being followed: a ring around it, the path that it has taken, and a
// close-up in the corner of the window.
import gpu
import graphics as g
import shading { Quad, Rgb, Rgba, Vec2, abs, black, rgb, smoothstep, vec2 }
import ../figures { Figure }
import ./beans { Sprite }
import ./shapes { Look, brass, metal, toward_lamp }

const lens_at: Vec2 = vec2(6.8, 47.2)
const lens_radius: F32 = 5.2
const magnification: F32 = 4.6
const ink: Rgb = rgb(0.25, 0.85, 1.0)

// One step of the path. `fade` runs from 0.0 at its oldest end to 1.0 at the bean.
data Stride { from: Vec2, to: Vec2, fade: F32 }

pub fn draw(edit pass: g.RenderPass, sprite: Sprite, trail: [Vec2], look: Look) {
  draw_trail(edit pass, trail, look)
  pass.draw_quads(
    gpu.Buffer.of([sprite]),
    :alpha,
    followed => Quad.square(followed.figure.at, 1.8),
    (pixel, followed) => ring_color(followed, pixel, look),
  )
  pass.draw_quads(
    gpu.Buffer.of([
      Sprite {
        ..sprite,
        figure: Figure { at: lens_at, turn: -0.7, roll: 0.15 },
        radius: sprite.radius * magnification,
      },
    ]),
    :alpha,
    _ => Quad.square(lens_at, lens_radius + 0.5),
    (pixel, enlarged) => close_up_color(enlarged, pixel, look),
  )
}

fn draw_trail(edit pass: g.RenderPass, trail: [Vec2], look: Look) {
  if trail.size < 2 { return }
  strides = List.filled_by(trail.size - 1, k => Stride {
    from: trail[k],
    to: trail[k + 1] + 0.001,
    fade: F32(k) / F32(trail.size),
  })

  pass.draw_quads(
    gpu.Buffer.of(strides),
    :alpha,
    stride => Quad.stroke(stride.from, stride.to, 0.12 + look.pixel),
    (pixel, stride) => {
      distance = shapes.line(pixel.position_2d(), stride.from, stride.to) - 0.12 * stride.fade
      ink.with_alpha(look.coverage(distance) * stride.fade * 0.8)
    },
  )
}

// The bean is drawn again inside the ring, so that the others can't hide it.
fn ring_color(sprite: Sprite, pixel: g.Fragment, look: Look) -> Rgba {
  ring = look.coverage(abs((pixel.position_2d() - sprite.figure.at).length() - 1.35) - 0.15)
  sprite.color_at(pixel, black, look).mix(ink.opaque(), ring)
}

fn close_up_color(sprite: Sprite, pixel: g.Fragment, look: Look) -> Rgba {
  offset = pixel.position_2d() - lens_at
  distance = offset.length() - lens_radius
  backing = rgb(0.5, 0.45, 0.37) * (0.5 + 0.5 * smoothstep(0.0, -2.5, distance))
  bean = sprite.color_at(pixel, black, look)
  rim = metal(brass, offset.normalize_or_zero().dot(toward_lamp) * distance / 0.35)
  color = backing.mix(bean.rgb(), bean.a).mix(rim, look.coverage(abs(distance) - 0.35))
  color.with_alpha(look.coverage(distance - 0.35))
}
