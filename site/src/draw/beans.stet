// How a bean looks.
import graphics as g
import shading {
  Quad, Rgb, Rgba, Vec2, abs, cos, direction, mix, noise, rgb, saturate, sin, smoothstep, sqrt,
  vec2, vec3,
}
import ../bean { Bean }
import ../figures { Figure }
import ../shade
import ./machine
import ./shapes { Look, toward_lamp }

// `radius` is half of its length. `roast` and `scorch` run from 0.0 to 1.0.
pub data Sprite { figure: Figure, radius: F32, shade: Rgb, roast: F32, scorch: F32, seed: F32 }

pub fn Sprite.of(one: Bean, figure: Figure) -> Sprite {
  Sprite {
    figure,
    radius: 0.7 * sqrt(F32(one.girth()) / 100.0 * F32(one.dry_mass) / 130_000.0),
    shade: shade.of(one.color),
    roast: F32(one.color) / F32(bean.charcoal),
    scorch: saturate(F32(one.temperature - bean.scorch_temperature) / F32(12 * bean.degree)),
    seed: F32(one.dry_mass % 97),
  }
}

// The quad has room around the bean for its shadow.
pub fn Sprite.quad(self) -> Quad { Quad.square(@figure.at, @radius * 1.4) }

pub fn Sprite.color_at(self, pixel: g.Fragment, firelight: Rgb, look: Look) -> Rgba {
  offset = (pixel.position_2d() - @figure.at) / @radius
  lengthwise = direction(@figure.turn)

  // On the bean's own axes, it's a circle whose radius is 1.0.
  width = 0.67 + 0.08 * abs(cos(@figure.roll))
  on_bean = vec2(offset.dot(lengthwise), offset.dot(lengthwise.perpendicular()) / width)
  from_middle = on_bean.length()
  coverage = look.coverage((from_middle - 1.0) * @radius * width)

  // A bean that's scorching has a red halo in place of its shadow.
  halo = rgb(1.0, 0.12, 0.01) * @scorch
  halo_alpha =
    0.5 * smoothstep(1.35, 0.8, mix(from_middle, (offset + toward_lamp * 0.2).length(), 0.5))
  alpha = mix(halo_alpha, 1.0, coverage)
  color = halo.mix(@lit(on_bean, lengthwise, firelight), coverage / max(alpha, 0.001))
  color.with_alpha(alpha * machine.out_of_the_dark(pixel.position_2d()))
}

fn Sprite.lit(self, on_bean: Vec2, lengthwise: Vec2, firelight: Rgb) -> Rgb {
  height = sqrt(saturate(1.0 - on_bean.length_squared()))
  slope = on_bean.rotate(lengthwise)
  facing = saturate(vec3(slope.x, slope.y, height).dot(vec3(-0.4, -0.58, 0.71)))
  mottling = 0.86 + 0.28 * noise(on_bean * 3.5 + @seed)

  // Oil comes to the surface of a dark roast, and makes it shine.
  gloss = facing.powi(24) * (0.035 + 0.16 * @roast * @roast)
  bounce =
    (rgb(0.03, 0.018, 0.012) + firelight * (@shade + 0.15)) * saturate(slope.y * 1.4 - 0.2).powi(2)
  @shade * (mottling * (0.28 + 0.85 * facing) * @crease(on_bean))
    + rgb(1.0, 0.9, 0.8) * gloss
    + bounce
}

// How much light the groove down the bean's flat side leaves. It slides out of sight as the bean
// rolls.
fn Sprite.crease(self, on_bean: Vec2) -> F32 {
  middle =
    sin(@figure.roll) * 0.7 * (1.0 - on_bean.x * on_bean.x) + sin(on_bean.x * 3.6 + @seed) * 0.07
  across = abs(on_bean.y - middle)
  groove = smoothstep(0.17, 0.04, across) * 0.8 - smoothstep(0.16, 0.0, abs(across - 0.26)) * 0.18
  1.0 - groove * smoothstep(-0.6, -0.1, cos(@figure.roll))
}
