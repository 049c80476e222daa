// How steam, smoke, chaff and the flash of a crack look.
import graphics as g
import shading { Quad, Rgba, Vec2, abs, noise, rgb, saturate, sin, smoothstep, vec2 }
import ../layout { board_size }
import ../puffs { Puff }
import ./shapes { box }

pub fn quad_of(puff: Puff) -> Quad {
  match puff.kind {
    :steam => Quad.square(puff.at, 1.0 + puff.age * 3.5)
    :smoke => Quad.square(puff.at, 1.2 + puff.age * 6.0)
    :flash => Quad.square(puff.at, 0.8 + puff.age.sqrt() * 1.5)
    :chaff => {
      // A flake turns edge on and back as it flutters.
      breadth = 0.12 + 0.3 * abs(sin(puff.age * 50.0 + puff.quirk))
      Quad.rectangle(puff.at, vec2(0.6, breadth), puff.quirk + puff.age * 20.0)
    }
  }
}

pub fn color_of(puff: Puff, pixel: g.Fragment) -> Rgba {
  offset = pixel.uv * 2.0 - 1.0
  color = match puff.kind {
    :steam => rgb(0.8, 0.8, 0.85).with_alpha(billow(puff, offset) * 0.14)
    :smoke => rgb(0.09, 0.085, 0.09).with_alpha(billow(puff, offset) * 0.75)
    :chaff => rgb(0.8, 0.58, 0.3)
      .with_alpha(smoothstep(1.0, 0.6, offset.length()) * saturate(6.0 - puff.age * 6.0))
    :flash => rgb(1.6, 1.25, 0.7).with_alpha(spark(puff, offset))
  }

  in_window = saturate(-box(pixel.position_2d() - board_size / 2.0, board_size / 2.0, 1.0) / 1.5)
  color.rgb().with_alpha(color.a * in_window)
}

fn billow(puff: Puff, offset: Vec2) -> F32 {
  lumps = noise(offset * 1.8 + puff.quirk * 9.0 + vec2(0.0, puff.age * 2.0))
  smoothstep(1.0, 0.0, offset.length()) * lumps * smoothstep(0.0, 0.12, puff.age) * (1.0 - puff.age)
}

// A ring of short rays that fly outward.
fn spark(puff: Puff, offset: Vec2) -> F32 {
  rays = smoothstep(0.5, 0.95, sin((offset.y).atan2(offset.x + 0.0001) * 7.0 + puff.quirk * 7.0))
  rays * smoothstep(0.28, 0.0, abs(offset.length() - 0.7)) * (1.0 - puff.age)
}
