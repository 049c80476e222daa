// The air as the GPU sees it, and the glow where it's hot.
import gpu
import graphics as g
import shading { Rgb, Rgba, Vec2, abs, fract, noise, rgb, smoothstep, vec2 }
import ../air { Air }
import ../board
import ../layout { board_size }
import ./shapes { Look }

// The air in one cell. Its velocity is in cells for each step.
pub data Breath { across: F32, down: F32, celsius: F32 }
pub Breath is vector

pub fn Breath.velocity(self) -> Vec2 { vec2(@across, @down) }

pub fn grid_of(air: Air) -> g.Grid<Breath> {
  var grid =
    g.Grid.filled(board.columns, board.rows, Breath { across: 0.0, down: 0.0, celsius: 0.0 })
  grid.cells = gpu.Buffer.of(List.filled_by(board.cell_count, cell => {
    velocity = air.velocity(cell).to_f32()
    Breath { across: velocity.x, down: velocity.y, celsius: F32(air.temperature(cell)) }
  }))

  grid
}

pub fn breath_at(grid: g.Grid<Breath>, at: Vec2) -> Breath {
  grid.sample(at / board_size, (a, b, t) => a + (b - a) * t)
}

// Most of the chamber is kept dark, so that brown beans stand out. Only fresh, fast air is bright.
pub fn glow_at(grid: g.Grid<Breath>, at: Vec2, look: Look) -> Rgba {
  breath = breath_at(grid, at)
  flicker = shimmer(at, breath.velocity(), look.time)
  celsius = breath.celsius * (0.86 + 0.28 * flicker)
  ember = rgb(0.022, 0.007, 0.026).mix(rgb(0.075, 0.009, 0.016), smoothstep(130.0, 270.0, celsius))
  color = ember + Breath { ..breath, celsius }.flame() * (0.6 + 0.8 * flicker)
  color.with_alpha(smoothstep(25.0, 150.0, celsius) * 0.94)
}

fn Breath.flame(self) -> Rgb {
  speed = @velocity().length()
  brightness = smoothstep(110.0, 300.0, @celsius) * smoothstep(0.1, 1.5, speed)
  rgb(0.7, 0.075, 0.008)
      .mix(rgb(1.5, 0.62, 0.1), smoothstep(0.5, 1.3, brightness * @celsius / 270.0))
    * brightness
}

// The light that the hot air casts on a bean, from beneath.
pub fn firelight_at(grid: g.Grid<Breath>, at: Vec2) -> Rgb {
  breath_at(grid, at + vec2(-1.5, 1.5)).flame() + breath_at(grid, at + vec2(1.5, 1.5)).flame()
}

// Noise that drifts with the air. Two copies take turns, each fading out before it's stretched far.
fn shimmer(at: Vec2, velocity: Vec2, time: F32) -> F32 {
  (first, second) = (fract(time * 2.5), fract(time * 2.5 + 0.5))
  weight = abs(first * 2.0 - 1.0)
  grain = vec2(0.75, 0.16)
  noise((at - velocity * (first * 10.0)) * grain) * (1.0 - weight)
    + noise((at - velocity * (second * 10.0)) * grain + 40.0) * weight
}
