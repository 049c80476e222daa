// How the player's walls and jets look.
import gpu
import graphics as g
import shading { Quad, Rgba, Vec2, abs, exp, fract, mix, noise, rgb, saturate, smoothstep, vec2 }
import ../board
import ../chamber { Chamber, Jet }
import ../layout { board_size }
import ./shapes { Look, box, brass, metal, steel, toward_lamp }

pub fn wall_grid(chamber: Chamber) -> g.Grid<F32> {
  var grid = g.Grid.filled(board.columns, board.rows, F32(0.0))
  grid.cells = gpu.Buffer.of(chamber.depths.map(depth => F32(depth)))
  grid
}

pub fn depth_at(walls: g.Grid<F32>, at: Vec2) -> F32 { walls.sample(at / board_size, mix) }

// A wall is a bar of steel that casts a shadow. `solidity` falls from 1.0 as it's swung away.
pub fn wall_color(walls: g.Grid<F32>, at: Vec2, solidity: F32, look: Look) -> Rgba? {
  depth = depth_at(walls, at)
  if depth < -1.6 { return none }

  facing = (depth_at(walls, at - toward_lamp * 0.7) - depth_at(walls, at + toward_lamp * 0.7)) / 1.3
  hammering = 0.85 + 0.3 * noise(at * 0.35)
  edge = 0.3 + 0.7 * smoothstep(-0.1, 0.65, depth)
  coverage = look.coverage(-depth)
  shadow = 0.55 * smoothstep(-1.2, 0.5, depth_at(walls, at + toward_lamp * 0.5))
    * smoothstep(-1.6, -1.0, depth)
  alpha = mix(shadow, 1.0, coverage)
  (metal(steel * hammering, facing) * (edge * coverage / max(alpha, 0.001))).with_alpha(
    alpha * solidity
  )
}

// `fire` runs from 0.0 to 1.0, with how hot and how hard the jet is blowing.
pub data Nozzle { mouth: Vec2, lean: F32, fire: F32 }

pub fn Nozzle.of(jet: Jet, fire: F64) -> Nozzle {
  Nozzle { mouth: jet.mouth().to_f32(), lean: F32(jet.direction().x), fire: F32(fire) }
}

pub fn Nozzle.quad(self) -> Quad { Quad.rectangle(@mouth + vec2(0.0, 1.1), vec2(7.0, 3.2), 0.0) }

// A brass block, whose vanes lean the way that it blows and let its element glow through.
pub fn Nozzle.color_at(self, at: Vec2, solidity: F32, look: Look) -> Rgba {
  offset = at - @mouth - vec2(0.0, 1.1)
  outline = box(offset, vec2(2.9, 1.25), 0.4)
  bevel = smoothstep(-0.4, 0.0, outline)
  casing = metal(brass, mix(-offset.y * 0.3, -offset.y / 1.25, bevel))

  slanted = offset.x + offset.y * @lean
  slot =
    max(abs(fract(slanted + 0.5) - 0.5) - 0.3, box(offset + vec2(0.0, 0.5), vec2(2.45, 1.2), 0.1))
  flicker = 0.8 + 0.4 * noise(vec2(slanted * 2.0, offset.y + look.time * 7.0))
  element = rgb(0.02, 0.012, 0.01)
    + rgb(2.6, 0.75, 0.12) * (@fire * flicker * exp(-saturate(offset.y + 0.6) * 1.2))
  casing.mix(element, look.coverage(slot)).with_alpha(look.coverage(outline) * solidity)
}
