// The parts of the machine that never move: its window, the chute and the tray.
import shading { Rgb, Rgba, Vec2, abs, exp, fract, mix, noise, rgb, saturate, smoothstep, vec2 }
import ../layout { board_size, duct_y, flue_end_y, flue_x, funnel_tip, pipe_radius }
import ./shapes { Look, box, brass, copper, metal, toward_lamp }

// style.css gives the page this color too, so that the canvas has no visible edge.
const room: Rgb = rgb(0.0086, 0.0065, 0.0056)
const enamel: Rgb = rgb(0.009, 0.04, 0.055)
const frame_width: F32 = 1.1

// `glow` is the hot air's, which shows in the window.
pub fn color_at(at: Vec2, glow: Rgba, look: Look) -> Rgb {
  in_view =
    smoothstep(0.0, -6.0, box(at - layout.top_left - layout.size / 2.0, layout.size / 2.0, 8.0))
  var color = room + rgb(0.03, 0.016, 0.008) * (smoothstep(0.0, 60.0, at.y) * in_view)
  color = with_tray(color, at, look)
  color = with_funnel(color, at, look)
  color = with_pipe(color, at, look)
  with_window(color, at, glow, look)
}

// A rounded strip of metal around a shape, from its outline to `width` outside it.
fn with_rim(
  under: Rgb,
  at: Vec2,
  look: Look,
  width: F32,
  tint: Rgb,
  outline: fn(Vec2) -> F32,
) -> Rgb {
  distance = outline(at)
  across = distance / width * 2.0 - 1.0
  outward = (outline(at + toward_lamp * 0.1) - distance) / 0.1
  sheen = 0.8 + 0.35 * noise(vec2(at.x * 0.09 + at.y * 0.07, 3.0))
  shadow = 1.0 - 0.6 * exp(-abs(distance - width / 2.0) / (width + 0.3))
  (under * shadow).mix(
    metal(tint * sheen, across * outward),
    look.coverage((abs(across) - 1.0) * width / 2.0),
  )
}

fn window_outline(at: Vec2) -> F32 { box(at - board_size / 2.0, board_size / 2.0 + 0.1, 1.0) }

fn with_window(under: Rgb, at: Vec2, glow: Rgba, look: Look) -> Rgb {
  dots = look.coverage(((at / 2.0).map(fract) - 0.5).length() * 2.0 - 0.07)
  lit = 0.55 + 0.75 * smoothstep(46.0, 0.0, (at - vec2(30.0, 20.0)).length())
  inside = (enamel * (lit + dots * 0.8)).mix(glow.rgb(), glow.a)
  color = under.mix(inside, look.coverage(window_outline(at)))
  framed = with_rim(color, at, look, frame_width, copper, point => window_outline(point))

  // The top and the bottom of the frame are slotted, which is where beans come and go.
  in_frame =
    vec2(fract(at.x / 2.0) * 2.0 - 1.0, abs(at.y - board_size.y / 2.0) - board_size.y / 2.0 - 0.65)
  slot = max(box(in_frame, vec2(0.68, 0.2), 0.2), abs(at.x - 30.0) - 28.0)
  framed.mix(room, look.coverage(slot) * 0.9)
}

// The pipe is the top right corner of a much larger box.
fn pipe_outline(at: Vec2) -> F32 {
  reach = vec2(400.0, 400.0)
  middle = vec2(flue_x - reach.x, duct_y + reach.y)
  abs(box(at - middle, reach, 2.5)) - pipe_radius
}

fn with_pipe(under: Rgb, at: Vec2, look: Look) -> Rgb {
  if at.y > flue_end_y + 0.5 or at.x > flue_x + 4.0 { return under }
  distance = pipe_outline(at)
  glass = enamel * (0.45 + 1.3 * smoothstep(-1.0, 0.0, distance))
    + rgb(0.03, 0.05, 0.06) * smoothstep(0.2, 0.0, abs(distance + 0.5))
  piped = with_rim(
    under.mix(glass, look.coverage(distance)),
    at,
    look,
    0.22,
    brass * 0.6,
    point => pipe_outline(point),
  )

  // Brass collars hold the lengths of glass together.
  (along, across) = if at.x > 62.0 and at.y > 0.0 {
    (at.y - flue_end_y, at.x - flue_x)
  } else {
    (at.x + 2.0, at.y - duct_y)
  }

  collar =
    box(vec2((fract(along / 19.0 + 0.5) - 0.5) * 19.0, across), vec2(0.5, pipe_radius + 0.45), 0.2)
  shown = piped.mix(metal(brass, -across / pipe_radius * 0.8), look.coverage(collar))

  under.mix(shown, out_of_the_dark(at))
}

// The duct, and the beans in it, fade into the dark at the left of the picture.
pub fn out_of_the_dark(at: Vec2) -> F32 {
  if at.y < 0.0 { smoothstep(-5.5, -2.5, at.x) } else { 1.0 }
}

fn funnel_outline(at: Vec2) -> F32 {
  from_tip = vec2(abs(at.x - funnel_tip.x), at.y - funnel_tip.y)
  slope = from_tip.y + max(from_tip.x - 2.0, 0.0) * 0.125
  max(slope, max(from_tip.x - 29.5, board_size.y - at.y))
}

fn with_funnel(under: Rgb, at: Vec2, look: Look) -> Rgb {
  inside = under.mix(enamel * 0.5, look.coverage(funnel_outline(at)))
  rimmed = with_rim(inside, at, look, 0.5, copper, point => funnel_outline(point))
  rimmed.mix(inside, look.coverage(box(at - funnel_tip, vec2(1.8, 1.0), 0.0)))
}

fn tray_outline(at: Vec2) -> F32 {
  box(at - layout.tray_middle, layout.tray_half_size - 0.3, 1.4)
}

// The tray is lined with pale linen, so that even the blackest beans show.
fn with_tray(under: Rgb, at: Vec2, look: Look) -> Rgb {
  distance = tray_outline(at)
  weave = noise(at * vec2(0.7, 7.0)) + noise(at * vec2(7.0, 0.7))
  linen = rgb(0.56, 0.5, 0.4) * ((0.88 + weave * 0.12) * mix(0.55, 1.0, saturate(-distance / 1.6)))
  with_rim(
    under.mix(linen, look.coverage(distance)),
    at,
    look,
    0.7,
    copper,
    point => tray_outline(point),
  )
}
