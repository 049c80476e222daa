// Threads of light that show which way the air is going. Each trails from a mote that the GPU
// carries along, and curves back the way that the air came.
import gpu
import graphics as g
import shading { Rgba, Vec2, abs, fract, random, rgb, saturate, sin, smoothstep, vec2 }
import ../layout { board_size }
import ./shapes { Look, box }
import ./wind { Breath, breath_at }

// `age` runs from 0.0 to 1.0.
pub data Mote { at: Vec2, age: F32 }

const mote_count = 1000
const steps_lived: F32 = 80.0
const segments = 8

pub fn new_motes() -> gpu.Buffer<Mote> {
  gpu.Buffer.filled_by(mote_count, k => Mote { at: anywhere(k), age: random(k +% 77_777) })
}

fn anywhere(seed: Int) -> Vec2 { vec2(random(seed *% 2), random(seed *% 2 +% 1)) * board_size }

// Carries the motes along for this many steps. An old one starts again somewhere else.
pub fn carry(edit motes: gpu.Buffer<Mote>, air: g.Grid<Breath>, steps: F32, seed: Int) {
  motes.each((k, edit mote) => {
    for _ in 0..3 {
      mote.at += breath_at(air, mote.at).velocity() * (steps / 3.0)
    }

    mote.age += steps / steps_lived
    if mote.age >= 1.0 {
      mote = Mote { at: breezy_place(air, (seed *% mote_count +% k) *% 2), age: fract(mote.age) }
    }
  })
}

// Choosing the faster of two places keeps most motes where there's something to show.
fn breezy_place(air: g.Grid<Breath>, seed: Int) -> Vec2 {
  (one, other) = (anywhere(seed), anywhere(seed +% 1))
  is_faster = breath_at(air, one).velocity().length() > breath_at(air, other).velocity().length()
  if is_faster { one } else { other }
}

// `side` runs from -1.0 to 1.0 across the thread.
data Strand { color: Rgba, side: F32 }

pub fn draw(edit pass: g.RenderPass, motes: gpu.Buffer<Mote>, air: g.Grid<Breath>, look: Look) {
  camera = pass.camera
  pass.draw(
    :triangle_strip,
    2 * (segments + 1),
    motes.size,
    :add,
    (corner, k) => {
      (at, strand) = corner_of(try motes.items().get(k), corner, air, look)
      (camera.project(at), strand)
    },
    (_, strand, _) => strand.color.rgb()
      .with_alpha(strand.color.a * saturate(1.0 - abs(strand.side))),
  )
}

// The corners come in pairs, from the thread's head to its tail.
fn corner_of(mote: Mote, corner: Size, air: g.Grid<Breath>, look: Look) -> (Vec2, Strand) {
  var at = mote.at
  for segment in 0..segments {
    if segment < corner / 2 {
      velocity = breath_at(air, at).velocity()
      at -= velocity * (1.6 / (0.25 + velocity.length()))
    }
  }

  breath = breath_at(air, at)
  (speed, side) = (breath.velocity().length(), F32(corner % 2) * 2.0 - 1.0)
  taper = sin((F32(corner / 2) / F32(segments)).sqrt() * 3.14)
  in_window = saturate(-0.5 - box(at - board_size / 2.0, board_size / 2.0, 1.0))
  strength = smoothstep(0.004, 0.06, speed) * (0.14 + speed * 0.7) * sin(mote.age * 3.14)
  color = rgb(0.16, 0.45, 0.6).mix(rgb(1.0, 0.46, 0.16), smoothstep(40.0, 190.0, breath.celsius))
  outward = breath.velocity().normalize_or_zero().perpendicular() * max(0.09, look.pixel * 1.1)
  (
    at + outward * side,
    Strand { color: color.with_alpha(saturate(taper * strength * in_window)), side },
  )
}
