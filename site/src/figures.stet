// Where each bean is shown. A bean hops from cell to cell, and its figure glides after it, tumbling
// as it goes. Nothing here affects the roast.
import math { pi, tau }
import shading { Vec2, cos, random, saturate, smoothstep, vec2 }
import ./batch { Batch, BeanId, Ride }
import ./layout
import ./motion { Body }
import ./tray

// `turn` is its angle in the picture, and `roll` is its angle about its own length.
pub data Figure { at: Vec2, turn: F32, roll: F32 }

pub fn of(batch: Batch) -> List<Figure> {
  List.filled_by(batch.places.size, id => Figure {
    at: goal_of(batch, id) else layout.funnel_tip,
    turn: random(id) * tau,
    roll: random(id + 1000) * tau,
  })
}

pub fn follow(edit figures: [Figure], batch: Batch) {
  for id, edit figure in figures {
    if goal_of(batch, id) is some(goal) { figure.glide(id, (goal - figure.at) * 0.3) }
  }

  for id, place in tray.spots(batch) {
    if place is some(spot) { figures[id].settle(id, spot.in_picture() + quirk(id) * 0.3) }
  }
}

fn Figure.glide(edit self, id: BeanId, move: Vec2) {
  @at += move
  @turn += move.x * 0.6 + move.length() * quirk(id).x * 1.4
  @roll += move.length() * (0.5 + quirk(id).y)
}

// A bean drops to the tray, slides to its spot and rolls over onto its back.
fn Figure.settle(edit self, id: BeanId, spot: Vec2) {
  is_above_tray = @at.y < layout.tray_middle.y - layout.tray_half_size.y + 1.0
  way = if is_above_tray { vec2((spot.x - @at.x) * 0.15, 4.0) } else { spot - @at }
  @glide(id, way * min(0.09, 0.7 / max(way.length(), 0.001)))
  @roll -= (@roll - quirk(id).y * 1.6).sin() * 0.05
}

// Two numbers from -0.5 to 0.5 that are always the same for one bean.
fn quirk(id: BeanId) -> Vec2 { vec2(random(id + 2000), random(id + 3000)) - 0.5 }

fn goal_of(batch: Batch, id: BeanId) -> Vec2? {
  match batch.places[id] {
    :chamber(body) => in_chamber(body) + quirk(id) * 0.24
    :chute(ride) => in_chute(ride) + quirk(id) * (layout.pipe_radius * 1.1)
    :tray => none
  }
}

// Slow beans in alternate rows are nudged opposite ways, so that a heap doesn't look like a grid.
fn in_chamber(body: Body) -> Vec2 {
  at = vec2(F32(body.x), F32(body.y)) / F32(motion.cell_size)
  at + vec2(cos((at.y - 0.5) * pi) * 0.2 * smoothstep(300.0, 150.0, F32(body.down.abs())), 0.0)
}

fn in_chute(ride: Ride) -> Vec2 {
  (x, left) = (F32(ride.x) / F32(motion.cell_size), F32(ride.steps_left))
  progress = 1.0 - left / F32(ride.leg.steps)
  match ride.leg {
    :feed => vec2(x - max(left - 2.0, 0.0) * 0.8, layout.duct_y * saturate(left / 5.0))
    :flue => {
      along = x + progress * (layout.flue_x - x + layout.flue_end_y - layout.duct_y)
      vec2(min(along, layout.flue_x), layout.duct_y + max(along - layout.flue_x, 0.0))
    }
    :funnel => vec2(x, layout.board_size.y + 0.6).mix(layout.funnel_tip, progress * progress)
  }
}
