// What the beans give off: steam as they dry, a flash and chaff as they crack, and smoke as they
// burn. These ride on the air, and affect nothing.
import math { tau }
import shading { Vec2, direction, vec2 }
import ./air { Air }
import ./batch { Batch }
import ./bean { Bean }
import ./board
import ./dice { Dice }
import ./figures { Figure }

// `grip` is how quickly it takes up the air's speed.
pub table Kind | steps_lived: F32 | grip: F32 {
  steam        | 90.0             | 0.2
  smoke        | 170.0            | 0.2
  chaff        | 260.0            | 0.07
  flash        | 16.0             | 0.0
}

// `age` runs from 0.0 to 1.0, and `quirk` is a random angle.
pub data Puff { kind: Kind, at: Vec2, velocity: Vec2, age: F32 = 0.0, quirk: F32 }

// `cracks` counts the beans that have popped.
pub type Puffs {
  pub readonly all: List<Puff> = [],
  pub readonly cracks: Int = 0,
  had_cracked: List<Bool> = List.filled(batch.size, false),
  dice: Dice = Dice.new(7),
}

pub fn Puffs.new() -> Puffs { Puffs {} }

pub fn Puffs.step(edit self, beans: Batch, figures: [Figure], air: Air) {
  for edit puff in @all { puff.drift(air) }
  @all.retain(puff => puff.age < 1.0)
  for id, place in beans.places {
    if place is :chamber(_) { @give_off(id, beans.beans[id], figures[id].at) }
  }
}

fn Puffs.give_off(edit self, id: Int, one: Bean, at: Vec2) {
  if one.has_cracked and not @had_cracked[id] {
    @had_cracked[id] = true
    @cracks += 1
    for kind in [Kind.flash, :chaff, :steam] { @add(kind, at) }
  }

  chance = @dice.roll(1000)
  if chance < 3 and one.water > 0 and one.temperature > 100 * bean.degree { @add(:steam, at) }
  if chance > 994
      and one.temperature > bean.scorch_temperature
      and one.color > bean.charcoal * 3 / 4 {
    @add(:smoke, at)
  }
}

fn Puffs.add(edit self, kind: Kind, at: Vec2) {
  quirk = F32(@dice.roll(1000)) / 1000.0 * tau
  velocity = if kind == :chaff { direction(quirk) * 0.45 } else { Vec2.zero() }
  @all.push(Puff { kind, at, velocity, quirk })
}

fn Puff.drift(edit self, air: Air) {
  @age += 1.0 / @kind.steps_lived
  cell = board.find_cell(@at.x.floor().to_int_clamped(), @at.y.floor().to_int_clamped()) else {
    @age = 1.0
    return
  }

  // What meets a wall fades before it can get through.
  if air.is_solid(cell) { @age += 0.08 }

  flutter = direction(@quirk + @age * 14.0) * 0.04
  buoyancy = vec2(0.0, if @kind == :chaff { 0.07 } else { -0.04 })
  @velocity = @velocity.mix(air.velocity(cell).to_f32() * 0.8 + flutter + buoyancy, @kind.grip)
  @at += @velocity
}
