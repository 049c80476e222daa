// The whole machine. It blows air through the chamber, and lets the air and the beans act on each
// other.
import json { Json }
import ./air { Air, Blast, Filling }
import ./batch { Batch }
import ./bean { Gust }
import ./board { Cell, Field }
import ./chamber { Jet }
import ./grade { Grade }
import ./profile { Setting }
import ./sealing
import ./setup { Setup }

pub const steps_a_second = 60
const steps_to_fall = 140

// In cells for each step.
const top_jet_speed = 1.6

// These are in the order that they happen. While the batch is `dropping`, the walls and the jets
// are swung out of its way.
pub type Phase = loading | roasting | dropping | done

// Until the drop, the chamber is shut: the batch is in it, or is pouring in.
pub fn Phase.is_shut(self) -> Bool { self is :loading | :roasting }

// First crack comes once more beans than this have cracked.
const early_cracks = 120

// The clock, and the temperature of the chamber's middle bean, as the batch was dropped.
pub data Drop { second: Int, celsius: Int }
pub Drop is Json

// `fan` follows the blower's setting, and takes a moment to get there. `first_crack` is the clock's
// second when that came, and so is `last_knock`. A batch that's all spilled or blown out has no
// `drop`.
pub type Roaster {
  pub readonly batch: Batch,
  pub readonly air: Air = Air(),
  pub readonly phase: Phase = :loading,
  pub readonly roasting_steps: Int = 0,
  pub readonly fan: F64 = 0.0,
  pub readonly first_crack: Int? = none,
  pub readonly drop: Drop? = none,
  pub readonly last_knock: Int? = none,
}
  claim @roasting_steps >= 0
  claim if @last_knock is some(second) { second <= @roasting_steps / 60 }
  // It's done just when every bean is on the tray.
  claim (@phase == :done) == @batch.places.all(place => place == :tray)
  // There's no first crack without the beans to show for it, and none is missed before the drop.
  claim if @first_crack is not none { @batch.count_cracked() > 120 }
  claim if @phase is :loading | :roasting and @first_crack is none { @batch.count_cracked() <= 120 }

pub fn Roaster.new(seed: u32) -> Roaster {
  claim result.phase == :loading

  Roaster { batch: Batch.new(seed) }
}

pub fn Roaster.is_shut(self) -> Bool { @phase.is_shut() }

// The roast's clock. It starts when the pour ends, and stops at the drop.
pub fn Roaster.seconds(self) -> Int { @roasting_steps / steps_a_second }

// The blower and the heat that the next step will use.
pub fn Roaster.setting(self, setup: Setup) -> Setting {
  claim if setup.steering == :in_charge {
    setup.profile.gives(@roasting_steps / 60, result)
  } else {
    result.blower == setup.blower and result.celsius == setup.celsius
  }

  setup.setting_at(@seconds())
}

pub fn Roaster.drop_batch(edit self) {
  claim @phase == if old @phase == :done { Phase.done } else { Phase.dropping }
  claim identical(@batch, old @batch) and @first_crack == old @first_crack
  claim (old self).notes_drop_fairly(self)
  claim @roasting_steps == old @roasting_steps and @last_knock == old @last_knock

  if not @is_shut() { return }
  @phase = :dropping
  @drop = Drop { second: @seconds(), celsius: @batch.middle_celsius() }
}

// The drop is noted just as the chamber opens, and at no other time.
spec fn Roaster.notes_drop_fairly(self, after: Roaster) -> Bool {
  if not @is_shut() or after.phase != :dropping { return after.drop == @drop }
  after.drop is some(drop)
    and drop.second == after.roasting_steps / 60
    and drop.celsius == after.batch.middle_celsius()
}

pub fn Roaster.can_knock(self) -> Bool { @phase == :roasting and @last_knock != @seconds() }

// A knock comes between two steps, so the beans feel the air as the last step left it.
pub fn Roaster.knock(edit self, setup: Setup) {
  claim if old @phase == :roasting and old @last_knock != @roasting_steps / 60 {
    @last_knock == @roasting_steps / 60 and (old self).knocks_fairly_to(self, setup)
  } else {
    identical(self, old self)
  }

  // It changes no bean's temperature or color, and leaves the air and the clock alone.
  claim identical(@batch.beans, old @batch.beans)
  claim identical(self, Roaster { ..old self, batch: @batch, last_knock: @last_knock })

  if not @can_knock() { return }
  @last_knock = @seconds()
  targets = setup.chamber.jets.map(jet => jet.target())
  @batch.knock(targets, @solids(setup), @air.gusts(@batch.occupants))
}

// The batch's rules for a knock, with the player's walls and jets.
pub spec fn Roaster.knocks_fairly_to(self, after: Roaster, setup: Setup) -> Bool {
  targets = setup.chamber.jets.map(jet => jet.target())
  @batch.knocks_fairly_to(after.batch, targets, @solids(setup), @air.gusts(@batch.occupants))
}

pub fn Roaster.step(edit self, setup: Setup) {
  // Nothing that the player builds can stop the machine. Only its clock could, by running out.
  require @roasting_steps < Int.max_value()
  claim never panics

  claim (old self).steps_fairly_to(self, setup)

  // Whatever the air does, no bean turns lighter.
  claim every id in 0..batch.size { @batch.beans[id].color >= (old @batch).beans[id].color }

  // The phases only go forward, and the roast starts as soon as the pour is over.
  claim Int(@phase) >= Int(old @phase)
  claim if old @phase == :loading and @phase != :done {
    @phase == if @batch.is_pouring() { Phase.loading } else { Phase.roasting }
  }

  // A batch that's to be dropped by hand is never dropped for the player.
  claim if setup.goal is none and @phase == :dropping { old @phase == :dropping }

  // First crack is noted in the step that takes the count past 120, unless that's after the drop.
  claim if old @is_shut() and old @batch.count_cracked() <= 120 and @batch.count_cracked() > 120 {
    @first_crack is some(second) and second == @roasting_steps / 60
  } else {
    @first_crack == old @first_crack
  }

  claim (old self).notes_drop_fairly(self)

  // The clock never goes back and a knock is never forgotten, so no second can have another.
  claim @roasting_steps >= old @roasting_steps and @last_knock == old @last_knock

  solids = @solids(setup)
  @blow(setup, solids)
  gusts = @air.gusts(@batch.occupants)
  @cool_air(gusts)
  if @phase == :roasting { @roasting_steps += 1 }
  @batch.step(solids, gusts)
  if @phase.is_shut() and @first_crack is none and @batch.count_cracked() > early_cracks {
    @first_crack = @roasting_steps / steps_a_second
  }

  next = next_phase(@phase, @batch, setup.goal)
  if next == :dropping { @drop_batch() } else { @phase = next }
}

// The batch's rules, for the player's walls and the air that the jets have just blown.
pub spec fn Roaster.steps_fairly_to(self, after: Roaster, setup: Setup) -> Bool {
  walls = @solids(setup)
  gusts = @blown(setup, walls).gusts(@batch.occupants)
  every id in 0..batch.size {
    batch.moves_fairly(@batch.beans[id], @batch.places[id], after.batch.places[id], walls, gusts)
      and batch.roasts_fairly(@batch.beans[id], after.batch.beans[id], @batch.places[id], gusts)
  }
}

fn Roaster.solids(self, setup: Setup) -> Field<Bool> {
  claim every cell: Cell {
    result[cell] == (@phase is :loading | :roasting and setup.chamber.is_solid(cell))
  }

  if @is_shut() { setup.chamber.solids() } else { List.filled(board.cell_count, false) }
}

fn Roaster.blow(edit self, setup: Setup, solids: Field<Bool>) {
  // A jet gives air and heat only where they have a way out.
  claim before Air.blow_into(_, cell, _, _) { sealing.has_way_out(cell, solids) }

  // No jet takes a cell of its mouth from one whose valve is more open.
  claim before Air.blow_into(_, cell, blast, _) {
    every jet in setup.chamber.jets {
      jet.strength <= blast.jet.strength or not jet.outlets().has(cell)
    }
  }

  // The fan heads for the blower's setting at this second.
  claim if @phase == :roasting {
    identical(@fan, old @fan + (F64(@setting(setup).blower) / 100.0 - old @fan) * 0.04)
  }

  blower = @setting(setup).blower
  @fan += ((if @phase == :roasting { F64(blower) / 100.0 } else { 0.0 }) - @fan) * 0.04
  if not @is_shut() { @air.vent() }
  @air.step(@filling(solids, setup.chamber.jets), if @is_shut() { @blasts(setup) } else { [] })
}

// The air as `blow` would leave it, for claims to compare with.
fn Roaster.blown(self, setup: Setup, solids: Field<Bool>) -> Air {
  var after = self
  after.blow(setup, solids)
  after.air
}

fn Roaster.filling(self, solids: Field<Bool>, jets: [Jet]) -> Field<Filling> {
  claim every jet in jets {
    every cell in jet.outlets() {
      result[cell].lets_air_through() == sealing.has_way_out(cell, solids)
    }
  }

  trapped = sealing.trapped_air(solids, jets)
  List.filled_by(board.cell_count, cell => {
    if solids[cell] {
      :solid
    } else if trapped[cell] {
      :trapped
    } else if @batch.occupants[cell] is none {
      :nothing
    } else {
      :bean
    }
  })
}

fn Roaster.blasts(self, setup: Setup) -> List<Blast> {
  // Each jet blows at just the heat that's set, and in proportion to its valve.
  claim result.size == setup.chamber.jets.size
  claim every k, jet in setup.chamber.jets {
    result[k].jet == jet
      and result[k].celsius == F64(@setting(setup).celsius)
      and identical(result[k].speed, 1.6 * @fan * F64(jet.strength) / 100.0)
  }

  setup.chamber.jets.map(jet => Blast {
    jet,
    speed: top_jet_speed * @fan * F64(jet.strength) / 100.0,
    celsius: F64(@setting(setup).celsius),
  })
}

// Takes from the air the heat that each bean is about to get from it.
fn Roaster.cool_air(edit self, gusts: Field<Gust>) {
  for id, place in @batch.places {
    cell = place.cell() else continue
    @air.give_heat(cell, @batch.beans[id].heat_from(gusts[cell]))
  }
}

fn next_phase(phase: Phase, beans: Batch, goal: Grade?) -> Phase {
  if beans.census().tray == batch.size { return :done }
  match phase {
    :loading if not beans.is_pouring() => :roasting
    :roasting if goal is some(grade) and expected_color(beans) >= grade.middle() => :dropping
    else => phase
  }
}

// The middle bean's color if the batch were dropped now. Beans go on browning as they fall.
fn expected_color(beans: Batch) -> Int {
  colors = beans.in_chamber()
    .map(one => one.color + bean.browning(one.temperature) * steps_to_fall)
    .sorted()
  colors.get(colors.size / 2) else 0
}
