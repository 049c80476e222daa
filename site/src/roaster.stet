// The whole machine. It blows air through the chamber, and lets the air and the beans act on each
// other.
import ./air { Air, Blast, Filling }
import ./batch { Batch }
import ./bean { Bean, Gust }
import ./board { Field }
import ./chamber { Chamber, Percent }
import ./designs { Design }
import ./grade { Grade }

pub const steps_a_second = 60
const steps_to_fall = 140

// In cells for each step.
const top_jet_speed = 1.6

pub const coolest = 150
pub const hottest = 350
pub type Celsius = Int where coolest <= it <= hottest

// All that the player controls. With no `goal`, the batch stays in until it's dropped by hand.
pub data Setup { chamber: Chamber, blower: Percent, celsius: Celsius, goal: Grade? = :medium }

pub fn Setup.of(design: Design) -> Setup {
  Setup { chamber: design.chamber(), blower: design.blower, celsius: design.celsius }
}

// While the batch is `dropping`, the walls and the jets are swung out of its way.
pub type Phase = loading | roasting | dropping | done

// `fan` follows the blower's setting, and takes a moment to get there.
pub type Roaster {
  pub readonly batch: Batch,
  pub readonly air: Air = Air(),
  pub readonly phase: Phase = :loading,
  pub readonly roasting_steps: Int = 0,
  pub readonly fan: F64 = 0.0,
}

pub fn Roaster.new(seed: u32) -> Roaster { Roaster { batch: Batch.new(seed) } }

pub fn Roaster.is_shut(self) -> Bool { @phase is :loading | :roasting }

pub fn Roaster.drop_batch(edit self) {
  if @is_shut() { @phase = :dropping }
}

pub fn Roaster.step(edit self, setup: Setup) {
  solids = if @is_shut() { setup.chamber.solids() } else { List.filled(board.cell_count, false) }
  @fan += ((if @phase == :roasting { F64(setup.blower) / 100.0 } else { 0.0 }) - @fan) * 0.04
  if not @is_shut() { @air.vent() }
  @air.step(@filling(solids), if @is_shut() { @blasts(setup) } else { [] })
  @batch.step(solids, @trade_with_air())
  if @phase == :roasting { @roasting_steps += 1 }
  @phase = @next_phase(setup.goal)
}

fn Roaster.filling(self, solids: Field<Bool>) -> Field<Filling> {
  List.filled_by(board.cell_count, cell => {
    if solids[cell] { :solid } else if @batch.occupants[cell] is none { :nothing } else { :bean }
  })
}

fn Roaster.blasts(self, setup: Setup) -> List<Blast> {
  setup.chamber.jets.map(jet => Blast {
    jet,
    speed: top_jet_speed * @fan * F64(jet.strength) / 100.0,
    celsius: F64(setup.celsius),
  })
}

// Returns the gust in each cell that has a bean, and takes from the air the heat that the bean will
// get from it.
fn Roaster.trade_with_air(edit self) -> Field<Gust> {
  var gusts = List.filled(board.cell_count, Gust {})
  for id, place in @batch.places {
    cell = place.cell() else continue
    gusts[cell] = @air.gust(cell)
    @air.give_heat(cell, @batch.beans[id].heat_from(gusts[cell]))
  }

  gusts
}

fn Roaster.next_phase(self, goal: Grade?) -> Phase {
  if @batch.census().tray == batch.size { return :done }
  match @phase {
    :loading if not @is_pouring() => :roasting
    :roasting if goal is some(grade) and @expected_color() >= grade.middle() => :dropping
    else => @phase
  }
}

// The last beans are given a moment to land. One that's stuck behind a blockage isn't waited for.
fn Roaster.is_pouring(self) -> Bool {
  @batch.places.any(place => place is :chute(ride) and ride.leg == :feed and ride.steps_left > 0)
}

pub fn Roaster.beans_in_chamber(self) -> List<Bean> {
  var beans = List<Bean>()
  for id, place in @batch.places {
    if place is :chamber(_) { beans.push(@batch.beans[id]) }
  }

  beans
}

// The middle bean's color if the batch were dropped now. Beans go on browning as they fall.
fn Roaster.expected_color(self) -> Int {
  colors = @beans_in_chamber()
    .map(one => one.color + bean.browning(one.temperature) * steps_to_fall)
    .sorted()
  colors.get(colors.size / 2) else 0
}
