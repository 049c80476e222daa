// The figures that the page shows about a batch, and a word of advice.
import ./batch { Census }
import ./bean
import ./chamber { Chamber }
import ./cupping
import ./journal { Journal }
import ./roaster { Phase, Roaster }
import ./sealing

const color_bins = 32

// `celsius` is the temperature of the chamber's middle bean. Those outside it are all cold.
// `scorching` counts the beans that are above the line now, and `scorched` all that ever have been.
// `colors` is a histogram of the whole batch.
pub data Report {
  phase: Phase,
  seconds: Int,
  census: Census,
  celsius: Int,
  percent_lighter: Int,
  circulating: Int,
  scorching: Int,
  scorched: Int,
  first_crack: Int?,
  in_flue: Int,
  in_funnel: Int,
  colors: List<Int>,
}

pub fn Report.of(machine: Roaster, journal: Journal) -> Report {
  claim result.scorched == machine.batch.beans.count(one => one.is_scorched)
  claim result.scorching == machine.batch.beans.count(one => one.temperature > 235 * bean.degree)

  (beans, places) = (machine.batch.beans, machine.batch.places)
  raw_weight = beans.sum(one => one.dry_mass + bean.raw_water)
  var circulating = 0
  for id, place in places {
    if place is :chamber(_) and journal.is_circulating(id, machine.roasting_steps) {
      circulating += 1
    }
  }

  Report {
    phase: machine.phase,
    seconds: machine.seconds(),
    census: machine.batch.census(),
    celsius: machine.batch.middle_celsius(),
    percent_lighter: (raw_weight - beans.sum(one => one.weight())) * 100 / raw_weight,
    circulating,
    scorching: beans.count(one => one.temperature > bean.scorch_temperature),
    scorched: machine.batch.count_scorched(),
    first_crack: machine.first_crack,
    in_flue: places.count(place => place is :chute(ride) and ride.leg == :flue),
    in_funnel: places.count(place => place is :chute(ride) and ride.leg == :funnel),
    colors: cupping.histogram(beans.map(one => one.color), color_bins),
  }
}

pub fn Report.percent_circulating(self) -> Int {
  if @census.chamber == 0 { 0 } else { @circulating * 100 / @census.chamber }
}

pub table Advice | is_warning: Bool | words: Str {
  loading        | false            | "Green beans are pouring in."
  drying         | false            | "The beans are drying. They'll get lighter as they do."
  browning       | false            | "They're browning and swelling, and the air lifts them higher."
  cracking       | false            | "First crack! They puff up as they pop, so watch the top."
  sealed_in      | true             | "A jet is sealed in. Give its air a way out."
  blowing_out    | true             | "Beans are blowing out. Ease off the blower."
  lopsided       | true             | "Some beans blow out while the rest lie still. Reshape the walls."
  leaking        | true             | "Beans are falling out of the chamber. Mend or raise its walls."
  scorching      | true             | "Some beans are scorching. Give them more air, or less heat."
  stalled        | true             | "Many beans are lying still. Try more air, or steeper walls."
  dropping       | false            | "The batch is on its way to the tray."
  done           | false            | "The batch is on the tray."
}

// The most urgent thing to say.
pub fn Report.advice(self, built: Chamber) -> Advice {
  claim (result == :sealed_in)
    == (@phase == :roasting and any jet in built.jets { sealing.is_sealed(jet, built.solids()) })

  // No bean scorches without a warning. Only a sealed jet or the loss of beans is more urgent.
  claim if @phase == :roasting and @scorching > 0 {
    result is :scorching | :sealed_in | :blowing_out | :lopsided | :leaking
  }

  claim if result == :scorching { @scorching > 0 }

  // The player is never told to ease the blower while too few beans are circulating.
  claim if result == :blowing_out { @seconds < 12 or @percent_circulating() >= 60 }
  claim if result == :lopsided {
    @in_flue > 2 and @seconds >= 12 and @percent_circulating() < 60
  }

  // No bean is said to lie still in an empty chamber, and no batch to have left one that has beans.
  claim if result is :stalled | :lopsided { @census.chamber != 0 }
  claim if result == :dropping { @phase == :dropping or @census.chamber == 0 }

  // From 0:12 on, an empty chamber's batch is on its way, unless something else is wrong.
  claim if @phase == :roasting and @seconds >= 12 and @census.chamber == 0 {
    result is :dropping | :sealed_in
      or (result == :leaking and @in_funnel > 1)
      or (result == :scorching and @scorching > 0)
  }

  match @phase {
    :loading => :loading
    :roasting => {
      is_sealed = sealing.sealed_jets(built).has(true)
      urgent_advice(is_sealed, @loss(), @scorching > 0, @bed()) else @stage()
    }
    :dropping => :dropping
    :done => :done
  }
}

// The first row that matches wins. The last bean to blow out is still hot for one step, so even an
// emptied chamber can have one that's scorching.
table urgent_advice(is_sealed: Bool, loss: Loss, is_scorching: Bool, bed: Bed) -> Advice? {
  true | _          | _    | _        => :sealed_in
  _    | :by_flue   | _    | :moving  => :blowing_out
  _    | :by_flue   | _    | :still   => :lopsided
  _    | :by_funnel | _    | _        => :leaking
  _    | _          | true | _        => :scorching
  _    | _          | _    | :still   => :stalled
  _    | _          | _    | :emptied => :dropping
  _    | _          | _    | _        => none
}

// The way that beans are being lost. If it's both ways, the flue counts.
type Loss = by_flue | by_funnel | negligible

fn Report.loss(self) -> Loss {
  if @in_flue > 2 { :by_flue } else if @in_funnel > 1 { :by_funnel } else { :negligible }
}

// What the chamber's beans are doing.
type Bed = moving | still | emptied

fn Report.bed(self) -> Bed {
  // They take a while to get going, so until then they're taken to be moving.
  if @seconds < 12 { return :moving }
  if @census.chamber == 0 { return :emptied }
  if @percent_circulating() < 60 { :still } else { :moving }
}

// How far the roast has come.
fn Report.stage(self) -> Advice {
  if @first_crack is not none { :cracking } else if @celsius >= 150 { :browning } else { :drying }
}
