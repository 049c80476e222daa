import vectors { vec2 }
import ./chamber { Chamber, Percent }
import ./cupping { Cupping }
import ./designs { Design }
import ./profile { profile_of, slow_start }
import ./setup { Celsius, hottest }

fn run(edit roaster: Roaster, setup: Setup, seconds: Int) {
  for _ in 0..seconds * steps_a_second {
    if roaster.phase != :done { roaster.step(setup) }
  }
}

pub fn roast(setup: Setup, seconds: Int) -> Roaster {
  var roaster = Roaster.new(1)
  run(edit roaster, setup, seconds)
  roaster
}

// One step's air, with the fan at full speed and no beans in the chamber.
pub fn air_after_one_blast(setup: Setup) -> Air {
  Roaster { ..Roaster.new(1), phase: :roasting, fan: 1.0 }.blown(setup, setup.chamber.solids())
}

fn count(roaster: Roaster, grade: Grade) -> Int {
  roaster.batch.beans.count(bean => Grade.of(bean.color) == grade)
}

test "the well-made chambers circulate a batch, and drop it at a medium roast" {
  set_time_limit(2m)
  roaster =
    roast(Setup.of(each(Design.fountain, Design.twins, Design.chimney, Design.triplets)), 90)
  expect roaster.phase == :done
  expect count(roaster, :medium) > batch.size / 2
  expect count(roaster, :burnt) < batch.size / 50
}

test "a batch that's to be light or dark is dropped when most of it is" {
  set_time_limit(4m)
  goal = each(Grade.light, Grade.dark)
  roaster = roast(Setup { ..Setup.of(:twins), goal }, 90)
  expect roaster.phase == :done and count(roaster, goal) > batch.size / 2
}

test "every ready-made chamber catches a whole batch, and holds it at first" {
  set_time_limit(2m)
  for design in Design.all {
    expect roast(Setup.of(design), 12).batch.census().chamber == batch.size
  }
}

test "a blower that holds raw beans in blows them out once they've dried" {
  set_time_limit(2m)
  setup = Setup { ..Setup.of(:fountain), blower: 85, goal: none }
  var roaster = roast(setup, 25)
  expect roaster.batch.census().chamber == batch.size
  run(edit roaster, setup, 45)
  expect roaster.batch.census().tray > batch.size / 2
}

test "too little air scorches the beans on the jet, and leaves others raw" {
  set_time_limit(2m)
  roaster = roast(Setup { ..Setup.of(:fountain), blower: 30 }, 50)
  expect count(roaster, :burnt) > 20
  expect roaster.batch.beans.count(bean => bean.color == 0) > 20
}

test "the air gives up its heat as it passes through the bed" {
  setup = Setup { ..Setup.of(:fountain), blower: 40 }
  air = roast(setup, 10).air
  expect air.temperature(board.cell_at(30, 48)) > 240.0
  expect air.temperature(board.cell_at(30, 20)) < 150.0
}

test "with the blower off, nothing stirs or warms" {
  roaster = roast(Setup { ..Setup.of(:fountain), blower: 0 }, 8)
  expect roaster.batch.beans.all(bean => bean.temperature == 20_000)
  expect roaster.batch.places.all(place => place is :chamber(body) and body.down >= 0)
}

test "a drop empties even a chamber that's been filled in solid" {
  var setup = Setup.of(:bucket), roaster = roast(setup, 5)
  setup.chamber.depths = List.filled(board.cell_count, 1.0)
  run(edit roaster, setup, 1)
  roaster.drop_batch()
  run(edit roaster, setup, 8)
  expect roaster.phase == :done
}

test "a blower that's turned off stops heating the beans on the jet" {
  var setup = Setup.of(:fountain), roaster = roast(setup, 6)
  setup.blower = 0
  run(edit roaster, setup, 8)
  expect roaster.air.temperature(board.cell_at(30, 49)) < 150.0
}

data Scribble { from: (board.Column, board.Row), to: (board.Column, board.Row) }
type Scribbles = List<Scribble> where it.size <= 8

test "in any chamber, the air stays sane and a drop brings every bean to the tray" (
  scribbles: Scribbles,
  jets: chamber.Jets,
) {
  set_time_limit(10m)
  var setup = Setup { ..Setup.of(:bucket), blower: 100, celsius: hottest }
  setup.chamber.jets.append(jets[..min(jets.size, 3)])
  for Scribble { from, to } in scribbles {
    setup.chamber.draw(vec2(F64(from.0), F64(from.1)), vec2(F64(to.0), F64(to.1)))
  }

  var roaster = roast(setup, 5)
  expect every cell in 0..board.cell_count {
    roaster.air.velocity(cell).length() < 30.0 and 19.0 < roaster.air.temperature(cell) < 351.0
  }

  roaster.drop_batch()
  run(edit roaster, setup, 12)
  expect roaster.phase == :done
}

test "a roast goes through each phase once, and one that's spilled is done without a drop" {
  set_time_limit(2m)
  expect phases_of(Setup.of(:fountain), drop_at_step: 240)
    == [:loading, :roasting, :dropping, :done]
  expect phases_of(Setup.of(:fountain), drop_at_step: 10) == [:loading, :dropping, :done]
  expect phases_of(Setup { ..Setup.of(:fountain), chamber: Chamber {} })
    == [:loading, :roasting, :done]
}

fn phases_of(setup: Setup, drop_at_step: Int? = none) -> List<Phase> {
  var roaster = Roaster.new(1), phases: List<Phase> = [roaster.phase]
  for step in 0..12 * steps_a_second {
    if step == drop_at_step { roaster.drop_batch() }
    roaster.step(setup)
    if phases.last() != roaster.phase { phases.push(roaster.phase) }
  }

  phases
}

test "a dark roast that burns 54 beans is ashy" {
  set_time_limit(4m)
  roaster = roast(Setup { ..Setup.of(:twins), blower: 57, celsius: 220, goal: :dark }, 180)
  expect roaster.phase == :done and count(roaster, :burnt) == 54
  expect Cupping.of_roast(roaster, :dark) == Cupping { score: 85, grade: :dark, verdict: :ashy }
}

test "a gentle roast takes longer, and no bean gets hotter than the heat that's set" {
  set_time_limit(4m)
  setup = Setup { ..Setup.of(:twins), blower: 55, celsius: 180 }
  var roaster = Roaster.new(1)
  for _ in 0..125 * steps_a_second {
    roaster.step(setup)
    expect roaster.batch.beans.all(bean => bean.temperature <= 180_000)
  }

  expect roaster.phase == :done and roaster.roasting_steps / steps_a_second == 110
  expect count(roaster, :medium) == 480
  expect Cupping.of_roast(roaster, :medium)
    == Cupping { score: 95, grade: :medium, verdict: :baked }
}

test "with its valve shut, a jet leaves the beans cold and raw" {
  set_time_limit(2m)
  var setup = Setup.of(:fountain)
  setup.chamber.jets[0].strength = 0
  beans = roast(setup, 33).batch.in_chamber()
  expect beans.size == 480 and beans.all(bean => bean.temperature == 20_000 and bean.color == 0)
}

// Each jet has a short pipe to itself, so all that it blows can be measured there.
test "each jet blows at the heat that's set, as hard as the blower and its own valve say" (
  blower: Percent,
  celsius: Celsius,
  settings: [(Percent, chamber.Aim); 4],
) {
  set_time_limit(4m)
  jets = List.filled_by(4, k => Jet {
    column: 7 + 15 * k,
    row: 10,
    strength: settings[k].0,
    aim: settings[k].1,
  })

  depths = List.filled_by(board.cell_count, cell => if cell / 60 < 6 or cell % 15 is 5..=9 {
    -1.0
  } else {
    1.0
  })

  setup = Setup { chamber: Chamber { depths, jets }, blower, celsius }
  solids = setup.chamber.solids()
  var roaster = Roaster { ..Roaster.new(1), phase: :roasting }
  for _ in 0..3 * steps_a_second { roaster.blow(setup, solids) }

  for jet in jets {
    speed = 1.6 * F64(blower * jet.strength) / 10_000.0
    pipe = List.filled_by(5, k => roaster.air.velocity(board.cell_at(jet.column - 2 + k, 7)))
    expect (-pipe.sum(air => air.y) / 5.0 - speed * F64(jet.aim).to_radians().cos()).abs() < 0.011

    // A jet that's all but off gives no heat.
    heat = roaster.air.temperature(board.cell_at(jet.column, 9))
    if speed > 0.011 { expect heat == F64(celsius) }
    if speed < 0.01 { expect heat < 21.0 }
  }
}

test "the opening roast has first crack at 0:37, and drops at 0:54 and 216 °C" {
  set_time_limit(4m)
  roaster = roast(Setup.of(:fountain), 70)
  expect roaster.first_crack == 37 and roaster.drop == Drop { second: 54, celsius: 216 }
}

test "the beans that crack as they fall make no first crack, however near it was" {
  set_time_limit(4m)
  setup = Setup.of(:fountain)
  var roaster = Roaster.new(1), just_before = copy roaster
  while roaster.batch.count_cracked() <= 120 {
    expect roaster.first_crack is none
    just_before = copy roaster
    roaster.step(setup)
  }

  just_before.drop_batch()
  run(edit just_before, setup, 8)
  expect just_before.batch.count_cracked() > 120 and just_before.first_crack is none

  roaster.drop_batch()
  run(edit roaster, setup, 8)
  expect roaster.first_crack == 37 and roaster.drop?.second == 37
}

pub fn twins_by_slow_start(goal: Grade?) -> Setup {
  Setup { ..Setup.of(:twins), goal, profile: slow_start(), steering: :in_charge }
}

test "Twins by Slow start is a good dark roast" {
  set_time_limit(4m)
  roaster = roast(twins_by_slow_start(:dark), 120)
  expect count(roaster, :dark) == 475 and count(roaster, :burnt) == 5
  expect roaster.first_crack == 86 and roaster.drop == Drop { second: 104, celsius: 212 }
  expect Cupping.of_roast(roaster, :dark) == Cupping { score: 90, grade: :dark, verdict: :good }
}

test "Twins by Slow start is baked at Light, and sweet and even at Medium" {
  set_time_limit(4m)
  light = roast(twins_by_slow_start(:light), 120)
  expect light.first_crack is none and light.drop == Drop { second: 85, celsius: 192 }
  expect Cupping.of_roast(light, :light) == Cupping { score: 94, grade: :light, verdict: :baked }
  expect Cupping.of_roast(roast(twins_by_slow_start(:medium), 120), :medium)
    == Cupping { score: 92, grade: :medium, verdict: :superb }
}

// How many beans have left the chamber by the drop, and the score.
fn loss_and_score(setup: Setup) -> (Int, Int) {
  var roaster = Roaster.new(1)
  while roaster.is_shut() { roaster.step(setup) }
  lost = batch.size - roaster.batch.census().chamber
  run(edit roaster, setup, 10)
  (lost, Cupping.of_roast(roaster, setup.goal).score)
}

test "a profile that eases off keeps the beans that a steady blower loses" {
  set_time_limit(4m)
  easing = profile_of([(0, 85, 270), (25, 85, 270), (45, 75, 220)])
  steady = Setup { ..Setup.of(:fountain), blower: 85, profile: easing }
  expect loss_and_score(steady) == (416, 52)
  expect loss_and_score(Setup { ..steady, steering: :in_charge }) == (1, 76)
}

// A number that changes with any bean's place, speed, temperature or color.
fn fingerprint(beans: Batch) -> Int {
  var sum = 0
  for id, one in beans.beans {
    motion = if beans.places[id] is :chamber(it) {
      [it.x, it.y, it.across, it.down]
    } else {
      [0; 4]
    }

    for part in motion[..] + [one.temperature, one.color] {
      sum = (sum * 31 + part) % 1_000_000_007
    }
  }

  sum
}

test "each ready-made chamber keeps its roast's fingerprint, if it isn't knocked" {
  set_time_limit(4m)
  expect Design.all.map(design => fingerprint(roast(Setup.of(design), 40).batch))
    == [450925782, 458292986, 291966686, 629726404, 295655403, 695805268]
}

// A whole roast, which is knocked this many steps into each second from 0:01.
fn knocked_roast(design: Design, steps_late: Int) -> Roaster {
  setup = Setup.of(design)
  var roaster = Roaster.new(1)
  for _ in 0..120 * steps_a_second {
    if roaster.seconds() >= 1 and roaster.roasting_steps % steps_a_second == steps_late {
      roaster.knock(setup)
    }

    if roaster.phase != :done { roaster.step(setup) }
  }

  expect roaster.phase == :done
  roaster
}

test "Bucket stays pale if it's left alone" {
  set_time_limit(4m)
  roaster = roast(Setup.of(:bucket), 123)
  expect roaster.seconds() == 120 and roaster.phase == :roasting and count(roaster, :pale) > 450
}

test "Bucket roasts if it's knocked in each second" {
  set_time_limit(4m)
  roaster = knocked_roast(:bucket, each(0, 31, 59))
  expect roaster.drop is some(drop) and 45 <= drop.second <= 65
  expect count(roaster, :pale) < 60 and Cupping.of_roast(roaster, :medium).score >= 60
}

test "Fountain scorches if it's knocked in each second" {
  set_time_limit(4m)
  roaster = knocked_roast(:fountain, each(0, 31, 59))
  expect roaster.batch.count_scorched() > 60
  expect Cupping.of_roast(roaster, :medium).verdict is not :superb | :good
}

test "of a knock before every step, just the first in each second of the roast moves any bean" {
  set_time_limit(2m)
  setup = Setup.of(:bucket)
  var roaster = Roaster.new(1), knocks = List<Int>()
  for _ in 0..14 * steps_a_second {
    if roaster.roasting_steps == 4 * steps_a_second { roaster.drop_batch() }
    before = copy roaster.batch
    roaster.knock(setup)
    expect roaster.batch.beans == before.beans and roaster.batch.census() == before.census()
    if roaster.batch.places != before.places { knocks.push(roaster.roasting_steps) }
    roaster.step(setup)
  }

  expect knocks == [0, 60, 120, 180] and roaster.phase == :done
}

test "under a jet that's been raised, a knock lifts just those beans that the air outweighs" {
  set_time_limit(2m)
  var setup = Setup.of(:fountain), roaster = roast(setup, 8)
  setup.chamber.jets.push(Jet { column: 20, row: 25, strength: 0 })
  before = copy roaster
  roaster.knock(setup)
  var risen = 0, held = 0
  for id, place in before.batch.places {
    (:chamber(from), :chamber(to)) = (place, roaster.batch.places[id]) else panic("none has left")
    gust = before.air.gust(board.cell_at(from.column(), from.row()))
    if before.batch.beans[id].is_lifted_by(gust) {
      if to.y < from.y { risen += 1 }
    } else {
      expect to.y >= from.y
      if 24 < from.row() < 36 { held += 1 }
    }
  }

  expect risen > 0 and held > 0
}

fn fountain_with(jets: chamber.Jets) -> Setup {
  var setup = Setup.of(:fountain)
  setup.chamber.jets = jets
  setup
}

test "a jet at 5% that overlaps Fountain's leaves its roast as it was" {
  set_time_limit(8m)
  (full, weak) = (Jet { column: 30, row: 50 }, Jet { column: 30, row: 50, strength: 5 })
  setup = fountain_with(
    each(
      [full, weak],
      [full, Jet { ..weak, column: 29 }],
      [full, Jet { ..weak, column: 32 }],
      [weak, full],
    )
  )
  var roaster = Roaster.new(1)
  while roaster.roasting_steps < 30 * steps_a_second + 30 { roaster.step(setup) }
  expect roaster.batch.middle_celsius() == 172
  run(edit roaster, setup, 40)
  expect Grade.all.map(grade => count(roaster, grade)) == [12, 93, 245, 126, 4]
}

// The second of the drop, and how many beans end in each grade.
fn outcome_with(jets: chamber.Jets) -> (Int?, List<Int>) {
  roaster = roast(fountain_with(jets), 70)
  (roaster.drop?.second, Grade.all.map(grade => count(roaster, grade)))
}

test "of two equal jets in one place, the later one blows as it would alone" {
  set_time_limit(4m)
  (upright, aimed) = (Jet { column: 30, row: 50 }, Jet { column: 30, row: 50, aim: 10 })
  expect outcome_with([upright, aimed]) == (53, [14, 85, 248, 126, 7])
  expect outcome_with([aimed]) == (53, [14, 85, 248, 126, 7])
  expect outcome_with([aimed, upright]) == (54, [12, 93, 245, 126, 4])
}

// Each of these mouths ends where the next begins, so two cells have a side in common.
test "jets that touch but share no cell keep their roast's fingerprint, in each order" {
  set_time_limit(4m)
  jets = [
    Jet { column: 30, row: 50, aim: 20 },
    Jet { column: 25, row: 50, aim: -30, strength: 40 },
    Jet { column: 35, row: 50, aim: 45, strength: 70 },
  ]

  var setup = Setup.of(:bucket)
  prints = [jets[..], jets.reversed()].map(order => {
    setup.chamber.jets = order
    fingerprint(roast(setup, 10).batch)
  })

  expect prints == [507004629, 49426198]
}
