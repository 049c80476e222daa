import vectors { vec2 }
import ./board
import ./designs { Design }
import ./setup { Setup }
import ./world { World }

// ## The figures

test "beans that are pinned over a weak jet aren't said to circulate" {
  set_time_limit(2m)
  setup = Setup { ..Setup.of(:fountain), blower: 30 }
  var world = World.new(1)
  for _ in 0..25 * 60 { world.step(setup) }
  expect world.report().circulating == 0
}

// The most that a bean has risen, in thousandths of a cell, given its depth at each step.
fn greatest_rise(depths: [Int]) -> Int {
  var lowest = 0, rise = 0
  for depth in depths {
    lowest = max(lowest, depth)
    rise = max(rise, lowest - depth)
  }

  rise
}

test "a bean is said to circulate if it has lately been carried up, and not if it has only shaken" {
  set_time_limit(4m)
  setup = Setup { ..Setup.of(each(Design.fountain, Design.bucket)), blower: each(30, 45, 60) }

  var world = World.new(1), paths = List.filled(batch.size, List<Int>())
  for _ in 0..16 * 60 {
    for id, place in world.roaster.batch.places {
      if place is :chamber(body) { paths[id].push(body.y) }
    }

    world.step(setup)
  }

  expect world.report().census.chamber == batch.size
  for id, path in paths {
    lately = greatest_rise(path[path.size - 10 * 60..])
    if world.journal.is_circulating(id, world.roaster.roasting_steps) {
      expect greatest_rise(path) >= 2000 and lately > 0
    } else {
      expect lately < 4000
    }
  }
}

test "beans that have cooled on the tray aren't said to be hot" {
  set_time_limit(2m)
  setup = Setup.of(:fountain)
  var world = World.new(1)
  for _ in 0..8 * 60 { world.step(setup) }
  world.drop_batch()
  for _ in 0..7 * 60 { world.step(setup) }
  expect world.roaster.batch.beans.all(one => one.temperature == 20_000)
  expect world.report().celsius == 20
}

test "the temperature that's reported is always that of the chamber's middle bean" {
  set_time_limit(2m)
  setup = Setup.of(:fountain)
  var world = World.new(1)
  for step in 0..14 * 60 {
    if step == 8 * 60 { world.drop_batch() }
    world.step(setup)
    celsius = world.report().celsius
    degrees = world.roaster.batch.in_chamber().map(one => one.temperature / 1000)
    expect 2 * degrees.count(other => other < celsius) <= degrees.size
    expect 2 * degrees.count(other => other > celsius) <= degrees.size
    expect if degrees.is_empty() { celsius == 20 } else { degrees.has(celsius) }
  }
}

test "the scorched beans that are reported are those that have been above 235 °C at any step" {
  set_time_limit(2m)
  setup = Setup { ..Setup.of(:twins), blower: 54, celsius: 300 }
  var world = World.new(1), overheated = Set<Int>()
  while world.roaster.phase != :done {
    world.step(setup)
    for id, one in world.roaster.batch.beans {
      if one.temperature > 235_000 { overheated.add(id) }
    }

    expect world.report().scorched == overheated.size
  }

  expect overheated.size == 291
}

// ## The advice

// Each piece of advice that a roast gives, in the order that they first come up.
fn advice_for(setup: Setup, seconds: Int) -> List<Advice> {
  var world = World.new(1), given = Set<Advice>()
  for _ in 0..seconds * 4 {
    for _ in 0..15 { world.step(setup) }
    given.add(world.report().advice(setup.chamber))
  }

  given.keys()
}

test "a good roast goes through its stages with no warning" {
  set_time_limit(2m)
  expect advice_for(Setup { ..Setup.of(:twins), blower: 55, goal: :light }, 70)
    == [:loading, :drying, :browning, :cracking, :dropping, :done]
}

test "each kind of trouble gets its own warning" {
  set_time_limit(2m)
  fountain = Setup.of(:fountain)
  expect advice_for(Setup { ..fountain, blower: 100 }, 12).has(:blowing_out)
  expect advice_for(Setup { ..fountain, blower: 30, celsius: 350 }, 20).has(:scorching)
  expect advice_for(Setup.of(:bucket), 20).has(:stalled)

  var holed = fountain
  holed.chamber.erase(vec2(19.0, 39.0), vec2(21.0, 42.0))
  expect advice_for(holed, 6).has(:leaking)
}

test "the first bean that goes above the scorching line brings the warning" {
  set_time_limit(2m)
  setup = Setup { ..Setup.of(:twins), blower: 54, celsius: 300 }
  var world = World.new(1)
  while world.roaster.batch.count_scorched() == 0 {
    expect world.report().advice(setup.chamber) != :scorching
    world.step(setup)
  }

  expect world.report().scorching == 1 and world.report().advice(setup.chamber) == :scorching
}

test "Bucket is told to reshape its walls whenever some beans blow out and most lie still" {
  set_time_limit(2m)
  (setup, (seed, known_second)) = (Setup.of(:bucket), each((u32(1), 58), (u32(2), 57)))
  var world = World.new(seed), seconds = Set<Int>()
  for _ in 0..80 * 60 {
    world.step(setup)
    report = world.report()
    if report.in_flue > 2 and report.percent_circulating() < 60 and report.seconds >= 12 {
      expect report.advice(setup.chamber).words
        == "Some beans blow out while the rest lie still. Reshape the walls."
      seconds.add(report.seconds)
    }
  }

  expect seconds.has(known_second)
}

test "a jet is only called sealed in once all of its mouth is walled over" {
  var built = Design.fountain.chamber()
  report = Report { ..World.new(1).report(), phase: :roasting, in_flue: 9, scorching: 9 }
  for column in 28..=32 {
    expect report.advice(built) == :blowing_out
    built.depths[board.cell_at(column, 49)] = 1.0
  }

  expect report.advice(built) == :sealed_in
}

// The report at each step of a whole roast.
fn reports_of(setup: Setup) -> List<Report> {
  var world = World.new(1), reports = List<Report>()
  while world.roaster.phase != :done {
    reports.push(world.report())
    world.step(setup)
  }

  reports
}

test "once the blower has emptied the chamber, the batch is said to be on its way to the tray" {
  set_time_limit(2m)
  setup = Setup { ..Setup.of(:fountain), blower: 100 }
  reports = reports_of(setup).filter(report => report.phase == :roasting)
  expect reports.first_where(report => report.seconds == 20)?.advice(setup.chamber) == :blowing_out

  emptied = reports.filter(report => report.census.chamber == 0)
  expect emptied.first()?.seconds == 32
  for report in emptied {
    advice = report.advice(setup.chamber)
    expect advice.words == "The batch is on its way to the tray." and not advice.is_warning
  }
}

test "a chamber with no walls is said to leak, and never to have beans lying still once it's empty" {
  set_time_limit(2m)
  var setup = Setup.of(:fountain)
  setup.chamber = Chamber { jets: setup.chamber.jets }
  reports = reports_of(setup)
  expect reports.first_where(report => report.seconds == 1)?.advice(setup.chamber) == :leaking
  expect not reports.any(
    report => report.census.chamber == 0 and report.advice(setup.chamber) is :stalled | :lopsided
  )
}

test "an empty chamber changes only the advice that beans lie still" {
  built = Design.fountain.chamber()
  start = Report { ..World.new(1).report(), phase: :roasting }
  for (seconds, in_flue, in_funnel, scorching, with_one_bean, with_none) in [
    (11, 0, 0, 0, Advice.drying, Advice.drying),
    (11, 3, 0, 0, :blowing_out, :blowing_out),
    (12, 0, 0, 0, :stalled, :dropping),
    (12, 3, 0, 0, :lopsided, :dropping),
    (12, 3, 2, 0, :lopsided, :dropping),
    (12, 2, 2, 0, :leaking, :leaking),
    (12, 2, 0, 1, :scorching, :scorching),

    // No bean scorches without a warning.
    (12, 3, 0, 1, :lopsided, :scorching),
  ] {
    var report = Report { ..start, seconds, in_flue, in_funnel, scorching }
    expect report.advice(built) == with_none
    report.census.chamber = 1
    expect report.advice(built) == with_one_bean
  }
}
