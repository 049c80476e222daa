import random
import vectors { vec2 }
import ./air { Air }
import ./roaster { Roaster, air_after_one_blast, roast }
import ./setup { Setup }
import ./world { World }

test "air gets out by the bottom, but not between two walls that meet at a corner" {
  var solids = List.filled_by(board.cell_count, cell => cell / 60 == 20)
  jets = [Jet { column: 30, row: 30 }]
  expect not trapped_air(solids, jets).has(true)

  // This floor steps down a row, where its two halves only touch.
  for column in 0..60 {
    solids[board.cell_at(column, if column < 10 { 40 } else { 41 })] = true
  }

  expect trapped_air(solids, jets).count(is_trapped => is_trapped) == 19 * 60 + 50
}

// A slow model of where air can get out. It goes over the board until nothing changes.
fn ways_out(solids: Field<Bool>) -> List<Bool> {
  var open = List.filled_by(60 * 54, cell => not solids[cell] and cell / 60 is 0 | 53)
  loop {
    before = copy open
    for row in 1..53 {
      for column in 0..60 {
        cell = row * 60 + column
        beside = (column > 0 and open[cell - 1]) or (column < 59 and open[cell + 1])
        open[cell] = not solids[cell] and (open[cell - 60] or open[cell + 60] or beside)
      }
    }

    if open == before { return open }
  }
}

// With four cells in ten filled, there are many pockets, and many walls that meet at a corner.
test "in any maze, just those parts of a mouth that have a way out give air and heat" (
  seed: u64,
  jets: chamber.Jets,
) {
  set_time_limit(4m)
  var dice = random.new(seed)
  depths = List.filled_by(board.cell_count, _ => if dice.below(10) < 4 { 1.0 } else { -1.0 })
  setup = Setup { chamber: Chamber { depths, jets }, blower: 100, celsius: 300 }
  (solids, air) = (setup.chamber.solids(), air_after_one_blast(setup))
  open = ways_out(solids)
  for jet in jets.filter(jet => jet.strength > 0) {
    for column in jet.column - 2..=jet.column + 2 {
      cell = board.cell_at(column, jet.row - 1)
      celsius = if open[cell] { 300.0 } else { 20.0 }
      expect air.temperature(board.cell_at(column, jet.row)) == celsius
      expect solids[cell] or air.temperature(cell) == celsius
      expect (air.velocity(cell).length() > 0.0) == open[cell]
    }
  }
}

fn top_speed(air: Air) -> F64 {
  var fastest = 0.0
  for cell in 0..board.cell_count { fastest = max(fastest, air.velocity(cell).length()) }
  fastest
}

fn fastest_air(edit roaster: Roaster, setup: Setup, steps: Int) -> F64 {
  var fastest = 0.0
  for _ in 0..steps {
    roaster.step(setup)
    fastest = max(fastest, top_speed(roaster.air))
  }

  fastest
}

test "a pocket's air lies still, and none is stored up, however it's sealed and for how long" {
  set_time_limit(4m)
  (row, steps_ajar, steps_sealed) = (each(11.0, 45.0), each(0, 60), each(1, 120))
  open = Setup.of(:fountain)
  var sealed = copy open
  sealed.chamber.draw(vec2(13.0, row), vec2(48.0, row))
  var ajar = copy sealed
  ajar.chamber.erase(vec2(30.5, row), vec2(30.5, row))

  var roaster = roast(open, 5)
  usual = fastest_air(edit roaster, open, 60)
  for _ in 0..steps_ajar { roaster.step(ajar) }

  // What has already rushed out through a gap goes on coasting for a moment.
  escaping = top_speed(roaster.air)
  for _ in 0..steps_sealed { roaster.step(sealed) }
  expect roaster.air.velocity(board.cell_at(30, 48)).length() == 0.0
  expect fastest_air(edit roaster, open, 60) < max(1.2 * usual, escaping)
}

// Fountain, with a line ruled between the tops of its walls.
fn lidded(setup: Setup) -> Setup {
  var closed = setup
  closed.chamber.draw(vec2(13.0, 11.0), vec2(48.0, 11.0))
  closed
}

test "a lid stops the roast, which goes on gently once it's taken off" {
  set_time_limit(4m)
  open = Setup.of(:fountain)
  closed = lidded(open)
  var world = World.new(1)
  while world.report().seconds < 5 { world.step(open) }
  for _ in 0..60 * 60 { world.step(closed) }
  expect world.report().advice(closed.chamber) == :sealed_in
  expect world.report().census.chamber == 480 and world.report().circulating == 0
  expect world.roaster.batch.beans.all(one => one.color < 300_000)

  for _ in 0..10 * 60 {
    world.step(open)
    expect world.report().in_flue == 0
  }

  for _ in 0..80 * 60 { world.step(open) }
  colors = world.roaster.batch.beans.map(one => one.color).sorted()
  expect world.roaster.phase == :done and 450_000 <= colors[240] < 650_000
}

// The speed and the temperature of the air just over each jet.
fn over_jets(world: World, setup: Setup) -> List<(F64, F64)> {
  setup.chamber.jets.map(jet => {
    cell = board.cell_at(jet.column, jet.row - 1)
    (world.roaster.air.velocity(cell).length(), world.roaster.air.temperature(cell))
  })
}

test "one twin stalls under a lid while the other blows on, and blows again through a gap" {
  set_time_limit(2m)
  var setup = Setup.of(:twins), world = World.new(1)
  while world.report().seconds < 3 { world.step(setup) }
  setup.chamber.draw(vec2(14.4, 44.0), vec2(29.0, 44.0))
  for _ in 0..5 * 60 { world.step(setup) }
  [left, right] = over_jets(world, setup) else panic("there are two")

  // The air that was shut in takes a while to cool from 265 °C.
  expect left.0 == 0.0 and left.1 < 150.0 and right.0 > 0.7 and right.1 > 250.0
  expect world.report().advice(setup.chamber) == :sealed_in

  setup.chamber.erase(vec2(21.5, 44.0), vec2(21.5, 44.0))
  for _ in 0..60 { world.step(setup) }
  expect over_jets(world, setup).all(air => air.0 > 0.7 and air.1 > 250.0)
  expect world.report().advice(setup.chamber) != :sealed_in
}
