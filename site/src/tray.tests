import ./setup { Setup }
import ./world { World }

test "however a batch splits into grades, it fits on the tray" {
  most_columns = batch.size.ceil_div(beans_in_column) + Grade.all.size - 1
  expect most_columns * column_width + 4 * gap <= 2 * half_width

  // The proofs keep each spot within this corner, which leaves room for the bean that lies there.
  corner = Spot { x: half_width, y: half_height }.in_picture() - layout.tray_middle
  expect corner.x + 1.0 < layout.tray_half_size.x and corner.y + 1.0 < layout.tray_half_size.y
}

test "a spot is placed in the picture by thousandths of a cell" {
  expect (Spot { x: -2500, y: 1500 }.in_picture() - vec2(28.5, 68.2)).length() < 0.001
}

test "an uneven batch comes to rest with each bean on its spot, and all five grades centered" {
  set_time_limit(2m)
  setup = Setup { ..Setup.of(:bucket), blower: 45, celsius: 350, goal: none }
  var world = World.new(1)
  expect sections(world.roaster.batch).is_empty()
  for _ in 0..40 * 60 { world.step(setup) }
  world.drop_batch()
  for _ in 0..10 * 60 { world.step(setup) }

  row = sections(world.roaster.batch)
  expect row.map(section => section.grade) == Grade.all
  expect row[0].left == -(row[4].left + row[4].width())
  for id, place in spots(world.roaster.batch) {
    expect place is some(spot) and (world.figures[id].at - spot.in_picture()).length() < 0.25
  }
}
