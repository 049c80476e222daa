const no_walls: Field<Bool> = List.filled(board.cell_count, false)
const floor: Field<Bool> = List.filled_by(board.cell_count, cell => cell / board.columns == 40)

fn run(edit batch: Batch, seconds: Int, walls: Field<Bool>, gust: Gust) {
  gusts = List.filled(board.cell_count, gust)
  for _ in 0..seconds * 60 { batch.step(walls, gusts) }
}

fn heaped() -> Batch {
  var batch = Batch.new(1)
  run(edit batch, 14, floor, Gust {})
  batch
}

test "a new batch pours from the chute into a heap on the floor" {
  expect Batch.new(1).census() == Census { chamber: 0, chute: size, tray: 0 }
  batch = heaped()
  expect batch.census() == Census { chamber: size, chute: 0, tray: 0 }

  // Once it has settled, a heap of 480 with sides at 45 degrees is 23 rows high at most.
  expect batch.places.all(place => place is :chamber(body) and 17 <= body.row() < 40)
}

test "without a floor, every bean falls through to the tray" {
  var batch = heaped()
  run(edit batch, 6, no_walls, Gust {})
  expect batch.census() == Census { chamber: 0, chute: 0, tray: size }
  expect batch.occupants.all(occupant => occupant is none)
}

test "a gale blows every bean up the flue to the tray" {
  var batch = heaped()
  run(edit batch, 2, floor, Gust { up: 900 })
  expect batch.places.count(place => place is :chute(ride) and ride.leg == :flue) > 100
  run(edit batch, 6, floor, Gust { up: 900 })
  expect batch.census().tray == size
}

test "the tray is sorted from pale to burnt, and its beans roast no further" {
  var batch = heaped()
  run(edit batch, 30, floor, Gust { up: 300, temperature: 260 * bean.degree })
  run(edit batch, 6, no_walls, Gust {})
  colors = batch.tray().map(id => batch.beans[id].color)
  expect colors.size == size and colors == colors.sorted() and colors[0] < colors[size - 1]

  run(edit batch, 1, no_walls, Gust { temperature: 400 * bean.degree })
  expect batch.tray().map(id => batch.beans[id].color) == colors
}

test "hot air in one cell warms the bean that's there, and no other" {
  var batch = heaped(), gusts = List.filled(board.cell_count, Gust {})
  cell = board.cell_at(30, 39)
  gusts[cell] = Gust { temperature: 300 * bean.degree }
  id = batch.occupants[cell] else panic("the heap covers the middle of the floor")
  batch.step(floor, gusts)
  expect batch.beans[id].temperature > bean.room_temperature
  expect batch.beans.count(one => one.temperature != bean.room_temperature) == 1
}

test "a wall that's one cell thick and runs corner to corner holds beans in any wind" {
  across = each(-bean.top_air_speed, 0, bean.top_air_speed)
  vee: Field<Bool> = List.filled_by(board.cell_count, cell => {
    (column, row) = (cell % board.columns, cell / board.columns)
    row == 20 + min(column, board.columns - 1 - column)
  })

  var batch = Batch.new(1)
  run(edit batch, 8, vee, Gust { across, up: -bean.top_air_speed })
  expect batch.census().chamber == size
}
