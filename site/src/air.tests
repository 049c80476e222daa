const straight_up = Blast { jet: Jet { column: 30, row: 50 }, speed: 1.0, celsius: 250.0 }

// The air after two seconds over a solid floor.
fn blown(blast: Blast, what_is_at: fn(Int, Int) -> Filling) -> Air {
  filling = List.filled_by(board.cell_count, cell => {
    (column, row) = (cell % board.columns, cell / board.columns)
    if row >= 50 { Filling.solid } else { what_is_at(column, row) }
  })

  var air = Air.new()
  for _ in 0..120 { air.step(filling, [blast]) }
  air
}

fn updraft(air: Air, row: Int, from: Int = 0, to: Int = board.columns) -> F64 {
  var total = 0.0
  for column in from..to { total -= air.velocity(board.cell_at(column, row)).y }
  total
}

test "the air that a jet blows in passes through every row above it" {
  air = blown(straight_up, (_, _) => :nothing)
  for row in [45, 30, 15] { expect 4.5 < updraft(air, row) < 5.5 }
}

test "a jet carries its heat upward, and leaves the corners cool" {
  air = blown(straight_up, (_, _) => :nothing)
  expect air.temperature(board.cell_at(30, 35)) > 200.0
  expect air.temperature(board.cell_at(2, 48)) < 40.0
}

test "a jet that's aimed to the right blows to the right" {
  air = blown(
    Blast { ..straight_up, jet: Jet { column: 30, row: 50, aim: 35 } },
    (_, _) => :nothing,
  )
  expect updraft(air, 40, from: 33, to: 45) > 4.0
  expect updraft(air, 40, from: 16, to: 28) < 1.0
}

test "air goes around a wall" {
  air = blown(straight_up, (column, row) => if row == 40 and column < 45 {
    :solid
  } else {
    :nothing
  })

  expect updraft(air, 40, to: 45) == 0.0
  expect 4.5 < updraft(air, 40, from: 45) < 5.5
}

test "air threads through a bed of beans, and prefers a channel" {
  packed = blown(straight_up, (_, row) => if row > 30 { :bean } else { :nothing })
  expect 4.5 < updraft(packed, 35) < 5.5

  channeled =
    blown(straight_up, (column, row) => if row > 30 and column / 3 != 7 { :bean } else { :nothing })
  expect updraft(channeled, 35, from: 21, to: 24)
    > 1.5 * updraft(packed, 35, from: 21, to: 24)
    > 0.0
}

test "the air in a sealed chamber doesn't run away" {
  air = blown(straight_up, (_, row) => if row == 44 { :solid } else { :nothing })
  expect every cell in 0..board.cell_count { air.velocity(cell).length() < 2.0 }
  expect updraft(air, 30) == 0.0
}

test "vented air is soon back to the room's temperature" {
  var air = blown(straight_up, (_, _) => :nothing)
  for _ in 0..600 {
    air.vent()
    air.step(List.filled(board.cell_count, :nothing), [])
  }

  expect every cell in 0..board.cell_count { air.temperature(cell) < 35.0 }
}

// Still air, apart from one warm cell whose air is moving up and to the right.
fn with_eddy_at(column: Int, row: Int) -> Air {
  var air = Air.new()
  k = (row + 1) * 62 + column + 1
  (air.across[k], air.across[k + 1]) = (0.125, 0.375)
  (air.down[k], air.down[k + 62]) = (-0.25, -0.75)
  air.celsius[k] = 210.5
  air
}

test "a gust is the air in its own cell, and is faster between other beans" {
  var air = with_eddy_at(12, 34)
  cell = board.cell_at(12, 34)
  expect air.gust(cell) == Gust { across: 250, up: 500, temperature: 210_500 }
  expect air.gust(board.cell_at(34, 12)) == Gust {}

  air.fill(List.filled_by(board.cell_count, near => {
    if near == cell - 1 or near == cell + board.columns { :bean } else { :nothing }
  }))

  expect air.gust(cell) == Gust { across: 325, up: 650, temperature: 210_500 }
}

test "a bean takes its heat from its own cell" {
  var air = with_eddy_at(12, 34)
  air.give_heat(board.cell_at(12, 34), 32_000)
  expect air.temperature(board.cell_at(12, 34)) == 208.5
  expect air.celsius.count(celsius => celsius != 20.0) == 1
}

// With one row, few columns and few valves, mouths often overlap, touch and tie.
data Crowded { column: Int, aim: chamber.Aim, valve: Int }
  where 0 <= column <= 11 and 0 <= valve <= 2

type Crowd = List<Crowded> where it.size <= 4

// Of the jets whose mouths have this column, the most open, and then the latest.
fn owner(blasts: [Blast], column: Int) -> Int? {
  List
    .filled_by(blasts.size, k => k)
    .filter(k => (blasts[k].jet.column - column).abs() <= 2)
    .max_by(k => (blasts[k].jet.strength, k))
}

// Two cells have one side between them. If their jets overlap it's the winner's, and if they only
// touch it's the later one's.
fn owner_of_left_side(blasts: [Blast], column: Int) -> Int? {
  left = owner(blasts, column - 1) else return owner(blasts, column)
  right = owner(blasts, column) else return left
  (one, other) = (blasts[left].jet, blasts[right].jet)
  if other.column - one.column > 4 or one.strength == other.strength { return max(left, right) }
  if one.strength > other.strength { left } else { right }
}

test "each cell of a mouth blows as its most open jet would alone, or in a tie the latest" (
  crowd: Crowd,
) {
  set_time_limit(2m)
  blasts = crowd.map(one => {
    jet = Jet { column: 24 + one.column, row: 50, aim: one.aim, strength: [5, 60, 100][one.valve] }
    Blast { jet, speed: F64(jet.strength) / 100.0, celsius: 250.0 }
  })

  filling =
    List.filled_by(board.cell_count, cell => if cell / 60 >= 50 { Filling.solid } else { :nothing })
  var air = Air.new(), model = Air.new()
  air.step(filling, blasts)

  model.fill(filling)
  for column in 0..board.columns {
    (above, mouth) = (index(column, 49), index(column, 50))
    if owner(blasts, column) is some(k) {
      down = blasts[k].jet.direction().y * blasts[k].speed
      (model.down[above], model.down[mouth]) = (down, down)
      (model.celsius[above], model.celsius[mouth]) = (250.0, 250.0)
    }

    if owner_of_left_side(blasts, column) is some(k) {
      model.across[above] = blasts[k].jet.direction().x * blasts[k].speed
    }
  }

  model.find_pressure()
  model.apply_pressure()
  expect air == model
}

test "a later jet that isn't blowing leaves the side that it touches to the earlier one" {
  aimed = Blast { ..straight_up, jet: Jet { column: 30, row: 50, aim: 35 } }
  shut = Blast {
    jet: Jet { column: each(25, 35), row: 50, strength: 0 },
    speed: 0.0,
    celsius: 250.0,
  }

  filling = List.filled(board.cell_count, Filling.nothing)
  var alone = Air.new(), touched = Air.new()
  alone.step(filling, [aimed])
  touched.step(filling, [aimed, shut])
  expect touched == alone
}
