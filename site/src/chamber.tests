pub fn is_wall(chamber: Chamber, column: Int, row: Int) -> Bool {
  chamber.solids()[board.cell_at(column, row)]
}

test "a stroke builds an unbroken wall, and erasing opens it" {
  var chamber = Chamber {}
  chamber.draw(vec2(10.0, 20.0), vec2(30.0, 20.0))
  expect every column in 10..30 {
    is_wall(chamber, column, 19) and is_wall(chamber, column, 20)
  }

  expect chamber.solids().count(wall => wall) == 44

  chamber.erase(vec2(20.0, 20.0), vec2(20.0, 20.0))
  expect not is_wall(chamber, 20, 20) and is_wall(chamber, 22, 20)
}

test "nothing is built in the top rows, or off the board" {
  var chamber = Chamber {}
  chamber.draw(vec2(5.0, -40.0), vec2(5.0, 400.0))
  expect not is_wall(chamber, 5, first_row - 1)
  expect chamber.solids().count(wall => wall) == 2 * (board.rows - first_row)
}

test "a jet stays on the board wherever it's dragged" (x: F64, y: F64) {
  chamber = Chamber { jets: [Jet { column: 30, row: 40 }.moved_to(vec2(x, y))] }
  expect chamber.solids().count(solid => solid) == 10
}

test "two chambers are alike unless a wall's outline has moved, however little" {
  var walled = Chamber {}
  walled.draw(vec2(10.0, 20.0), vec2(30.0, 20.0))
  var clicked = copy walled, shaved = copy walled
  clicked.draw(vec2(30.0, 4.0), vec2(30.0, 4.0))
  expect clicked != walled and clicked.is_like(walled) and walled.is_like(clicked)

  shaved.erase(vec2(20.5, 22.9), vec2(20.5, 22.9))
  expect shaved.solids() == walled.solids() and not shaved.is_like(walled)
}
