const start = Body { x: middle_of(10), y: middle_of(10) }

// Reads nine characters, in which `#` is a wall and `o` is a bean.
fn around_like(picture: Str) -> Around {
  var around = Around { cells: [Neighbor.gap; 9] }
  for k, mark in picture.replace(" ", "").bytes {
    if mark == '#' { around.cells[k] = :wall }
    if mark == 'o' { around.cells[k] = :bean }
  }

  around
}

// Where the bean is when it leaves its cell, or after two seconds.
fn leave(picture: Str, gust: Gust) -> (Int, Int) {
  var body = start, dice = Dice.new(1)
  for _ in 0..120 {
    body = body.next(Bean.new(130_000), gust, around_like(picture), edit dice)
    if body.cell() != start.cell() { break }
  }

  (body.column() - 10, body.row() - 10)
}

test "a bean falls in still air, and rises in a strong gust" {
  expect leave("... .o. ...", Gust {}) == (0, 1)
  expect leave("#.# #o# #.#", Gust { up: 600 }) == (0, -1)
}

test "air that's just short of a bean's weight doesn't lift it" {
  expect leave("#.# #o# ###", Gust { up: 384 }) == (0, 0)
  expect leave("#.# #o# ###", Gust { up: 400 }) == (0, -1)
}

test "a bean rests on a floor, and slides down a slope" {
  expect leave("... .o. ###", Gust {}) == (0, 0)
  expect leave("#.. #o. ##.", Gust {}) == (1, 1)
  expect leave("ooo ooo .oo", Gust {}) == (-1, 1)
}

test "a wall that's drawn corner to corner doesn't leak" {
  expect leave("### #o# .#.", Gust {}) == (0, 0)
}

test "a crosswind blows a bean along a floor" {
  expect leave("... .o. ###", Gust { across: -700 }) == (-1, 0)
}

test "a bean only ever moves to a gap beside it" (
  around: Around,
  gust: Gust,
  across: Speed,
  down: Speed,
  seed: u32,
) {
  var dice = Dice.new(seed)
  body = Body { x: 10_000 + dice.roll(1000), y: 10_000 + dice.roll(1000), across, down }
  next = body.next(Bean.new(130_000), gust, around, edit dice)
  expect next.cell() == body.cell() or around.at(next.column() - 10, next.row() - 10) == :gap
}
