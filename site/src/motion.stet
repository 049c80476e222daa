// How one bean flies, falls and slides. It sees only the gust and the eight cells around it.
import ./bean { Bean, Gust }
import ./board { Cell }
import ./dice { Dice }

// Places are in thousandths of a cell, with y running down, and speeds are for each step.
pub const cell_size = 1000
const half_cell = cell_size / 2
const gravity = 13
const top_speed = 800
const rolling_speed = 110

type Speed = Int where -top_speed <= it <= top_speed

// A body can be just above or below the board, as it leaves.
pub data Body { x: Int, y: Int, across: Speed = 0, down: Speed = 0 }

pub fn Body.column(self) -> Int { @x.floor_div(cell_size) }
pub fn Body.row(self) -> Int { @y.floor_div(cell_size) }
pub fn Body.cell(self) -> Cell? { board.find_cell(@column(), @row()) }

pub fn middle_of(column_or_row: Int) -> Int { column_or_row * cell_size + half_cell }

pub type Neighbor = gap | bean | wall

// The three rows of three cells that have the bean in the middle.
pub data Around { cells: [Neighbor; 9] }

fn Around.at(self, right: Int, down: Int) -> Neighbor { @cells[(down + 1) * 3 + right + 1] }

// A bean can squeeze past other beans to reach a corner, but not between two walls.
fn Around.can_slip(self, right: Int, down: Int) -> Bool {
  @at(right, down) == :gap and (@at(right, 0) != :wall or @at(0, down) != :wall)
}

// The moves that a bean may make in one step, in cells.
pub spec fn Around.allows(self, right: Int, down: Int) -> Bool {
  if right == 0 and down == 0 { return true }
  if not (-1 <= right <= 1 and -1 <= down <= 1) { return false }
  @cells[4 + 3 * down + right] == :gap
    and (@cells[4 + right] != :wall or @cells[4 + 3 * down] != :wall)
}

// Where the bean tries to be after one step.
pub fn Body.next(self, bean: Bean, gust: Gust, around: Around, edit dice: Dice) -> Body {
  require @cell() is not none
  claim if result.y < @y { bean.is_lifted_by(gust) }
  claim around.allows(result.column() - @column(), result.row() - @row())

  var body = Body {
    ..self,
    across: sideways_speed(self, bean, gust, edit dice),
    down: falling_speed(self, bean, gust),
  }

  if not body.slip(around, edit dice) { body.drift(around) }
  body
}

// Where a knock takes the bean. It keeps its speed, and its place within a cell.
pub fn Body.jogged(self, target: Cell, bean: Bean, gust: Gust, around: Around) -> Body {
  require @cell() is not none
  claim if result.y < @y { bean.is_lifted_by(gust) }
  claim around.allows(result.column() - @column(), result.row() - @row())

  // Even in a knock, a bean only rises on air that outweighs it.
  highest = if bean.is_lifted_by(gust) { -1 } else { 0 }
  side = (board.column_of(target) - @column()).clamp(-1, 1)
  way = (board.row_of(target) - @row()).clamp(highest, 1)
  for (right, down) in [(side, way), (side, 0), (0, way)] {
    if around.can_slip(right, down) {
      return Body { ..self, x: @x + right * cell_size, y: @y + down * cell_size }
    }
  }

  self
}

// A bean has no upward momentum of its own. It slows as the air's lead over its weight shrinks, and
// stops climbing when that's gone.
fn falling_speed(body: Body, bean: Bean, gust: Gust) -> Speed {
  claim if result < 0 { bean.is_lifted_by(gust) }

  weight = bean.weight()

  // Rounding up means that air which only just outweighs a bean still lifts it.
  free_speed = body.down + gravity - (gravity * bean.drag(gust.up + body.down)).ceil_div(weight)
  fastest_climb = max(bean.drag(gust.up) - weight, 0) * 400 / weight
  max(free_speed, -fastest_climb).clamp(-top_speed, top_speed)
}

// A bean follows the air sideways, and tumbles about in a strong updraft.
fn sideways_speed(body: Body, bean: Bean, gust: Gust, edit dice: Dice) -> Speed {
  slip = gust.across - body.across
  wind = min(slip.abs() + (gust.up + body.down).abs(), 1500)
  pull = gravity * slip * wind * bean.girth() / 100 / bean.weight()
  tumble = (dice.roll(201) - 100) * (100 + gust.up.clamp(0, 500)) / 1200
  (body.across + pull + tumble).clamp(-top_speed, top_speed)
}

// A bean whose way up or down is blocked may slip around the obstacle. Walls are more slippery than
// beans, which is what keeps the sides of a cone moving. Returns whether it did.
fn Body.slip(edit self, around: Around, edit dice: Dice) -> Bool {
  require @cell() is not none
  claim if old @down >= 0 { @y >= old @y }
  claim @down == old @down

  way = if @down < 0 { -1 } else { 1 }
  chance = match around.at(0, way) {
    :gap => return false
    :bean => 9
    :wall => 90
  }

  first_side = dice.side()
  side = if around.can_slip(first_side, way) { first_side } else { -first_side }
  if not around.can_slip(side, way) or not dice.percent(chance) { return false }

  @x = middle_of(@column() + side) - side * half_cell / 2
  @y = middle_of(@row() + way) - way * half_cell / 2
  @across = side * rolling_speed
  true
}

// Moves the body at its own speed, as far as its neighbors allow.
fn Body.drift(edit self, around: Around) {
  require @cell() is not none
  claim if old @down >= 0 { @y >= old @y }

  (column, row) = (@column(), @row())
  (side, way) = (if @across < 0 { -1 } else { 1 }, if @down < 0 { -1 } else { 1 })
  if around.at(0, way) == :gap {
    @y += @down
  } else {
    @y = stop_at_middle(@y, @down)
    (@across, @down) = (@across * 7 / 8, @down * 15 / 16)
  }

  // It can't cut a corner on its way to another row.
  crossed = if @row() == row { 0 } else { way }
  if around.at(side, 0) == :gap and (crossed == 0 or around.at(side, way) == :gap) {
    @x += @across
  } else {
    @x = stop_at_middle(@x, @across)
    if (@x - middle_of(column)) * side >= 0 { @across = -@across / 3 }
  }
}

// Moves no further than the middle of the cell, and never backward.
fn stop_at_middle(place: Int, speed: Speed) -> Int {
  claim if speed >= 0 { result >= place }

  middle = middle_of(place.floor_div(cell_size))
  if speed >= 0 {
    max(place, min(place + speed, middle))
  } else {
    min(place, max(place + speed, middle))
  }
}
