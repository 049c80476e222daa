// The air. It's a fluid that can't be squeezed, so what the jets blow in has to find a way out,
// around the walls and between the beans.
import vectors { vec2 }
import ./batch { BeanId }
import ./bean { Gust }
import ./board { Cell, Field }
import ./chamber { Jet, Position }

// The grids have a border of one cell around the board. It's solid at the sides, and open to the
// room above and below.
const width = board.columns + 2
const height = board.rows + 2
const room_celsius = F64(bean.room_temperature / bean.degree)

// How much the face between two cells slows the air, by how many of those cells hold beans. Beans
// hinder it far more sideways than upward. Without that, a jet would fan out through the bed and
// never break the surface.
const upright_resistance = [0.0, 0.01, 0.04]

const sideways_resistance = [0.0, 0.1, 0.5]

// The share of their difference in speed that neighboring columns of open air trade in a step.
const mixing = 0.1

// The gaps in a packed bed are narrow, so the air in them is this much faster for each neighbor.
const squeeze = 0.15

// The heat that it takes to warm one cell of air by a degree, in the beans' units.
const heat_capacity = 16_000.0
const pressure_rounds = 12

type Grid<T> = List<T> where it.size == width * height

// Air that's `trapped` in a pocket lies still and has no pressure, with or without a bean in it.
pub type Filling = nothing | bean | solid | trapped

pub fn Filling.lets_air_through(self) -> Bool { self is :nothing | :bean }

// What a jet blows. Its speed is in cells for each step.
pub data Blast { jet: Jet, speed: F64, celsius: F64 }

// `across` is the speed through each cell's left face, and `down` is the speed through its top. The
// two `ease` grids say how freely air passes those faces, from 0.0 to 1.0.
pub type Air {
  filling: Grid<Filling> = List.filled(width * height, Filling.nothing),
  across: Grid<F64> = grid_of(0.0),
  down: Grid<F64> = grid_of(0.0),
  ease_across: Grid<F64> = grid_of(0.0),
  ease_down: Grid<F64> = grid_of(0.0),
  pressure: Grid<F64> = grid_of(0.0),
  celsius: Grid<F64> = grid_of(room_celsius),
}

pub fn Air.new() -> Air { Air {} }

fn grid_of(value: F64) -> Grid<F64> { List.filled(width * height, value) }

fn index(column: Int, row: Int) -> Int { (row + 1) * width + column + 1 }

fn index_of(cell: Cell) -> Int { index(cell % board.columns, cell / board.columns) }

pub fn Air.step(edit self, filling: Field<Filling>, blasts: [Blast]) {
  claim before Air.blow_into(_, cell, _, _) {
    filling[cell].lets_air_through() and blasts.any(one => one.jet.outlets().has(cell))
  }

  claim before Air.blow_into(_, cell, blast, _) {
    every one in blasts {
      one.jet.strength <= blast.jet.strength or not one.jet.outlets().has(cell)
    }
  }

  @fill(filling)
  @carry()
  @mix()
  @blow(blasts)
  @find_pressure()
  @apply_pressure()
}

fn Air.fill(edit self, filling: Field<Filling>) {
  claim every cell: Cell { @filling[index_of(cell)] == filling[cell] }

  for cell, what in filling { @filling[index_of(cell)] = what }
  for row in 0..=board.rows {
    for column in 0..board.columns {
      k = index(column, row)
      if column > 0 and row < board.rows {
        @ease_across[k] = ease(@filling[k - 1], @filling[k], sideways_resistance)
      }

      @ease_down[k] = ease(@filling[k - width], @filling[k], upright_resistance)
    }
  }
}

fn ease(one: Filling, other: Filling, by_beans: [F64]) -> F64 {
  if not one.lets_air_through() or not other.lets_air_through() { return 0.0 }
  beans = (if one == :bean { 1 } else { 0 }) + (if other == :bean { 1 } else { 0 })
  1.0 / (1.0 + by_beans[beans])
}

// With the chamber open to the room, its hot air floats away and cools.
pub fn Air.vent(edit self) {
  for k, edit celsius in @celsius {
    @down[k] -= (celsius - room_celsius) * 0.00002
    celsius += (room_celsius - celsius) * 0.004
  }
}

// ## Flowing

// The air carries its own speed and heat along, so each place takes those of the place upwind.
fn Air.carry(edit self) {
  var across = grid_of(0.0), down = grid_of(0.0), celsius = grid_of(room_celsius)
  for row in 0..=board.rows {
    for column in 0..board.columns {
      k = index(column, row)
      if row == board.rows {
        down[k] = @down[k] * @ease_down[k] * 0.9
        continue
      }

      x = F64(column + 1) - (@across[k] + @across[k + 1]) / 2.0
      y = F64(row + 1) - (@down[k] + @down[k + width]) / 2.0
      across[k] = sample(@across, x, y) * @ease_across[k] * 0.996
      down[k] = sample(@down, x, y) * @ease_down[k] * 0.996
      celsius[k] = if @filling[k] == :solid { @soaked(k) } else { cooled(sample(@celsius, x, y)) }
    }
  }

  (@across, @down, @celsius) = (across, down, celsius)
}

// Open air is turbulent, so a jet drags its surroundings along, and widens and slows as it climbs.
fn Air.mix(edit self) {
  for k in width + 1..width * (height - 1) {
    if @ease_across[k] == 1.0 and @ease_down[k - 1] > 0.0 and @ease_down[k] > 0.0 {
      shared = (@down[k] - @down[k - 1]) * mixing
      @down[k - 1] += shared
      @down[k] -= shared
    }
  }
}

// A wall slowly takes on the temperature around it.
fn Air.soaked(self, k: Int) -> F64 {
  around = @celsius[k - 1] + @celsius[k + 1] + @celsius[k - width] + @celsius[k + width]
  cooled(@celsius[k] + (around / 4.0 - @celsius[k]) * 0.2)
}

fn cooled(celsius: F64) -> F64 { celsius + (room_celsius - celsius) * 0.0004 }

// Blends the four values around a point of a grid.
fn sample(grid: [F64], x: F64, y: F64) -> F64 {
  (column, row) = (x.to_int_clamped(0, width - 2), y.to_int_clamped(0, height - 2))
  (right, lower) = ((x - F64(column)).clamp(0.0, 1.0), (y - F64(row)).clamp(0.0, 1.0))
  k = row * width + column
  top = grid[k] + (grid[k + 1] - grid[k]) * right
  bottom = grid[k + width] + (grid[k + width + 1] - grid[k + width]) * right
  top + (bottom - top) * lower
}

// ## Blowing

// The jets blow in the order that they were added. So where two mouths touch and share no cell, the
// side between them is left as the later jet sets it, if that one is blowing.
fn Air.blow(edit self, blasts: [Blast]) {
  for k, blast in blasts {
    // A fan that's winding down never quite reaches zero.
    if blast.speed < 0.01 { continue }

    for cell in blast.jet.outlets() {
      if not @filling[index_of(cell)].lets_air_through() or gives_up(blasts, k, cell) { continue }

      // A cell that's given up takes both of its sides with it, or this jet would bend its aim.
      sides = Sides {
        left: not gives_up(blasts, k, cell - 1),
        right: not gives_up(blasts, k, cell + 1),
      }

      @blow_into(cell, blast, sides)
    }
  }
}

// A cell that several mouths share goes to the most open valve, and in a tie to the latest jet.
fn rank(blasts: [Blast], k: Int) -> (Int, Int) { (blasts[k].jet.strength, k) }

// Whether this cell is one of the kth jet's outlets, but goes to another jet.
fn gives_up(blasts: [Blast], k: Int, cell: Int) -> Bool {
  claim result
    == (blasts[k].jet.opens_into(cell) and any other, rival in blasts {
      rival.jet.opens_into(cell) and rank(blasts, other) > rank(blasts, k)
    })

  if not blasts[k].jet.opens_into(cell) { return false }
  for other, rival in blasts {
    if rival.jet.opens_into(cell) and rank(blasts, other) > rank(blasts, k) { return true }
  }

  false
}

// The sides of a cell at which a jet sets the air's speed.
pub data Sides { left: Bool, right: Bool }

// One part of a jet's mouth, which is just under this cell. Air and heat come in nowhere else. Only
// `blow` calls it, and it's public so that the claims in roaster.stet can name it.
pub fn Air.blow_into(edit self, cell: Cell, blast: Blast, sides: Sides) {
  (above, velocity) = (index_of(cell), blast.jet.direction() * blast.speed)
  mouth = above + width
  @down[mouth] = velocity.y
  @down[above] = velocity.y * @ease_down[above]
  (@celsius[mouth], @celsius[above]) = (blast.celsius, blast.celsius)
  if sides.left { @across[above] = velocity.x * @ease_across[above] }
  if sides.right { @across[above + 1] = velocity.x * @ease_across[above + 1] }
}

// ## Pressure

// Finds the pressure at which as much air leaves each cell as enters it. A few rounds are enough,
// since they start from the last step's answer.
fn Air.find_pressure(edit self) {
  var inflow = grid_of(0.0), share = grid_of(0.0)
  for k in width..width * (height - 1) {
    openness = @ease_across[k] + @ease_across[k + 1] + @ease_down[k] + @ease_down[k + width]
    inflow[k] = @across[k] - @across[k + 1] + @down[k] - @down[k + width]

    // A slight leak keeps the pressure finite in a pocket that has no jet, and so isn't `trapped`.
    if openness > 0.0 { share[k] = 1.0 / (openness + 0.0005) } else { @pressure[k] = 0.0 }
  }

  for _ in 0..pressure_rounds {
    relax(edit @pressure, @ease_across, @ease_down, inflow, share)
  }
}

fn relax(edit pressure: [F64], ease_across: [F64], ease_down: [F64], inflow: [F64], share: [F64]) {
  for k in width..width * (height - 1) {
    sideways = ease_across[k] * pressure[k - 1] + ease_across[k + 1] * pressure[k + 1]
    upright = ease_down[k] * pressure[k - width] + ease_down[k + width] * pressure[k + width]

    // Overshooting gets to the answer in far fewer rounds.
    pressure[k] += 1.8 * ((sideways + upright + inflow[k]) * share[k] - pressure[k])
  }
}

fn Air.apply_pressure(edit self) {
  for k in width..width * height {
    @across[k] += @ease_across[k] * (@pressure[k - 1] - @pressure[k])
    @down[k] += @ease_down[k] * (@pressure[k - width] - @pressure[k])
  }
}

// ## Meeting the beans

// In cells for each step, with y running down.
pub fn Air.velocity(self, cell: Cell) -> Position {
  k = index_of(cell)
  if @filling[k] == :solid { return vec2(0.0, 0.0) }
  vec2(@across[k] + @across[k + 1], @down[k] + @down[k + width]) / 2.0
}

pub fn Air.is_solid(self, cell: Cell) -> Bool { @filling[index_of(cell)] == :solid }

pub fn Air.temperature(self, cell: Cell) -> F64 { @celsius[index_of(cell)] }

// The air that's passing a bean in this cell.
pub fn Air.gust(self, cell: Cell) -> Gust {
  k = index_of(cell)
  crowd = [k - 1, k + 1, k - width, k + width].count(near => @filling[near] == :bean)
  velocity = @velocity(cell) * (1000.0 * (1.0 + squeeze * F64(crowd)))
  Gust {
    across: velocity.x.to_int_clamped(-bean.top_air_speed, bean.top_air_speed),
    up: (-velocity.y).to_int_clamped(-bean.top_air_speed, bean.top_air_speed),
    temperature: (@celsius[k] * F64(bean.degree)).to_int_clamped(0, 400 * bean.degree),
  }
}

// The gust in each cell that has a bean. No other is worked out, since nothing would feel it.
pub fn Air.gusts(self, occupants: Field<BeanId?>) -> Field<Gust> {
  claim every cell: Cell {
    if occupants[cell] is not none { result[cell] == @gust(cell) }
  }

  List.filled_by(board.cell_count, cell => if occupants[cell] is none {
    Gust {}
  } else {
    @gust(cell)
  })
}

// Takes the heat that a bean has absorbed out of the air in its cell.
pub fn Air.give_heat(edit self, cell: Cell, heat: Int) {
  @celsius[index_of(cell)] -= F64(heat) / heat_capacity
}
