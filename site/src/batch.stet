// A batch of beans, and where each one is. Other modules can only change a Batch through these
// methods, so its rules hold whatever walls they draw and whatever air they blow.
import ./bean { Bean, Gust }
import ./board { Cell, Field }
import ./dice { Dice }
import ./knocking
import ./motion { Around, Body, Neighbor }

pub const size = 480
pub type BeanId = Int where 0 <= it < size

// The chute has three legs. The feed pours a new batch in from above, the flue catches beans that
// are blown out of the top, and the funnel catches those that fall out of the bottom.
pub table Leg | steps: Int {
  feed        | 170
  flue        | 170
  funnel      | 36
}

// `x` is where the bean crosses the board's edge.
pub data Ride { leg: Leg, x: Int, steps_left: Int }

pub type Place = chamber(Body) | chute(Ride) | tray

pub fn Place.cell(self) -> Cell? {
  if self is :chamber(body) { body.cell() } else { none }
}

pub type Batch {
  pub readonly beans: List<Bean>,
  pub readonly places: List<Place>,
  pub readonly occupants: Field<BeanId?>,
  dice: Dice,
} where beans.size == size and places.size == size
  // A bean that's in the chamber is on the board, and has a cell to itself.
  claim every id in 0..size {
    if @places[id] is :chamber(body) { body.cell() is some(cell) and @occupants[cell] == id }
  }
  // No cell is blocked by a bean that has left it.
  claim every cell in 0..board.cell_count {
    if @occupants[cell] is some(id) { @places[id].cell() == cell }
  }

const mouth_width = 14
const beans_fed_each_step = 3

// Raw beans, queued in the feed.
pub fn Batch.new(seed: u32) -> Batch {
  claim every place in result.places { place is :chute(ride) and ride.leg == :feed }
  claim every one in result.beans { one.color == 0 and one.temperature == bean.room_temperature }
  claim result.count_scorched() == 0 and result.count_cracked() == 0

  var dice = Dice.new(seed), beans = List<Bean>(), places = List<Place>()
  for id in 0..size {
    beans.push(Bean.new(120_000 + dice.roll(10_001) + dice.roll(10_001)))
    column = (board.columns - mouth_width) / 2 + id * 5 % mouth_width
    steps_left = id / beans_fed_each_step + dice.roll(6)
    places.push(:chute(Ride { leg: :feed, x: motion.middle_of(column), steps_left }))
  }

  Batch { beans, places, occupants: List.filled(board.cell_count, none), dice }
}

// ## The rules of a step

// Whether a bean that was in the chamber is now higher up, even by a fraction of a cell.
pub spec fn has_risen(before: Body, after: Place) -> Bool {
  match after {
    :chamber(body) => body.y < before.y
    :chute(ride) => ride.leg != :funnel
    :tray => true
  }
}

pub spec fn moves_fairly(
  bean: Bean,
  before: Place,
  after: Place,
  walls: [Bool],
  gusts: [Gust],
) -> Bool {
  match before {
    :chamber(body) => {
      cell = body.cell() else return false
      can_reach(body, after, walls)
        and (not has_risen(body, after) or bean.is_lifted_by(gusts[cell]))
    }
    :chute(ride) => rides_fairly(ride, after, walls)
    :tray => after == :tray
  }
}

// The only ways out of the chamber are the flue, from the top row, and the funnel, from the bottom.
pub spec fn can_reach(from: Body, after: Place, walls: [Bool]) -> Bool {
  match after {
    :chamber(to) => is_open_step(from, to, walls)
    :chute(ride) => match ride.leg {
      :feed => false
      :flue => from.row() == 0
      :funnel => from.row() == board.rows - 1
    }
    :tray => false
  }
}

// A bean stays in its cell, or moves to one of the eight around it that isn't a wall. It never
// squeezes between two walls that meet corner to corner.
pub spec fn is_open_step(from: Body, to: Body, walls: [Bool]) -> Bool {
  (right, down) = (to.column() - from.column(), to.row() - from.row())
  if right == 0 and down == 0 { return true }
  -1 <= right <= 1
    and -1 <= down <= 1
    and is_open(to.column(), to.row(), walls)
    and (is_open(to.column(), from.row(), walls) or is_open(from.column(), to.row(), walls))
}

pub spec fn is_open(column: Int, row: Int, walls: [Bool]) -> Bool {
  0 <= column < board.columns and 0 <= row < board.rows and not walls[row * board.columns + column]
}

// A ride counts down to its end. There the flue and the funnel empty onto the tray, and the feed
// into the very top of the chamber, where a bean may have to wait for room.
pub spec fn rides_fairly(ride: Ride, after: Place, walls: [Bool]) -> Bool {
  if ride.steps_left > 0 {
    return after is :chute(next)
      and next.leg == ride.leg
      and next.x == ride.x
      and next.steps_left == ride.steps_left - 1
  }

  if ride.leg != :feed { return after == :tray }
  match after {
    :chamber(body) => body.x == ride.x and body.y == 0 and is_open(body.column(), 0, walls)
    :chute(next) => next == ride
    :tray => false
  }
}

// How far a bean has come on its way through the machine.
pub spec fn Place.stage(self) -> Int {
  match self {
    :chute(ride) => if ride.leg == :feed { 0 } else { 2 }
    :chamber(_) => 1
    :tray => 3
  }
}

// In the chamber a bean is changed by the air in its own cell, and by nothing else.
pub spec fn roasts_fairly(before: Bean, after: Bean, place: Place, gusts: [Gust]) -> Bool {
  match place {
    :chamber(body) => {
      cell = body.cell() else return false
      gust = gusts[cell]
      after == before.warmed(gust)
        and after.color == min(before.color + bean.browning(before.temperature), bean.charcoal)
        and min(before.temperature, gust.temperature) <= after.temperature
        and after.temperature <= max(before.temperature, gust.temperature)
    }
    :chute(_) => before.is_quenched_to(after)
    :tray => after == before
  }
}

// Wherever a bean is, it's scorched just when it already was or is now above the line.
pub spec fn Batch.scorches_fairly_to(self, after: Batch) -> Bool {
  every id in 0..size {
    after.beans[id].is_scorched
      == (@beans[id].is_scorched or after.beans[id].temperature > 235 * bean.degree)
  }
}

// Moves and warms every bean once.
pub fn Batch.step(edit self, walls: Field<Bool>, gusts: Field<Gust>) {
  claim every id in 0..size {
    moves_fairly((old @beans)[id], (old @places)[id], @places[id], walls, gusts)
  }

  claim every id in 0..size {
    roasts_fairly((old @beans)[id], @beans[id], (old @places)[id], gusts)
  }

  claim every id in 0..size { @beans[id].color >= (old @beans)[id].color }
  claim (old self).scorches_fairly_to(self)
  claim @count_scorched() >= old @count_scorched()
  claim @count_cracked() >= old @count_cracked()

  // No bean skips a stage or goes back, so none that has left the chamber comes in again.
  claim every id in 0..size { 0 <= @places[id].stage() - (old @places)[id].stage() <= 1 }

  // However lift is worked out, no bean climbs unless some air is moving upward.
  claim if gusts.all(gust => gust.up <= 0) {
    every id in 0..size {
      if (old @places)[id] is :chamber(body) { not has_risen(body, @places[id]) }
    }
  }

  for id in 0..size {
    // No bean's turn disturbs another, so those that are done still keep the rules.
    invariant every done in 0..id {
      moves_fairly((old @beans)[done], (old @places)[done], @places[done], walls, gusts)
        and roasts_fairly((old @beans)[done], @beans[done], (old @places)[done], gusts)
    }

    @step_bean(id, walls, gusts)
  }
}

fn Batch.step_bean(edit self, id: BeanId, walls: Field<Bool>, gusts: Field<Gust>) {
  claim moves_fairly((old @beans)[id], (old @places)[id], @places[id], walls, gusts)
  claim roasts_fairly((old @beans)[id], @beans[id], (old @places)[id], gusts)
  claim every other in 0..size {
    other == id or (@beans[other] == (old @beans)[other] and @places[other] == (old @places)[other])
  }

  match @places[id] {
    :chamber(body) => {
      gust = gusts[body.cell() else panic("a bean in the chamber is on the board")]
      next = body.next(@beans[id], gust, @around(body, walls), edit @dice)
      @beans[id].warm(gust)
      @try_move(id, place_of(next), walls)
    }
    :chute(ride) => {
      @beans[id].quench()
      @try_move(id, ride.next(), walls)
    }
    :tray => {}
  }
}

fn place_of(body: Body) -> Place {
  if body.y < 0 {
    return :chute(Ride { leg: :flue, x: body.x, steps_left: Leg.flue.steps })
  }

  if body.row() < board.rows { return :chamber(body) }
  :chute(Ride { leg: :funnel, x: body.x, steps_left: Leg.funnel.steps })
}

fn Ride.next(self) -> Place {
  if @steps_left > 0 { return :chute(Ride { ..self, steps_left: @steps_left - 1 }) }
  if @leg == :feed { :chamber(Body { x: @x, y: 0, down: 450 }) } else { :tray }
}

// The only way that a bean changes place. It stays where it is if its new cell isn't free.
fn Batch.try_move(edit self, id: BeanId, place: Place, walls: Field<Bool>) {
  from = @places[id].cell()
  if place is :chamber(body) {
    to = body.cell() else return
    if from != to and (walls[to] or @occupants[to] is not none) { return }
  }

  if from is some(cell) { @occupants[cell] = none }
  if place.cell() is some(cell) { @occupants[cell] = id }
  @places[id] = place
}

fn Batch.around(self, body: Body, walls: Field<Bool>) -> Around {
  (column, row) = (body.column(), body.row())
  var cells = [Neighbor.gap; 9]
  for k in 0..9 {
    cells[k] = @neighbor(column + k % 3 - 1, row + k / 3 - 1, walls)
  }

  Around { cells }
}

// The board has solid sides, and is open at the top and the bottom.
fn Batch.neighbor(self, column: Int, row: Int, walls: Field<Bool>) -> Neighbor {
  if not (0 <= column < board.columns) { return :wall }
  cell = board.find_cell(column, row) else return :gap
  if walls[cell] { :wall } else if @occupants[cell] is none { :gap } else { :bean }
}

// ## A knock

// A bean in the chamber stays in it, and only moves toward its nearest target. No other moves.
pub spec fn jogs_fairly(before: Place, after: Place, targets: [Cell]) -> Bool {
  :chamber(from) = before else return after == before
  cell = from.cell() else return false
  target = knocking.nearest(cell, targets) else return after == before
  heads_for(from, after, target)
}

spec fn heads_for(from: Body, after: Place, target: Cell) -> Bool {
  after is :chamber(to)
    and is_between(from.column(), to.column(), target % board.columns)
    and is_between(from.row(), to.row(), target / board.columns)
}

spec fn is_between(start: Int, at: Int, end: Int) -> Bool {
  min(start, end) <= at <= max(start, end)
}

// A knock keeps a step's rules for the chamber, so it neither lifts a bean without the air's help
// nor takes one through a wall.
pub spec fn Batch.knocks_fairly_to(
  self,
  after: Batch,
  targets: [Cell],
  walls: [Bool],
  gusts: [Gust],
) -> Bool {
  every id in 0..size {
    is_fair_knock(@beans[id], @places[id], after.places[id], targets, walls, gusts)
  }
}

spec fn is_fair_knock(
  bean: Bean,
  before: Place,
  after: Place,
  targets: [Cell],
  walls: [Bool],
  gusts: [Gust],
) -> Bool {
  jogs_fairly(before, after, targets)
    and (before is not :chamber(_) or moves_fairly(bean, before, after, walls, gusts))
}

// Jogs each bean in the chamber by one cell, toward the nearest of these targets.
pub fn Batch.knock(edit self, targets: [Cell], walls: Field<Bool>, gusts: Field<Gust>) {
  claim (old self).knocks_fairly_to(self, targets, walls, gusts)

  // No bean is lost, warmed or darkened.
  claim identical(@beans, old @beans)
  claim every id in 0..size { @places[id].stage() == (old @places)[id].stage() }

  turns = @turns(targets)
  for k, turn in turns {
    // No bean's turn disturbs another, so those that are waiting haven't moved.
    invariant identical(@beans, old @beans)
      and (old self).knocks_fairly_to(self, targets, walls, gusts)
    invariant every later in k..turns.size {
      @places[turns[later].id] == (old @places)[turns[later].id]
    }

    @jog(turn.id, turn.target, walls, gusts)
  }
}

data Turn { id: BeanId, from: Cell, target: Cell }

// Those that are nearest to their targets go first, so that the ones behind can follow.
fn Batch.turns(self, targets: [Cell]) -> List<Turn> {
  claim every turn in result {
    @places[turn.id].cell() == turn.from and knocking.nearest(turn.from, targets) == turn.target
  }

  // No bean has two turns.
  claim every later in 0..result.size {
    every earlier in 0..later { result[earlier].id != result[later].id }
  }

  var turns = List<Turn>()
  for id, place in @places {
    invariant every turn in turns { turn.id < id }

    if place.cell() is some(from) and knocking.nearest(from, targets) is some(target) {
      turns.push(Turn { id, from, target })
    }
  }

  turns.sort_by(turn => knocking.rank(turn.from, turn.target))
  turns
}

fn Batch.jog(edit self, id: BeanId, target: Cell, walls: Field<Bool>, gusts: Field<Gust>) {
  claim moves_fairly((old @beans)[id], (old @places)[id], @places[id], walls, gusts)
  claim (old @places)[id] is :chamber(from) and heads_for(from, @places[id], target)
  claim identical(@beans, old @beans)
  claim every other in 0..size { other == id or @places[other] == (old @places)[other] }

  :chamber(body) = @places[id] else panic("only a bean in the chamber has a turn")
  gust = gusts[body.cell() else panic("a bean in the chamber is on the board")]
  @try_move(id, :chamber(body.jogged(target, @beans[id], gust, @around(body, walls))), walls)
}

// ## Counting

pub data Census { chamber: Int, chute: Int, tray: Int }

pub fn Batch.census(self) -> Census {
  claim result.chamber + result.chute + result.tray == size
  claim result.chamber == @places.count(place => place is :chamber(_))
  claim result.tray == @places.count(place => place == :tray)

  var chamber = 0, chute = 0, tray = 0
  for id, place in @places {
    invariant chamber + chute + tray == id

    match place {
      :chamber(_) => chamber += 1
      :chute(_) => chute += 1
      :tray => tray += 1
    }
  }

  Census { chamber, chute, tray }
}

pub fn Batch.count_scorched(self) -> Int { @beans.count(one => one.is_scorched) }
pub fn Batch.count_cracked(self) -> Int { @beans.count(one => one.has_cracked) }

// The temperature of the chamber's middle bean, in degrees. Those outside it are all cold.
pub fn Batch.middle_celsius(self) -> Int {
  temperatures = @in_chamber().map(one => one.temperature).sorted()
  (temperatures.get(temperatures.size / 2) else bean.room_temperature) / bean.degree
}

// The last beans are given a moment to land. One that's stuck behind a blockage isn't waited for.
pub fn Batch.is_pouring(self) -> Bool {
  @places.any(place => place is :chute(ride) and ride.leg == :feed and ride.steps_left > 0)
}

pub fn Batch.in_chamber(self) -> List<Bean> {
  var found = List<Bean>()
  for id, place in @places {
    if place is :chamber(_) { found.push(@beans[id]) }
  }

  found
}

// The beans on the tray, from the palest to the most burnt.
pub fn Batch.tray(self) -> List<BeanId> {
  claim every id: BeanId { result.has(id) == (@places[id] == :tray) }
  claim result.size == @places.count(place => place == :tray)
  claim @is_pale_to_burnt(result)

  var ids = List<BeanId>()
  for id, place in @places {
    invariant every other: BeanId { ids.has(other) == (other < id and @places[other] == :tray) }
    invariant every later in 0..ids.size {
      every earlier in 0..later { ids[earlier] != ids[later] }
    }

    if place == :tray { ids.push(id) }
  }

  ids.sort_by(id => @beans[id].color)
  ids
}

// No bean is listed twice, or after a darker one.
pub spec fn Batch.is_pale_to_burnt(self, ids: [BeanId]) -> Bool {
  every later in 0..ids.size {
    every earlier in 0..later {
      ids[earlier] != ids[later] and @beans[ids[earlier]].color <= @beans[ids[later]].color
    }
  }
}
