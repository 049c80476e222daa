import random
import ./chamber { Chamber, Jet }
import ./designs { Design }

const no_walls: Field<Bool> = List.filled(board.cell_count, false)
const floor: Field<Bool> = List.filled_by(board.cell_count, cell => cell / board.columns == 40)

fn run(edit batch: Batch, seconds: Int, walls: Field<Bool>, gust: Gust) {
  gusts = List.filled(board.cell_count, gust)
  for _ in 0..seconds * 60 { batch.step(walls, gusts) }
}

fn heaped() -> Batch {
  var batch = Batch.new(1)
  run(edit batch, 14, floor, Gust {})
  batch
}

test "a new batch pours from the chute into a heap on the floor" {
  expect Batch.new(1).census() == Census { chamber: 0, chute: size, tray: 0 }
  batch = heaped()
  expect batch.census() == Census { chamber: size, chute: 0, tray: 0 }

  // Once it has settled, a heap of 480 with sides at 45 degrees is 23 rows high at most.
  expect batch.places.all(place => place is :chamber(body) and 17 <= body.row() < 40)
}

test "without a floor, every bean falls through to the tray" {
  var batch = heaped()
  run(edit batch, 6, no_walls, Gust {})
  expect batch.census() == Census { chamber: 0, chute: 0, tray: size }
  expect batch.occupants.all(occupant => occupant is none)
}

test "a gale blows every bean up the flue to the tray" {
  var batch = heaped()
  run(edit batch, 2, floor, Gust { up: 900 })
  expect batch.places.count(place => place is :chute(ride) and ride.leg == :flue) > 100
  run(edit batch, 6, floor, Gust { up: 900 })
  expect batch.census().tray == size
}

test "the tray is sorted from pale to burnt, and its beans roast no further" {
  var batch = heaped()
  run(edit batch, 30, floor, Gust { up: 300, temperature: 260 * bean.degree })
  run(edit batch, 6, no_walls, Gust {})
  colors = batch.tray().map(id => batch.beans[id].color)
  expect colors.size == size and colors == colors.sorted() and colors[0] < colors[size - 1]

  run(edit batch, 1, no_walls, Gust { temperature: 400 * bean.degree })
  expect batch.tray().map(id => batch.beans[id].color) == colors
}

test "hot air in one cell warms the bean that's there, and no other" {
  var batch = heaped(), gusts = List.filled(board.cell_count, Gust {})
  cell = board.cell_at(30, 39)
  gusts[cell] = Gust { temperature: 300 * bean.degree }
  id = batch.occupants[cell] else panic("the heap covers the middle of the floor")
  batch.step(floor, gusts)
  expect batch.beans[id].temperature > bean.room_temperature
  expect batch.beans.count(one => one.temperature != bean.room_temperature) == 1
}

test "a wall that's one cell thick and runs corner to corner holds beans in any wind" {
  across = each(-bean.top_air_speed, 0, bean.top_air_speed)
  vee: Field<Bool> = List.filled_by(board.cell_count, cell => {
    (column, row) = (cell % board.columns, cell / board.columns)
    row == 20 + min(column, board.columns - 1 - column)
  })

  var batch = Batch.new(1)
  run(edit batch, 8, vee, Gust { across, up: -bean.top_air_speed })
  expect batch.census().chamber == size
}

// A column and a row.
type Spot = (Int, Int)

// The first beans lie at these spots, and the rest are still in the feed.
fn lying_at(spots: [Spot]) -> Batch {
  fresh = Batch.new(1)
  var places = fresh.places, occupants = fresh.occupants
  for id, (column, row) in spots {
    places[id] = :chamber(Body { x: motion.middle_of(column), y: motion.middle_of(row) })
    occupants[board.cell_at(column, row)] = id
  }

  Batch { ..fresh, places, occupants }
}

const still_air: Field<Gust> = List.filled(board.cell_count, Gust {})

// Where one knock leaves the beans that lay at these spots.
fn knocked(built: Chamber, spots: [Spot], gusts: Field<Gust> = still_air) -> List<Spot> {
  var batch = lying_at(spots)
  batch.knock(built.jets.map(jet => jet.target()), built.solids(), gusts)
  batch.places.filter_map(place => if place is :chamber(it) {
    (it.column(), it.row())
  } else {
    none
  })
}

// Its target is at (30, 49), and its floor is just under that row.
fn bucket(walls: [Spot] = []) -> Chamber {
  var built = Design.bucket.chamber()
  for (column, row) in walls { built.depths[board.cell_at(column, row)] = 1.0 }
  built
}

test "a knock takes a bean one column and one row closer to the target" {
  expect knocked(bucket(), [(20, 44)]) == [(21, 45)]
  expect knocked(bucket(), [(30, 44)]) == [(30, 45)]
  expect knocked(bucket(), [(40, 49)]) == [(39, 49)]
  expect knocked(bucket(), [(30, 49)]) == [(30, 49)]
}

test "a knocked bean that's blocked tries its column, and then its row" {
  expect knocked(bucket(walls: [(27, 46)]), [(26, 45)]) == [(27, 45)]
  expect knocked(bucket(walls: [(27, 46), (27, 45)]), [(26, 45)]) == [(26, 46)]
  expect knocked(bucket(walls: [(27, 46), (27, 45), (26, 46)]), [(26, 45)]) == [(26, 45)]
}

test "the nearest beans go first, and in a tie the lower and then the left" {
  expect knocked(bucket(), List.filled_by(5, k => (23 + k, 49)))
    == List.filled_by(5, k => (24 + k, 49))
  expect knocked(bucket(), [(30, 48), (31, 49), (29, 49)]) == [(30, 48), (31, 49), (30, 49)]
}

test "a knocked bean heads for the nearest jet, and in a tie for the left and then the lower" {
  twins = Design.twins.chamber()
  expect knocked(twins, [(30, 30)]) == [(29, 31)]
  expect knocked(twins, [(31, 30)]) == [(32, 31)]
  expect knocked(Chamber { ..twins, jets: twins.jets.reversed() }, [(30, 30)]) == [(29, 31)]
  expect knocked(Chamber { ..twins, jets: [] }, [(30, 30)]) == [(30, 30)]

  stacked = Chamber {
    jets: [Jet { column: 30, row: 21 }, Jet { column: 30, row: 41, strength: 0 }],
  }

  expect knocked(stacked, [(20, 30)]) == [(21, 31)]
}

test "a knock only raises a bean that the air outweighs" {
  high = Chamber { jets: [Jet { column: 30, row: 20 }] }
  spots = [(20, 40), (30, 40)]
  expect knocked(high, spots) == [(21, 40), (30, 40)]
  expect knocked(high, spots, gusts: List.filled(board.cell_count, Gust { up: 280 }))
    == [(21, 40), (30, 40)]
  expect knocked(high, spots, gusts: List.filled(board.cell_count, Gust { up: 400 }))
    == [(21, 39), (30, 39)]
}

test "a knock takes a bean past a wall's corner, but not between two that meet" {
  expect knocked(bucket(walls: [(27, 45)]), [(26, 45)]) == [(27, 46)]
  expect knocked(bucket(walls: [(27, 45), (26, 46)]), [(26, 45)]) == [(26, 45)]
}

// A slow model of a knock. It lifts no bean without the air, and cuts no corner between two walls.
fn slowly_knocked(built: Chamber, spots: [Spot], is_windy: [Bool]) -> List<Spot> {
  var now: List<Spot> = spots
  if built.jets.is_empty() { return now }
  solids = built.solids()
  targets = spots.map(spot => slow_target(spot, built.jets))
  var waiting = List.filled_by(spots.size, id => id)
  while waiting.min_by(id => (apart(spots[id], targets[id]), 99 - spots[id].1, spots[id].0))
      is some(id) {
    waiting.retain(other => other != id)
    (column, row) = spots[id]
    (next_column, next_row) = (closer(column, targets[id].0), closer(row, targets[id].1))
    now[id] = [(next_column, next_row), (next_column, row), (column, next_row)].first_where(to => {
      not solids[to.1 * 60 + to.0]
        and not now.has(to)
        and not (solids[row * 60 + to.0] and solids[to.1 * 60 + column])
        and (to.1 >= row or is_windy[row * 60 + column])
    }) else spots[id]
  }

  now
}

fn slow_target(spot: Spot, jets: [Jet]) -> Spot {
  targets: List<Spot> = jets.map(jet => (Int(jet.column), jet.row - 1))
  nearest = targets.filter(one => targets.all(other => apart(spot, one) <= apart(spot, other)))
  left = nearest.filter(one => nearest.all(other => one.0 <= other.0))
  left.first_where(one => left.all(other => one.1 >= other.1)) else panic("there's a jet")
}

fn apart(one: Spot, other: Spot) -> Int { (one.0 - other.0).pow(2) + (one.1 - other.1).pow(2) }

fn closer(from: Int, to: Int) -> Int {
  if from < to { from + 1 } else if from > to { from - 1 } else { from }
}

// The beans crowd into a band of rows, and some of them have had walls drawn over them.
test "in any maze and any wind, a knock does just what the slow model does" (
  seed: u64,
  jets: chamber.Jets,
) {
  set_time_limit(4m)
  var dice = random.new(seed)
  depths = List.filled_by(board.cell_count, _ => if dice.below(10) < 2 { 1.0 } else { -1.0 })
  is_windy = List.filled_by(board.cell_count, _ => dice.below(2) == 0)
  top = dice.below(5) * 10
  var spots: List<Spot> = List.filled_by(14 * 60, k => (k % 60, top + k / 60))
  dice.shuffle(edit spots)
  spots.truncate(size)

  built = Chamber { depths, jets }
  gusts = is_windy.map(it => Gust { up: if it { 400 } else { 280 } })
  expect knocked(built, spots, gusts: gusts) == slowly_knocked(built, spots, is_windy)
}
