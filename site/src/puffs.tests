import ./setup { Setup }
import ./world { World }

fn new_puffs(world: World, kind: Kind) -> List<Puff> {
  world.puffs.all.filter(puff => puff.kind == kind and puff.age == 0.0)
}

// Where the beans that pass the test are shown.
fn shown_at(world: World, passes: fn(Int, Bean) -> Bool) -> List<Vec2> {
  var found = List<Vec2>()
  for id, one in world.roaster.batch.beans {
    if passes(id, one) { found.push(world.figures[id].at) }
  }

  found
}

test "a bean flashes just as it cracks, and only a dark one that's scorching smokes" {
  set_time_limit(2m)
  setup = Setup { ..Setup.of(:fountain), blower: 45, celsius: 350, goal: none }
  var world = World.new(1), flashes = 0, smokes = 0
  for _ in 0..30 * 60 {
    before = world.roaster.batch.beans
    world.step(setup)
    cracking = shown_at(world, (id, one) => one.has_cracked and not before[id].has_cracked)
    expect new_puffs(world, :flash).map(puff => puff.at) == cracking

    burning = shown_at(world, (_, one) => one.temperature > 235_000 and one.color > 750_000)
    expect new_puffs(world, :smoke).all(puff => burning.has(puff.at))
    flashes += cracking.size
    smokes += new_puffs(world, :smoke).size
  }

  expect flashes > 100 and smokes > 50
}

// Where a puff is on each step of its life, in still air.
fn life_of(kind: Kind) -> List<Vec2> {
  (beans, air) = (Batch.new(1), Air.new())
  var puffs = Puffs.new(), path = List<Vec2>()
  puffs.add(kind, vec2(30.0, 30.0))
  while puffs.all.first() is some(puff) {
    path.push(puff.at)
    puffs.step(beans, [], air)
  }

  path
}

test "a flash is over in a moment and stays put, while smoke lingers and rises" {
  expect life_of(:flash) == List.filled(16, vec2(30.0, 30.0))

  smoke = life_of(:smoke)
  expect 169 <= smoke.size <= 171
  expect smoke[160].y < 25.0
}
