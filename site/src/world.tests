import vectors { vec2 }
import ./puffs { Kind }

test "a roast that's left on keeps a journal of bounded size, from its start" {
  set_time_limit(2m)
  setup = Setup { ..Setup.of(:bucket), blower: 0 }
  var world = World.new(1)
  for _ in 0..210 * 60 { world.step(setup) }
  seconds = world.journal.samples.map(sample => sample.second)
  expect seconds == List.filled_by(104, k => k * 2)
}

fn kinds_of_puff(world: World) -> Set<Kind> { Set.of(world.puffs.all.map(puff => puff.kind)) }

test "beans steam as they dry, pop once each, and smoke as they burn" {
  set_time_limit(2m)
  setup = Setup { ..Setup.of(:twins), blower: 45, celsius: 350, goal: none }
  var world = World.new(1)
  for _ in 0..14 * 60 { world.step(setup) }
  expect kinds_of_puff(world).has(:steam) and not kinds_of_puff(world).has(:smoke)

  for _ in 0..26 * 60 { world.step(setup) }
  expect kinds_of_puff(world).has(:smoke) and kinds_of_puff(world).has(:chaff)
  expect world.puffs.cracks == world.roaster.batch.count_cracked() > 400
}

test "a bean in the chamber is shown close behind its place" {
  setup = Setup.of(:fountain)
  var world = World.new(1), gaps = List<F32>()
  for _ in 0..8 * 60 { world.step(setup) }
  for id, place in world.roaster.batch.places {
    if place is :chamber(body) {
      gaps.push((world.figures[id].at - vec2(F32(body.x), F32(body.y)) / 1000.0).length())
    }
  }

  expect gaps.size == batch.size and gaps.all(gap => gap < 3.0)
  expect gaps.count(gap => gap < 0.6) > batch.size / 2
}

test "a trail is the followed bean's last eight seconds, and starts again for another bean" {
  set_time_limit(2m)
  setup = Setup.of(:fountain)
  var world = World.new(1), path = List<Vec2>()
  for _ in 0..4 * 60 { world.step(setup) }
  expect world.trail.is_empty()

  world.follow_bean_at(world.figures[7].at)
  for _ in 0..10 * 30 {
    for _ in 0..2 { world.step(setup) }
    path.push(world.figures[7].at)
  }

  expect world.followed == 7 and world.trail == path[60..]

  world.follow_bean_at(world.figures[8].at)
  expect world.followed == 8 and world.trail.is_empty()
}
