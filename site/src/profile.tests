import json

// Each point is a second, a blower and a heat, and the first is at 0:00.
pub fn profile_of(points: [(Int, Int, Int)]) -> Profile {
  Profile { points: points.map(((second, blower, celsius)) => Point { second, blower, celsius }) }
}

pub fn slow_start() -> Profile { profile_of([(0, 60, 180), (60, 58, 180), (80, 54, 240)]) }

fn slow_start_at(second: Int) -> (Int, Int) {
  setting = slow_start().at(second)
  (setting.blower, setting.celsius)
}

test slow_start_at {
  0    => (60, 180)
  1    => (59, 180)
  30   => (59, 180)
  31   => (58, 180)
  60   => (58, 180)
  67   => (56, 200)
  79   => (54, 235)
  80   => (54, 240)
  9000 => (54, 240)
}

expect Profile() == profile_of([(0, 80, 270)])

fn point_at(second: Int) -> Point { Point.of(second, 50, 200) }

test "an edit that breaks a limit is refused with its reason, and changes nothing" {
  var plan = slow_start()
  expect plan.add(point_at(60)) fails Refusal.time_taken
  expect plan.change(2, point_at(60)) fails Refusal.time_taken
  expect plan.change(2, point_at(0)) fails Refusal.time_taken
  expect point_at(each(-1, 601)) fails Refusal.bad_time
  expect plan.remove(0) fails Refusal.start_needed
  expect plan.change(0, point_at(5)) fails Refusal.start_needed
  expect Point.of(5, each(-1, 101), 200) fails Refusal.bad_blower
  expect Point.of(5, 50, each(145, 202, 355)) fails Refusal.bad_heat
  expect plan == slow_start()

  for second in [600, 1, 70, 599, 2] { plan.add(point_at(second)) }
  expect plan.add(point_at(3)) fails Refusal.full
  expect plan.points.map(point => point.second) == [0, 1, 2, 60, 70, 80, 599, 600]
}

test "a point can be retimed past its neighbors, even in a full profile" {
  var plan = profile_of(List.filled_by(8, k => (10 * k, k, 150)))
  plan.change(1, point_at(45))
  expect plan.points.map(point => point.second) == [0, 20, 30, 40, 45, 50, 60, 70]
  expect plan.points.map(point => point.blower) == [0, 2, 3, 4, 50, 5, 6, 7]
}

test "a kept profile that breaks the limits isn't read" {
  seconds: List<Int> = each([], [5], [0, 9, 9], [0, 9, 8], [0, 601], [0, 1, 2, 3, 4, 5, 6, 7, 8])
  points = seconds.map(second => json.fill(`{"second":?,"blower":50,"celsius":200}`, second))
  expect json.try_decode<Profile>("\{\"points\":[{points.join(",")}]}") is none
  expect json.try_decode<Profile>(json.encode(slow_start())) == slow_start()
}
