// A plan for the blower and the heat over the time of a roast.
import json { Json }
import ./chamber { Percent }
import ./setup { Celsius }

const most_points = 8
pub const last_second = 600
pub const heat_step = 5

pub type Second = Int where 0 <= it <= last_second
pub type Heat = Int where setup.coolest <= it <= setup.hottest and it % heat_step == 0

// Where the two sliders are.
pub data Setting { blower: Percent, celsius: Celsius }

pub data Point { second: Second, blower: Percent, celsius: Heat }
pub Point is Json

pub table Refusal | words: Str {
  bad_time        | "A time has to be in whole seconds from 0:00 to 10:00, such as 1:20."
  bad_blower      | "The blower has to be a whole number from 0 to 100%."
  bad_heat        | "The heat has to be from 150 to 350 °C, in steps of 5."
  time_taken      | "There's already a point at that time."
  start_needed    | "There always has to be a point at 0:00."
  full            | "A profile can't have more than eight points."
}

// A point from what was typed, where none stands for something that isn't a whole number.
pub fn Point.of(second: Int?, blower: Int?, celsius: Int?) -> Point {
  claim succeeds
    == ((second is some(time) and 0 <= time <= 600)
      and (blower is some(percent) and 0 <= percent <= 100)
      and (celsius is some(heat) and 150 <= heat <= 350 and heat % 5 == 0))
  claim if succeeds {
    second == result.second and blower == result.blower and celsius == result.celsius
  }

  Point {
    second: Second.of(second else fail Refusal.bad_time) else fail Refusal.bad_time,
    blower: Percent.of(blower else fail Refusal.bad_blower) else fail Refusal.bad_blower,
    celsius: Heat.of(celsius else fail Refusal.bad_heat) else fail Refusal.bad_heat,
  }
}

pub fn Point.setting(self) -> Setting { Setting { blower: @blower, celsius: @celsius } }

pub type Profile {
  pub readonly points: List<Point> = [Point { second: 0, blower: 80, celsius: 270 }],
} where 1 <= points.size <= most_points
  claim @points[0].second == 0
  // The points are in order, and no two have the same time.
  claim every later in 0..@points.size {
    every earlier in 0..later { @points[earlier].second < @points[later].second }
  }

pub Profile is Json

pub fn Profile.new() -> Profile { Profile {} }

pub fn Profile.last(self) -> Point { @points[@points.size - 1] }

// Where the point with this time is among the others.
pub fn Profile.find(self, second: Int) -> Int? {
  @points.find_where(point => point.second == second)
}

pub fn Profile.add(edit self, point: Point) {
  claim succeeds == (old @points.size < 8 and old @points.all(it => it.second != point.second))
  claim if fails { identical(self, old self) }
  claim if succeeds {
    every other: Point {
      @points.has(other) == (other == point or (old @points).has(other))
    }
  }

  if @points.size == most_points { fail Refusal.full }
  if @find(point.second) is not none { fail Refusal.time_taken }
  @points = inserted(@points, point)
}

// Puts this point in place of the kth. A new time may take it past its neighbors.
pub fn Profile.change(edit self, k: Int, point: Point) {
  require 0 <= k < @points.size
  spec was = old @points[k]
  claim succeeds
    == (point.second == was.second or (k > 0 and old @points.all(it => it.second != point.second)))
  claim if fails { identical(self, old self) }
  claim if succeeds {
    every other: Point {
      @points.has(other) == (other == point or (other != was and (old @points).has(other)))
    }
  }

  if point.second == @points[k].second {
    @points[k] = point
    return
  }

  if k == 0 { fail Refusal.start_needed }
  if @find(point.second) is not none { fail Refusal.time_taken }
  @remove(k)
  @add(point)
}

pub fn Profile.remove(edit self, k: Int) {
  require 0 <= k < @points.size
  claim succeeds == (k > 0)
  claim @points == if fails { old @points } else { (old @points)[..k] + (old @points)[k + 1..] }

  if k == 0 { fail Refusal.start_needed }
  _ = @points.remove(k)
}

fn inserted(take points: List<Point>, point: Point) -> List<Point> {
  points.insert(points.find_where(it => it.second > point.second) else points.size, point)
  points
}

// Where the sliders are at this second of the roast's clock.
pub fn Profile.at(self, second: Int) -> Setting {
  require second >= 0
  claim @gives(second, result)

  // It never asks for more or less than some point does, and the heat is one that its slider has.
  claim any point in @points { point.blower <= result.blower }
  claim any point in @points { point.blower >= result.blower }
  claim any point in @points { point.celsius <= result.celsius }
  claim any point in @points { point.celsius >= result.celsius }
  claim result.celsius % 5 == 0

  k = @points.find_where(point => point.second > second) else return @last().setting()
  (from, to) = (@points[k - 1], @points[k])
  (gone, span) = (second - from.second, to.second - from.second)
  Setting {
    blower: part_way(from.blower, to.blower, gone, span),
    celsius: part_way(from.celsius / heat_step, to.celsius / heat_step, gone, span) * heat_step,
  }
}

// It's rounded down, whichever way the line slopes.
fn part_way(from: Percent, to: Percent, gone: Second, span: Second) -> Int {
  require gone < span
  claim min(from, to) <= result <= max(from, to)
  claim is_just_below_line(result, 1, from, to, gone, span)

  from + ((to - from) * gone).floor_div(span)
}

// Between two points each slider follows the line that joins them, and after the last it holds.
pub spec fn Profile.gives(self, second: Int, setting: Setting) -> Bool {
  last = @points[@points.size - 1]
  if second >= last.second {
    return setting.blower == last.blower and setting.celsius == last.celsius
  }

  setting.celsius % 5 == 0 and every k in 1..@points.size {
    (from, to) = (@points[k - 1], @points[k])
    (gone, span) = (second - from.second, to.second - from.second)
    if 0 <= gone < span {
      is_just_below_line(setting.blower, 1, from.blower, to.blower, gone, span)
        and is_just_below_line(setting.celsius, 5, from.celsius, to.celsius, gone, span)
    }
  }
}

// The value isn't above the line, and one step more would be.
spec fn is_just_below_line(
  value: Int,
  step: Int,
  from: Int,
  to: Int,
  gone: Int,
  span: Int,
) -> Bool {
  value * span <= from * (span - gone) + to * gone < (value + step) * span
}
