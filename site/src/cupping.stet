// Judging a batch by the colors of its beans, by how many were scorched, and by whether it reached
// first crack.
import json { Json }
import ./batch { Batch }
import ./bean { Color }
import ./grade { Grade }
import ./roaster { Roaster }

// A bean this far from the right color earns nothing.
const tolerance = 450_000

// A batch can be praised with this many beans burnt, and this many scorched.
const most_stragglers = 24

pub data Cupping { score: Int, grade: Grade, verdict: Verdict }
pub Cupping is Json

pub table Verdict | words: Str {
  superb          | "Sweet and even. You could sell this."
  good            | "A good cup, with a few stragglers."
  baked           | "Baked. It never reached first crack."
  uneven          | "Muddled. Some beans had far more heat than others."
  grassy          | "Grassy and sour. Too many beans stayed pale."
  ashy            | "Ashy. Too many beans burnt."
  scorched        | "Scorched. Too many beans got too hot."
  too_light       | "Lighter than you were aiming for."
  too_dark        | "Darker than you were aiming for."
}

pub Verdict is Json

pub fn Cupping.of_roast(machine: Roaster, goal: Grade?) -> Cupping {
  claim overlooks_no_harm(result.verdict, machine.batch)

  // No batch is praised without a first crack, or called baked with one.
  claim if result.verdict is :superb | :good {
    machine.first_crack is not none and machine.batch.beans.count(one => one.has_cracked) > 120
  }

  claim if result.verdict == :baked { machine.first_crack is none }

  colors = machine.batch.beans.map(one => one.color)
  Cupping.of(colors, machine.batch.count_scorched(), machine.first_crack is not none, goal)
}

// For claims: praise allows only a few harmed beans, and the highest praise allows none.
pub fn overlooks_no_harm(verdict: Verdict, judged: Batch) -> Bool {
  scorched = judged.beans.count(one => one.is_scorched)
  burnt = judged.beans.count(one => one.color >= 880_000)
  match verdict {
    :superb => scorched == 0 and burnt == 0
    :good => scorched <= 24 and burnt <= 24
    else => true
  }
}

// With no goal, the batch is judged against the drinkable grade that's nearest its middle bean.
pub fn Cupping.of(colors: [Color], scorched: Size, had_first_crack: Bool, goal: Grade?) -> Cupping {
  require colors.size > 0
  claim if goal is some(aim) {
    result.grade == aim
  } else {
    result.grade is :light | :medium | :dark
  }

  // The score is the beans' average credit, as a percentage.
  claim result.score
    == colors.sum(color => credit(color, result.grade)) * 100 / 450_000 / colors.size
  claim 0 <= result.score <= 100
  claim (result.score == 100) == colors.all(color => color == result.grade.middle())

  claim is_deserved(result.verdict, result.score, colors, scorched, had_first_crack, result.grade)

  // The highest praise is only for a batch that left no bean pale, and burnt none.
  claim if result.verdict == :superb {
    colors.all(color => Grade.of(color) is :light | :medium | :dark)
  }

  // A player who lands every bean in the grade is praised, unless too many were scorched or it's
  // baked, and is never told that it's muddled.
  claim if result.grade is :light | :medium | :dark
      and scorched <= 24
      and colors.all(color => Grade.of(color) == result.grade) {
    if had_first_crack { result.verdict is :superb | :good } else { result.verdict == :baked }
  }

  claim if colors.all(color => Grade.of(color) == Grade.of(colors[0])) { result.verdict != :uneven }

  reached = middle_grade(colors)
  grade = goal else match reached {
    :pale => :light
    :burnt => :dark
    else => reached
  }

  score = score_for(colors, grade)
  verdict = verdict_for(colors, scorched, had_first_crack, score, reached, grade)
  Cupping { score, grade, verdict }
}

pub spec fn credit(color: Int, grade: Grade) -> Int {
  miss = (color - grade.middle()).abs()
  if miss >= 450_000 { 0 } else { 450_000 - miss }
}

// What has to be true of a batch for each verdict to be said of it.
pub spec fn is_deserved(
  verdict: Verdict,
  score: Int,
  colors: [Color],
  scorched: Int,
  had_first_crack: Bool,
  goal: Grade,
) -> Bool {
  many_pale = 4 * colors.count(color => color < 300_000) > colors.size
  many_burnt = colors.count(color => color >= 880_000) > 24
  is_sound = not many_pale and not many_burnt and scorched <= 24
  is_flawless = score >= 85 and scorched == 0 and colors.all(color => 300_000 <= color < 880_000)
  match verdict {
    :superb => had_first_crack and is_flawless
    :good => had_first_crack and is_sound and score >= 70 and not is_flawless
    :baked => not had_first_crack and is_sound and score >= 70
    :grassy => many_pale and not many_burnt
    :ashy => many_burnt and not many_pale
    :scorched => scorched > 24 and not many_pale and not many_burnt
    :uneven => (many_pale and many_burnt) or (is_sound and score < 70)
    :too_light => is_sound and score < 70 and half_are_lighter(colors, goal)
    :too_dark => is_sound and score < 70 and half_are_darker(colors, goal)
  }
}

pub spec fn half_are_lighter(colors: [Color], goal: Grade) -> Bool {
  2 * colors.count(color => Grade.of(color).palest < goal.palest) >= colors.size
}

pub spec fn half_are_darker(colors: [Color], goal: Grade) -> Bool {
  2 * colors.count(color => Grade.of(color).palest > goal.palest) >= colors.size
}

fn middle_grade(colors: [Color]) -> Grade {
  require colors.size > 0
  claim any color in colors { Grade.of(color) == result }
  claim every other: Grade {
    if result.palest < other.palest { half_are_lighter(colors, other) }
  }

  claim every other: Grade {
    if result.palest > other.palest { half_are_darker(colors, other) }
  }

  sorted = colors.sorted()
  prove every other: Grade {
    if Grade.of(sorted[colors.size / 2]).palest < other.palest { half_are_lighter(sorted, other) }
  } by {
    splits_at_middle(sorted, other)
  }

  prove every other: Grade {
    if Grade.of(sorted[colors.size / 2]).palest > other.palest { half_are_darker(sorted, other) }
  } by {
    splits_at_middle(sorted, other)
  }

  Grade.of(sorted[colors.size / 2])
}

proof fn splits_at_middle(sorted: [Color], other: Grade) {
  require sorted.size > 0
  require every later in 0..sorted.size {
    every earlier in 0..later { sorted[earlier] <= sorted[later] }
  }

  claim if Grade.of(sorted[sorted.size / 2]).palest < other.palest {
    half_are_lighter(sorted, other)
  }

  claim if Grade.of(sorted[sorted.size / 2]).palest > other.palest {
    half_are_darker(sorted, other)
  }

  half = sorted.size / 2
  prove if Grade.of(sorted[half]).palest < other.palest {
    sorted[..half + 1].count(color => Grade.of(color).palest < other.palest) == half + 1
  }

  prove if Grade.of(sorted[half]).palest > other.palest {
    sorted[half..].count(color => Grade.of(color).palest > other.palest) == sorted.size - half
  }
}

// From 0 to 100. Each bean earns more the nearer it is to the middle of the grade.
fn score_for(colors: [Color], grade: Grade) -> Int {
  require colors.size > 0
  claim if grade != :pale and colors.all(color => Grade.of(color) == grade) { result >= 70 }

  earned = colors.sum(color => max(tolerance - (color - grade.middle()).abs(), 0))
  earned * 100 / tolerance / colors.size
}

fn verdict_for(
  colors: [Color],
  scorched: Int,
  had_first_crack: Bool,
  score: Int,
  reached: Grade,
  goal: Grade,
) -> Verdict {
  pale = colors.count(color => Grade.of(color) == :pale)
  burnt = colors.count(color => Grade.of(color) == :burnt)
  (is_pale, is_burnt) = (pale * 4 > colors.size, burnt > most_stragglers)
  if is_pale and is_burnt { return :uneven }
  if is_pale { return :grassy }
  if is_burnt { return :ashy }
  if scorched > most_stragglers { return :scorched }
  if score >= 70 and not had_first_crack { return :baked }
  if score >= 85 and pale == 0 and burnt == 0 and scorched == 0 { return :superb }
  if score >= 70 { return :good }
  if reached == goal or score_for(colors, reached) < 70 { return :uneven }
  if reached.palest < goal.palest { :too_light } else { :too_dark }
}

// How many beans are in each of `bins` equal ranges of color.
pub fn histogram(colors: [Color], bins: Int) -> List<Int> {
  require 1 <= bins <= 100
  claim result.size == bins and result.sum() == colors.size

  var counts = List.filled(bins, 0)
  for color in colors { counts[min(color * bins / bean.charcoal, bins - 1)] += 1 }
  counts
}
