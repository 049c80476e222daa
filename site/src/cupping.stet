// Judging a batch by the colors of its beans.
import ./bean { Color }
import ./grade { Grade }

// A bean this far from the right color earns nothing.
const tolerance = 450_000

pub data Cupping { score: Int, grade: Grade, verdict: Verdict }

pub table Verdict | words: Str {
  superb          | "Sweet and even. You could sell this."
  good            | "A good cup, with a few stragglers."
  uneven          | "Muddled. Some beans had far more heat than others."
  grassy          | "Grassy and sour. Too many beans stayed pale."
  ashy            | "Ashy. Too many beans burnt."
  too_light       | "Even, but lighter than you were aiming for."
  too_dark        | "Even, but darker than you were aiming for."
}

// With no goal, the batch is judged against the drinkable grade that's nearest its middle bean.
pub fn Cupping.of(colors: [Color], goal: Grade?) -> Cupping {
  require colors.size > 0

  reached = Grade.of(colors.sorted()[colors.size / 2])
  grade = goal else match reached {
    :pale => :light
    :burnt => :dark
    else => reached
  }

  score = score_for(colors, grade)
  Cupping { score, grade, verdict: verdict_for(colors, score, reached, grade) }
}

// From 0 to 100. Each bean earns more the nearer it is to the middle of the grade.
fn score_for(colors: [Color], grade: Grade) -> Int {
  earned = colors.sum(color => max(tolerance - (color - grade.middle()).abs(), 0))
  earned * 100 / tolerance / colors.size
}

fn verdict_for(colors: [Color], score: Int, reached: Grade, goal: Grade) -> Verdict {
  is_pale = colors.count(color => Grade.of(color) == :pale) * 4 > colors.size
  is_burnt = colors.count(color => Grade.of(color) == :burnt) * 8 > colors.size
  if is_pale and is_burnt { return :uneven }
  if is_pale { return :grassy }
  if is_burnt { return :ashy }
  if score >= 85 { return :superb }
  if score >= 70 { return :good }
  if reached == goal or score_for(colors, reached) < 70 { return :uneven }
  if reached.palest < goal.palest { :too_light } else { :too_dark }
}

// How many beans are in each of `bins` equal ranges of color.
pub fn histogram(colors: [Color], bins: Int) -> List<Int> {
  require 1 <= bins <= 100
  claim result.sum() == colors.size

  var counts = List.filled(bins, 0)
  for color in colors { counts[min(color * bins / bean.charcoal, bins - 1)] += 1 }
  counts
}
