test Cupping.of {
  [550_000, 550_000], 0, true, :medium => Cupping { score: 100, grade: :medium, verdict: :superb }
  [460_000, 640_000], 0, true, :medium => Cupping { score: 80, grade: :medium, verdict: :good }
  [375_000], 0, true, :dark            => Cupping { score: 13, grade: :dark, verdict: :too_light }
  [765_000], 0, true, :medium          => Cupping { score: 52, grade: :medium, verdict: :too_dark }
  [765_000], 0, true, none             => Cupping { score: 100, grade: :dark, verdict: :superb }
  [0], 0, true, none                   => Cupping { score: 16, grade: :light, verdict: :grassy }
}

expect histogram([0, 249_999, 250_000, 1_000_000], 4) == [2, 1, 0, 1]

test "a batch that misses its goal is called muddled unless it's even" {
  expect Cupping.of([300_000, 300_000, 300_000, 870_000, 870_000], 0, true, :dark).verdict
    == :uneven
  expect Cupping.of([300_000, 300_000, 300_000, 440_000, 440_000], 0, true, :dark).verdict
    == :too_light
}

test "with no goal, a batch is judged by its middle bean, in whatever order they come" {
  expect Cupping.of([700_000, 0, 500_000, 310_000, 1_000_000], 0, true, none).grade == :medium
  expect Cupping.of([700_000, 320_000, 500_000, 310_000, 0], 0, true, none).grade == :light
}

// The words that are said of perfect beans, with some of another color among them.
fn words_for(perfect: Color, others: Int, other: Color, goal: Grade) -> Str {
  colors: List<Color> = List.filled(480 - others, perfect) + List.filled(others, other)
  Cupping.of(colors, 0, true, goal).verdict.words
}

test words_for {
  550_000, 0, 0, :medium          => "Sweet and even. You could sell this."
  550_000, 1, 880_000, :medium    => "A good cup, with a few stragglers."
  550_000, 24, 1_000_000, :medium => "A good cup, with a few stragglers."
  550_000, 60, 1_000_000, :medium => "Ashy. Too many beans burnt."
  550_000, 72, 0, :medium         => "A good cup, with a few stragglers."
  375_000, 24, 1_000_000, :dark   => "Lighter than you were aiming for."
  375_000, 60, 1_000_000, :dark   => "Ashy. Too many beans burnt."
  765_000, 72, 0, :light          => "Darker than you were aiming for."
}

// The score and the verdict of perfect medium beans, with some of charcoal among them.
fn cup(charred: Int, scorched: Size) -> (Int, Verdict) {
  colors: List<Color> = List.filled(480 - charred, 550_000) + List.filled(charred, 1_000_000)
  judged = Cupping.of(colors, scorched, true, :medium)
  (judged.score, judged.verdict)
}

test cup {
  0, 0    => (100, :superb)
  0, 1    => (100, :good)
  0, 24   => (100, :good)
  0, 25   => (100, :scorched)
  24, 0   => (95, :good)
  25, 0   => (94, :ashy)
  25, 480 => (94, :ashy)
}

fn half_batch(color: Color) -> List<Color> { List.filled(240, color) }

test "only too many pale or burnt beans are mentioned before too many scorched ones" {
  (pale, light, burnt) = (half_batch(0), half_batch(375_000), half_batch(900_000))
  expect Cupping.of(pale + light, 25, true, :dark).verdict == :grassy
  expect Cupping.of(light + burnt, 25, true, :dark).verdict == :ashy
  expect Cupping.of(pale + burnt, 25, true, :dark).verdict == :uneven
  expect Cupping.of(light + light, 25, true, :dark).verdict == :scorched
}

test "a batch of charcoal is ashy, or muddled if half of it is raw" {
  (raw, charcoal) = (half_batch(0), half_batch(1_000_000))
  expect Cupping.of(charcoal + charcoal, 0, true, none)
    == Cupping { score: 47, grade: :dark, verdict: :ashy }
  expect Cupping.of(raw + charcoal, 0, true, :medium)
    == Cupping { score: 0, grade: :medium, verdict: :uneven }
}

test "without a first crack, praise turns to baked, and nothing else changes" (
  colors: List<Color>,
  scorched: Size,
  goal: Grade?,
) {
  if colors.is_empty() { return }
  cracked = Cupping.of(colors, scorched, true, goal)
  verdict = if cracked.verdict is :superb | :good { Verdict.baked } else { cracked.verdict }
  expect Cupping.of(colors, scorched, false, goal) == Cupping { ..cracked, verdict }
}

test "a batch that's all in its grade is still baked if it had no first crack" {
  judged = Cupping.of(half_batch(each(550_000, 460_000)), 0, false, :medium)
  expect judged.verdict.words == "Baked. It never reached first crack."
}
