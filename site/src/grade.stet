// The names that roasters give to colors.
import json { Json }
import ./bean { Color }

// Each grade runs from its own `palest` color up to the next one's.
pub table Grade | title: Str | palest: Color {
  pale          | "Pale"     | 0
  light         | "Light"    | 300_000
  medium        | "Medium"   | 450_000
  dark          | "Dark"     | 650_000
  burnt         | "Burnt"    | 880_000
}

pub Grade is Json

pub fn Grade.of(color: Color) -> Grade {
  claim result.palest <= color
  claim every other: Grade { other.palest <= result.palest or color < other.palest }

  var found = Grade.pale
  for grade in Grade.all {
    if grade.palest <= color { found = grade }
  }

  found
}

// The color halfway through the grade.
pub fn Grade.middle(self) -> Int {
  claim 0 < result < bean.charcoal and Grade.of(result) == self

  next = Grade.all.get(Int(self) + 1)?.palest else bean.charcoal
  (@palest + next) / 2
}

test Grade.of {
  0         => :pale
  299_999   => :pale
  300_000   => :light
  649_999   => :medium
  1_000_000 => :burnt
}
