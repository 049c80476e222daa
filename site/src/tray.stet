// How the beans are laid out on the tray: in columns from pale to burnt, with a gap between grades.
import shading { Vec2, vec2 }
import ./batch { Batch, BeanId }
import ./grade { Grade }
import ./layout

const beans_in_column = 9
const spacing: Vec2 = vec2(1.1, 1.15)
const gap: F32 = 1.0

// The beans of one grade, and where their first column is.
pub data Section { grade: Grade, beans: List<BeanId>, left: F32 }

pub fn Section.width(self) -> F32 { F32(@beans.size.ceil_div(beans_in_column)) * spacing.x }

pub fn Section.spot(self, rank: Int) -> Vec2 {
  (column, row) = (rank / beans_in_column, rank % beans_in_column)
  stagger = F32(row % 2) * 0.5 + 0.25
  vec2(
    @left + (F32(column) + stagger) * spacing.x,
    layout.tray_middle.y + (F32(row) - F32(beans_in_column - 1) / 2.0) * spacing.y,
  )
}

// A section for each grade that has any beans. Together they're centered on the tray.
pub fn sections(batch: Batch) -> List<Section> {
  sorted = batch.tray()
  var found = List<Section>(), left: F32 = 0.0
  for grade in Grade.all {
    beans = sorted.filter(id => Grade.of(batch.beans[id].color) == grade)
    if beans.is_empty() { continue }
    section = Section { grade, beans, left }
    left += section.width() + gap
    found.push(section)
  }

  for edit section in found { section.left += layout.tray_middle.x - (left - gap) / 2.0 }
  found
}

test "however a batch splits into grades, it fits on the tray" {
  most_columns = batch.size.ceil_div(beans_in_column) + Grade.all.size - 1
  expect F32(most_columns) * spacing.x + 4.0 * gap < 2.0 * layout.tray_half_size.x - 1.0
}
