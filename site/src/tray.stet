// How the beans are laid out on the tray: in columns from pale to burnt, with a gap between grades.
// Places are in thousandths of a cell from the tray's middle, so that the layout can be proved.
import shading { Vec2, vec2 }
import ./batch { Batch, BeanId }
import ./grade { Grade }
import ./layout

const beans_in_column = 9
const column_width = 1100
const row_height = 1150
const gap = 1000

// No spot is further than this from the middle.
const half_width = 34_000
const half_height = 4600

pub data Spot { x: Int, y: Int }

pub fn Spot.in_picture(self) -> Vec2 { layout.tray_middle + vec2(F32(@x), F32(@y)) / 1000.0 }

// The beans of one grade, and where their first column is.
pub data Section { grade: Grade, beans: List<BeanId>, left: Int }

pub fn Section.width(self) -> Int { @beans.size.ceil_div(beans_in_column) * column_width }

pub fn Section.middle(self) -> Spot { Spot { x: @left + @width() / 2, y: 0 } }

// Alternate rows are staggered by half a column.
fn Section.spot(self, rank: Int) -> Spot {
  (column, row) = (rank / beans_in_column, rank % beans_in_column)
  Spot {
    x: @left + column * column_width + (2 * (row % 2) + 1) * column_width / 4,
    y: (row - beans_in_column / 2) * row_height,
  }
}

// A section for each grade that has any beans. Together they're centered on the tray.
pub fn sections(batch: Batch) -> List<Section> {
  claim every section in result { holds_grade(section.beans, section.grade, batch) }
  claim every id: BeanId {
    if batch.places[id] == :tray {
      any section in result { section.beans.has(id) }
    }
  }

  claim are_in_order(result)
  claim every section in result {
    -half_width <= section.left and section.left + section.width() <= half_width
  }

  sorted = batch.tray()
  var found = List<Section>(), left = 0
  for k, grade in Grade.all {
    invariant every id: BeanId {
      if batch.places[id] == :tray and Int(grade_of(id, batch)) < k {
        any section in found { section.beans.has(id) }
      }
    }

    invariant every section in found {
      Int(section.grade) < k and 0 <= section.left and section.left + section.width() + gap <= left
    }

    // Each grade so far has taken a gap, and wasted less than a column.
    invariant left * beans_in_column
      <= sorted.count(id => Int(grade_of(id, batch)) < k) * column_width
        + k * (column_width + gap) * beans_in_column
        - k * column_width

    beans = of_grade(sorted, grade, batch)
    proof counts_add_up(sorted, grade, batch)
    if beans.is_empty() { continue }
    section = Section { grade, beans, left }
    left += section.width() + gap
    found.push(section)
  }

  for edit section in found { section.left -= (left - gap) / 2 }
  found
}

fn grade_of(id: BeanId, batch: Batch) -> Grade { Grade.of(batch.beans[id].color) }

fn of_grade(sorted: [BeanId], grade: Grade, batch: Batch) -> List<BeanId> {
  proved require batch.is_pale_to_burnt(sorted)
  claim batch.is_pale_to_burnt(result)
  claim every id: BeanId {
    result.has(id) == (sorted.has(id) and grade_of(id, batch) == grade)
  }

  claim result.size == sorted.count(id => grade_of(id, batch) == grade)

  sorted.filter(id => grade_of(id, batch) == grade)
}

proof fn counts_add_up(ids: [BeanId], grade: Grade, batch: Batch) {
  claim ids.count(id => Int(grade_of(id, batch)) < Int(grade) + 1)
    == ids.count(id => Int(grade_of(id, batch)) < Int(grade))
      + ids.count(id => grade_of(id, batch) == grade)
}

// These are the tray's beans of this grade, each of them once, from the palest to the darkest.
pub spec fn holds_grade(beans: [BeanId], grade: Grade, batch: Batch) -> Bool {
  beans.size > 0 and batch.is_pale_to_burnt(beans) and every id: BeanId {
    beans.has(id) == (batch.places[id] == :tray and Grade.of(batch.beans[id].color) == grade)
  }
}

// The grades darken from left to right, with a gap after each.
pub spec fn are_in_order(row: [Section]) -> Bool {
  every later in 0..row.size {
    every earlier in 0..later {
      Int(row[earlier].grade) < Int(row[later].grade)
        and row[earlier].left + row[earlier].width() + gap <= row[later].left
    }
  }
}

// Where each bean lies, or none if it isn't on the tray.
pub fn spots(batch: Batch) -> List<Spot?> {
  claim result.size == batch.beans.size
  claim every id: BeanId { (result[id] is not none) == (batch.places[id] == :tray) }
  claim every id: BeanId {
    if result[id] is some(spot) { spot.x.abs() <= half_width and spot.y.abs() <= half_height }
  }

  // Each bean lies over its own grade's label.
  claim every section in sections(batch) {
    every id in section.beans {
      result[id] is some(spot) and section.left < spot.x < section.left + section.width()
    }
  }

  // No bean hides another.
  claim every one: BeanId {
    every other: BeanId {
      if one != other and result[one] is some(a) and result[other] is some(b) {
        (a.x - b.x).abs() >= 1000 or (a.y - b.y).abs() >= 1000
      }
    }
  }

  // A darker bean is to the right of a paler one, or else below it in the same staggered column.
  claim every paler: BeanId {
    every darker: BeanId {
      if batch.beans[paler].color < batch.beans[darker].color
          and result[paler] is some(a)
          and result[darker] is some(b) {
        b.x > a.x or (b.y > a.y and a.x - b.x < 1000)
      }
    }
  }

  row = sections(batch)
  var found = List<Spot?>.filled(batch.beans.size, none)
  for k, section in row {
    invariant are_from(found, row)
    invariant every done in 0..k {
      every id in row[done].beans { found[id] is not none }
    }

    for rank, id in section.beans {
      invariant are_from(found, row)

      found[id] = section.spot(rank)
    }
  }

  found
}

// Each spot is the one that a section gives its bean.
spec fn are_from(found: [Spot?], row: [Section]) -> Bool {
  every id in 0..found.size {
    if found[id] is some(spot) {
      any k in 0..row.size {
        any rank in 0..row[k].beans.size { row[k].beans[rank] == id and row[k].spot(rank) == spot }
      }
    }
  }
}
