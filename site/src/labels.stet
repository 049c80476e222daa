// The labels under the tray. Places are in thousandths of a cell from the tray's middle.
import ./grade { Grade }
import ./tray { Section }

// No common font needs more than this for a letter, on average, at the size in style.css.
const letter_width = 850

// The picture is in view at least this far to each side.
const edge = 36_500

pub data Label { grade: Grade, text: Text, middle: Int }

// How far it reaches from its middle, with half a space to spare.
fn Label.reach(self) -> Int { (@text.size + 1) * letter_width / 2 }

fn Label.left(self) -> Int { @middle - @reach() }
fn Label.right(self) -> Int { @middle + @reach() }

pub fn of(sections: [Section]) -> List<Label> {
  // Each section has a label, with its grade and its count.
  claim result.size == sections.size
  claim every k, section in sections {
    result[k].text == "{section.grade.title} {section.beans.size}"
  }

  claim are_apart(result)

  var row = sections.map(section => Label {
    grade: section.grade,
    text: "{section.grade.title} {section.beans.size}",
    middle: section.middle().x,
  })

  // Crowded labels give way equally to both sides, and are then kept within the picture.
  (rightward, leftward) = (pushed_right(row), pushed_left(row))
  for k, edit label in row {
    label.middle = (rightward[k].middle + leftward[k].middle) / 2
  }

  pushed_left(pushed_right(row))
}

// They run from left to right, and none overlaps another.
spec fn are_apart(row: [Label]) -> Bool {
  every later in 0..row.size {
    every earlier in 0..later { row[earlier].right() <= row[later].left() }
  }
}

fn pushed_right(take row: List<Label>) -> List<Label> {
  var limit = -edge
  for edit label in row {
    label.middle = max(label.middle, limit + label.reach())
    limit = label.right()
  }

  row
}

fn pushed_left(take row: List<Label>) -> List<Label> {
  claim are_apart(result)

  var limit = edge
  for k in reverse 0..row.size {
    invariant every later in k..row.size { limit <= row[later].left() }
    invariant every later in k..row.size {
      every earlier in k..later { row[earlier].right() <= row[later].left() }
    }

    row[k].middle = min(row[k].middle, limit - row[k].reach())
    limit = row[k].left()
  }

  row
}
