// The labels under the tray. Places are in thousandths of a cell from the tray's middle.
import ./grade { Grade }
import ./layout
import ./tray { Section }

const usual_font_size = 1350.0
const fewest_pixels = 11.1

// No common font needs more than this share of its size for a letter, on average.
const letter_percent = 63

// Five labels never have more letters than this, counting a space for each.
const longest_row = 48

// The labels' font size, and how far the stage reaches to each side.
pub data Fit { font_size: u16, edge: Int }

// The labels shrink with the picture only while they can be read, or if they wouldn't all fit.
pub fn Fit.of_stage(width: F64, height: F64) -> Fit {
  shown = F64(layout.camera(F32(width), F32(height)).size.x) * 1000.0
  readable = fewest_pixels * shown / max(width, 1.0)
  widest = shown * 100.0 / F64(longest_row * letter_percent)
  font_size = max(min(readable, widest), usual_font_size).to_int_clamped(0, u16.max_value())
  Fit { font_size: u16(font_size), edge: (shown / 2.0).to_int_clamped() }
}

// Larger letters stand lower, to keep clear of the tray's rim.
pub fn Fit.sink(self) -> F64 { (F64(@font_size) - usual_font_size) * 0.6 }

// `reach` is how far it goes from its middle, with half a space to spare.
pub data Label { grade: Grade, text: Text, middle: Int, reach: Size }

fn Label.left(self) -> Int { @middle - @reach }
fn Label.right(self) -> Int { @middle + @reach }

pub fn of(sections: [Section], fit: Fit) -> List<Label> {
  // Each section has a label, with its grade and its count.
  claim result.size == sections.size
  claim every k, section in sections {
    result[k].text == "{section.grade.title} {section.beans.size}"
  }

  claim are_apart(result)

  letter_width = Int(fit.font_size) * letter_percent / 100
  var row = sections.map(section => {
    text = "{section.grade.title} {section.beans.size}"
    reach = (text.size + 1) * letter_width / 2
    Label { grade: section.grade, text, middle: section.middle().x, reach }
  })

  // Crowded labels give way equally to both sides, and are then kept within the picture.
  (rightward, leftward) = (pushed_right(row, fit.edge), pushed_left(row, fit.edge))
  for k, edit label in row {
    label.middle = (rightward[k].middle + leftward[k].middle) / 2
  }

  pushed_left(pushed_right(row, fit.edge), fit.edge)
}

// They run from left to right, and none overlaps another.
spec fn are_apart(row: [Label]) -> Bool {
  every later in 0..row.size {
    every earlier in 0..later {
      row[earlier].middle + row[earlier].reach <= row[later].middle - row[later].reach
    }
  }
}

fn pushed_right(take row: List<Label>, edge: Int) -> List<Label> {
  var limit = -edge
  for edit label in row {
    label.middle = max(label.middle, limit + label.reach)
    limit = label.right()
  }

  row
}

fn pushed_left(take row: List<Label>, edge: Int) -> List<Label> {
  claim are_apart(result)

  var limit = edge
  for k in reverse 0..row.size {
    invariant every later in k..row.size { limit <= row[later].left() }
    invariant every later in k..row.size {
      every earlier in k..later { row[earlier].right() <= row[later].left() }
    }

    row[k].middle = min(row[k].middle, limit - row[k].reach)
    limit = row[k].left()
  }

  row
}
