// The labels under the tray. Places are in thousandths of a cell from the tray's middle.
import ./grade { Grade }
import ./tray { Section }

// No common font needs more than this for a letter, on average, at the size in style.css.
const letter_width = 1250

pub data Label { grade: Grade, text: Text, middle: Int }

// The room that it takes, with a space beside it.
fn Label.width(self) -> Int { (@text.size + 1) * letter_width }

pub fn of(sections: [Section]) -> List<Label> {
  // Each section has a label, with its grade and its count.
  claim result.size == sections.size
  claim every k, section in sections {
    result[k].text == "{section.grade.title} {section.beans.size}"
  }

  // They're in the sections' order, and none overlaps another.
  claim every later in 0..result.size {
    every earlier in 0..later {
      result[earlier].middle + result[earlier].width() / 2
        <= result[later].middle - result[later].width() / 2
    }
  }

  sections.map(section => Label {
    grade: section.grade,
    text: if section.width() >= 6000 {
      "{section.grade.title} {section.beans.size}"
    } else {
      "{section.beans.size}"
    },
    middle: section.middle().x,
  })
}
