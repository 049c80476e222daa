import ./layout

// Sections with this many beans of each grade, side by side and centered as on the tray.
fn laid_out(counts: [Int]) -> List<Section> {
  var row = List<Section>(), left = 0
  for k, count in counts {
    if count == 0 { continue }
    section = Section { grade: Grade.all[k], beans: List.filled(count, 0), left }
    left += section.width() + 1000
    row.push(section)
  }

  for edit section in row { section.left -= (left - 1000) / 2 }
  row
}

test "however the tray is split, its labels are in the picture" {
  counts = List.filled_by(5, _ => each(0, 1, 10, 100, 440))
  if counts.sum() > 480 { return }
  for label in of(laid_out(counts)) {
    expect F32(label.left()) / 1000.0 + layout.tray_middle.x >= layout.top_left.x
    expect F32(label.right()) / 1000.0 + layout.tray_middle.x <= layout.top_left.x + layout.size.x
  }
}

test "a label with room is under the middle of its section, and crowded ones spread to both sides" {
  roomy = laid_out([0, 130, 200, 150, 0])
  expect of(roomy).map(label => label.middle) == roomy.map(section => section.middle().x)
  expect of(laid_out([1, 0, 0, 1, 0])).map(label => label.middle) == [-2975, 2975]
}
