// Sections with this many beans of each grade, side by side and centered as on the tray.
fn laid_out(counts: [Int]) -> List<Section> {
  var row = List<Section>(), left = 0
  for k, count in counts {
    if count == 0 { continue }
    section = Section { grade: Grade.all[k], beans: List.filled(count, 0), left }
    left += section.width() + 1000
    row.push(section)
  }

  for edit section in row { section.left -= (left - 1000) / 2 }
  row
}

test "however the tray is split, its labels are in the picture" {
  counts = List.filled_by(5, _ => each(0, 1, 10, 100, 440))
  if counts.sum() > 480 { return }
  for (width, height) in [(730.0, 820.0), (390.0, 436.0), (390.0, 300.0), (300.0, 340.0)] {
    camera = layout.camera(F32(width), F32(height))
    for label in of(laid_out(counts), Fit.of_stage(width, height)) {
      expect F32(label.left()) / 1000.0 + layout.tray_middle.x >= camera.top_left.x
      expect F32(label.right()) / 1000.0 + layout.tray_middle.x <= camera.top_left.x + camera.size.x
    }
  }
}

test "on a stage that's 390 wide, the labels are at least 11 pixels at any height" {
  for height in 100..900 {
    pixels_in_cell = min(390.0 / 73.0, F64(height) / 82.0)
    expect 11.0 <= F64(Fit.of_stage(390.0, F64(height)).font_size) / 1000.0 * pixels_in_cell < 11.2
  }
}

test "a label with room is under the middle of its section, and crowded ones spread to both sides" {
  fit = Fit.of_stage(680.0, 800.0)
  roomy = laid_out([0, 130, 200, 150, 0])
  expect of(roomy, fit).map(label => label.middle) == roomy.map(section => section.middle().x)
  expect of(laid_out([1, 0, 0, 1, 0]), fit).map(label => label.middle) == [-2975, 2975]
}
